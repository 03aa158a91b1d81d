// What has to be true inside the table for the promises in queue.stet to hold. `Queue` claims each
// of these, but the firmware needn't know them. None of this is built.
//
// They're claimed one by one, since the proofs reach their limit if several are joined with `and`.

part of drain

// The pending commands were accepted and haven't completed or ended, and the table knows which of
// them are issued or parked.
spec fn Queue.pending_agrees_with_history(self) -> Bool {
  every slot: Slot {
    if @pending.has(slot) {
      ticket = @jobs[slot].ticket
      @history.has_accepted(@jobs[slot])
        and not @history.has_finished(ticket)
        and @issued.has(slot) == @history.has_issued(ticket)
        and @parked.has(slot) == @history.parked.has(ticket)
    }
  }
}

// Those that wait to be collected ended just as the table says, and haven't been collected yet.
spec fn Queue.ended_agrees_with_history(self) -> Bool {
  every slot: Slot {
    if @ended.has(slot) {
      slot_of(@jobs[slot].ticket) == slot
        and @history.has_ended_as(@jobs[slot], @ends[slot], @causes[slot])
        and not @history.collected.has(@jobs[slot].ticket)
    }
  }
}

spec fn Queue.ends_are_in_the_past(self) -> Bool {
  every ending in @history.ended { ending.accepted_count <= @accepted_count }
}

spec fn Queue.count_agrees_with_history(self) -> Bool { @history.accepted.size == @accepted_count }

// Tickets rise in order of arrival, so none is used twice, and a command only names earlier ones.
spec fn Queue.tickets_rise(self) -> Bool {
  every at, arrival in @history.accepted {
    arrival.job.ticket / capacity == at + 1
      and every earlier in arrival.after { earlier / capacity <= at }
  }
}

// By these two, each slot remembers the latest ticket that it has had.

spec fn Queue.slots_have_no_stale_ticket(self) -> Bool {
  every arrival in @history.accepted {
    arrival.job.ticket <= @jobs[slot_of(arrival.job.ticket)].ticket
  }
}

spec fn Queue.slots_have_no_made_up_job(self) -> Bool {
  every slot: Slot {
    @jobs[slot].ticket == 0 or @history.has_accepted(@jobs[slot])
  }
}

// Each command is valid, is in the slot that its ticket says, and only names earlier ones.
spec fn Queue.pending_jobs_are_valid(self) -> Bool {
  every slot: Slot {
    if @pending.has(slot) {
      @jobs[slot].command.is_valid()
        and slot_of(@jobs[slot].ticket) == slot
        and 1 <= @jobs[slot].ticket / capacity <= @accepted_count
        and every earlier in @named[slot] { earlier / capacity < @jobs[slot].ticket / capacity }
    }
  }
}

// By the rest, the sets agree with the commands.

spec fn Queue.writes_agree_with_jobs(self) -> Bool {
  every slot: Slot {
    @writes.has(slot) == (@pending.has(slot) and @jobs[slot].command.kind is :write)
  }
}

spec fn Queue.blocked_agrees_with_blockers(self) -> Bool {
  every slot: Slot {
    @blocked.has(slot) == (@pending.has(slot) and not @blockers[slot].is_empty())
  }
}

spec fn Queue.blockers_agree_with_jobs(self) -> Bool {
  every slot: Slot {
    every other: Slot {
      if @pending.has(slot) { @blockers[slot].has(other) == @waits_for(slot, other) }
    }
  }
}

spec fn Queue.named_blockers_were_named(self) -> Bool {
  every slot: Slot {
    every other: Slot {
      if @pending.has(slot) and @blockers[slot].has(other) {
        @named_blockers[slot].has(other) == @named[slot].has(@jobs[other].ticket)
      }
    }
  }
}

spec fn Queue.issued_are_in_flight_and_unblocked(self) -> Bool {
  every slot: Slot {
    if @issued.has(slot) { @is_in_flight(slot) and not @blocked.has(slot) }
  }
}

spec fn Queue.parked_are_pending_in_a_freeze(self) -> Bool {
  every slot: Slot {
    if @parked.has(slot) { @pending.has(slot) and @deadline is not none }
  }
}

spec fn Queue.parked_are_newer_than_those_in_flight(self) -> Bool {
  every slot: Slot {
    every other: Slot {
      if @parked.has(slot) and @is_in_flight(other) { @jobs[other].ticket < @jobs[slot].ticket }
    }
  }
}
