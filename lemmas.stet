// Why `issue_next` keeps the rules about order, and `end_and_drop` those about dropping. None of
// this is built.

part of drain

// The oldest command in flight has nothing to wait for, so there's no deadlock.
proof fn oldest_in_flight_can_go(queue: Queue) {
  claim if (any slot: Slot { queue.is_in_flight(slot) }) {
    any slot: Slot { queue.issued.has(slot) or queue.may_issue(slot) }
  }

  first = queue.oldest(queue.in_flight())
  prove if first is some(slot) { queue.issued.has(slot) or queue.may_issue(slot) }
}

// A command that may start can be issued without passing any that it has to follow.
proof fn issue_keeps_order(queue: Queue, slot: Slot) {
  require queue.may_issue(slot)

  spec job = queue.jobs[slot]

  // Of two writes to one block, the later waits for the earlier.
  claim every other: Slot {
    if other != slot and queue.pending.has(other) { queue.jobs[other].ticket != job.ticket }
  }

  // This one waits for none, and none that the device holds waits for it.
  claim every other: Slot {
    not queue.waits_for(slot, other)
      and not (queue.issued.has(other) and queue.waits_for(other, slot))
  }

  // All that it depends on have finished, and none of them has ended in a way that would drop it.
  claim every earlier in queue.history.accepted {
    if earlier.job.ticket < job.ticket and job.command.must_follow(earlier.job.command) {
      queue.history.has_finished(earlier.job.ticket)
    }
  }

  claim every ending in queue.history.ended {
    if job.command.kind is :flush
        and ending.job.command.kind is :write
        and ending.job.ticket < job.ticket {
      ending.end is :cancelled or ending.came_before(job)
    }
  }

  claim every earlier in queue.history.accepted {
    every ending in queue.history.ended {
      if ending.job.ticket == earlier.job.ticket { ending.job == earlier.job }
    }
  }

  // No command that depends on it has been issued.
  claim every later in queue.history.issued {
    not (job.ticket < later.ticket and later.command.must_follow(job.command))
  }
}

// The table and the history agree on which commands an end drops.
proof fn drops_agree(queue: Queue, first: Slot, end: End) {
  claim every arrival in queue.history.accepted {
    every other: Slot {
      slot = slot_of(arrival.job.ticket)
      if queue.has_arrival(arrival) and queue.pending.has(other) {
        queue.must_drop(slot, other, end_at(other, first, end))
          == arrival.is_dropped_by(queue.ending_at(other, first, end))
      }
    }
  }
}

// A command that an end would drop hasn't been issued, so it's pending unless it has ended already.
proof fn drops_come_in_time(queue: Queue, first: Slot, end: End) {
  claim every arrival in queue.history.accepted {
    every other: Slot {
      if queue.pending.has(other) and arrival.is_dropped_by(queue.ending_at(other, first, end)) {
        not queue.history.has_issued(arrival.job.ticket)
          and (queue.history.has_ended(arrival.job.ticket) or queue.has_arrival(arrival))
      }
    }
  }

  // That's because it depends on the command that's ending, which hasn't finished yet.
  prove every arrival in queue.history.accepted {
    every other: Slot {
      if arrival.is_dropped_by(queue.ending_at(other, first, end)) {
        arrival.depends_on(queue.jobs[other])
      }
    }
  }
}

// Once the history has all of `to_end`, it has a reason for each of them that's dropped.
proof fn drops_have_reasons(
  queue: Queue,
  to_end: SlotSet,
  first: Slot,
  end: End,
  history: History,
) {
  require every slot: Slot {
    if to_end.has(slot) {
      history.ended.has(queue.ending_at(slot, first, end))
        and (slot == first or queue.must_drop_with(slot, to_end, first, end))
    }
  }

  claim every arrival in queue.history.accepted {
    slot = slot_of(arrival.job.ticket)
    if to_end.has(slot) and slot != first and queue.jobs[slot] == arrival.job {
      any other in history.ended {
        arrival.is_dropped_by(other) and other.cause == queue.jobs[first].ticket
      }
    }
  }

  drops_agree(queue, first, end)
}

// A command that one of `to_end` gives a reason to drop is in `to_end` too, or has ended already.
proof fn drops_miss_none(queue: Queue, to_end: SlotSet, first: Slot, end: End) {
  require every slot: Slot {
    if to_end.has(slot) {
      queue.pending.has(slot)
    } else {
      not queue.must_drop_with(slot, to_end, first, end)
    }
  }

  claim every arrival in queue.history.accepted {
    every other: Slot {
      ticket = arrival.job.ticket
      if to_end.has(other) and arrival.is_dropped_by(queue.ending_at(other, first, end)) {
        not queue.history.has_issued(ticket)
          and (queue.history.has_ended(ticket)
            or (to_end.has(slot_of(ticket)) and queue.has_arrival(arrival)))
      }
    }
  }

  drops_agree(queue, first, end)
  drops_come_in_time(queue, first, end)
}
