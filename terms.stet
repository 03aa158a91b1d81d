// The terms that the queue's claims use. None of this is built.

part of drain

// Whether this remembers all that `before` did. The type's claims can't see a queue that's swapped
// for a new one or an old copy, since those have histories of their own.
spec fn Queue.continues(self, before: Queue) -> Bool {
  starts_with(@history.accepted, before.history.accepted)
    and starts_with(@history.issued, before.history.issued)
    and starts_with(@history.completed, before.history.completed)
    and starts_with(@history.ended, before.history.ended)
    and starts_with(@history.collected, before.history.collected)
    and starts_with(@history.hurried, before.history.hurried)
}

spec fn starts_with<T: Exact>(items: [T], start: [T]) -> Bool {
  start.size <= items.size and identical(items[..start.size], start)
}

// If `before` was frozen, the freeze lasts, parked commands stay parked unless they end, and
// nothing more gets in flight.
spec fn Queue.keeps_freeze(self, before: Queue) -> Bool {
  if before.deadline is none { return true }

  @deadline == before.deadline and every slot: Slot {
    (@parked.has(slot) or @ended.has(slot) or not before.parked.has(slot))
      and (before.is_in_flight(slot) or not @is_in_flight(slot))
  }
}

// No command has been issued or completed since `before`. The history can't tell whether it was the
// firmware that called `issue_next` or `complete`, so every other export has to say that it didn't.
spec fn Queue.leaves_device_alone(self, before: Queue) -> Bool {
  identical(@history.issued, before.history.issued)
    and identical(@history.completed, before.history.completed)
}

// The same for `fail`, `cancel` and `collect`: no command has ended or been collected since
// `before`.
spec fn Queue.leaves_ends_alone(self, before: Queue) -> Bool {
  identical(@history.ended, before.history.ended)
    and identical(@history.collected, before.history.collected)
}

spec fn Queue.has_arrival(self, arrival: Arrival) -> Bool {
  slot = slot_of(arrival.job.ticket)
  @pending.has(slot) and @jobs[slot] == arrival.job and @named[slot] == arrival.after
}

spec fn Queue.has_uncollected(self, job: Job) -> Bool {
  @ended.has(slot_of(job.ticket)) and @jobs[slot_of(job.ticket)] == job
}

spec fn Queue.is_free(self, slot: Slot) -> Bool { not @pending.has(slot) and not @ended.has(slot) }

spec fn Queue.will_write(self, slot: Slot, block: u64) -> Bool {
  @pending.has(slot) and @jobs[slot].command.writes_to(block)
}

spec fn Queue.is_in_flight(self, slot: Slot) -> Bool {
  @pending.has(slot) and not @parked.has(slot)
}

// Whether the command in `slot` depends on a pending one in `other`.
spec fn Queue.waits_for(self, slot: Slot, other: Slot) -> Bool {
  job = @jobs[slot]
  earlier = @jobs[other]
  @pending.has(other)
    and earlier.ticket < job.ticket
    and (@named[slot].has(earlier.ticket) or job.command.must_follow(earlier.command))
}

// Whether the command in `slot` has to be dropped if the one in `other` meets this end.
spec fn Queue.must_drop(self, slot: Slot, other: Slot, end: End) -> Bool {
  @pending.has(slot)
    and @waits_for(slot, other)
    and (@named[slot].has(@jobs[other].ticket)
      or (@jobs[slot].command.kind is :flush and end is not :cancelled))
}

// The same for any of `others`, of which `first` meets this end and the rest are dropped.
spec fn Queue.must_drop_with(self, slot: Slot, others: SlotSet, first: Slot, end: End) -> Bool {
  any other: Slot {
    others.has(other) and @must_drop(slot, other, end_at(other, first, end))
  }
}

spec fn Queue.ending_at(self, slot: Slot, first: Slot, end: End) -> Ending {
  Ending {
    job: @jobs[slot],
    end: end_at(slot, first, end),
    cause: @jobs[first].ticket,
    accepted_count: @accepted_count,
  }
}

spec fn Queue.may_issue(self, slot: Slot) -> Bool {
  @is_in_flight(slot)
    and not @issued.has(slot)
    and every other: Slot { not @waits_for(slot, other) }
}

spec fn Queue.is_late(self, now: Ticks) -> Bool { @deadline is some(deadline) and now > deadline }

spec fn Queue.is_stuck(self, slot: Slot, now: Ticks) -> Bool {
  @is_in_flight(slot) and @is_late(now)
}

spec fn Queue.can_accept(self, command: Command, after: [Ticket]) -> Bool {
  command.is_valid()
    and (every earlier in after { capacity <= earlier <= @jobs[slot_of(earlier)].ticket })
    and not @names_uncollected(after)
    and (any slot: Slot { @is_free(slot) })
    and @accepted_count < max_accepted
}

spec fn Queue.names_uncollected(self, after: [Ticket]) -> Bool {
  any slot: Slot { @ended.has(slot) and after.has(@jobs[slot].ticket) }
}

// Whether the reason is a true one. If several are, any of them may be given, except that `full`
// never hides a failed dependency.
spec fn Queue.may_refuse(self, command: Command, after: [Ticket], reason: Refusal) -> Bool {
  match reason {
    :bad_range => command.kind is not :flush and not command.has_good_range()
    :unknown_dependency => any earlier in after { not @history.has_given(earlier) }
    :failed_dependency => @names_uncollected(after)
    :full => not @names_uncollected(after) and every slot: Slot { not @is_free(slot) }
    :out_of_tickets => (@accepted_count + 1) * capacity + (capacity - 1) > u64.max_value()
    :not_issued | :already_frozen | :not_frozen | :on_device | :not_waiting => false
  }
}

// Whether this is `before` with one more command, which is newer than any there has been.
spec fn Queue.has_added(
  self,
  before: Queue,
  ticket: Ticket,
  command: Command,
  after: [Ticket],
) -> Bool {
  slot = slot_of(ticket)
  before.is_free(slot)
    and @pending.has(slot)
    and not @issued.has(slot)
    and not @urgent.has(slot)
    and @jobs[slot].ticket == ticket
    and @jobs[slot].command == command
    and @named[slot] == after
    and @parked.has(slot) == (before.deadline is not none)
    and ticket / capacity == @accepted_count == before.accepted_count + 1
    and @deadline == before.deadline
    and @history.adds_arrival_to(before.history, Arrival { job: Job { ticket, command }, after })
    and @only_differs_at(before, slot)
}

// Whether this is `before` with one command ended, those that it drops dropped, and no other
// change. A command only waits for earlier ones, so just one set of dropped commands fits this.
spec fn Queue.only_differs_by_end_of(self, before: Queue, ticket: Ticket, end: End) -> Bool {
  (@jobs, @deadline, @accepted_count) == (before.jobs, before.deadline, before.accepted_count)
    and @history.only_differs_in_ends(before.history)
    and every slot: Slot {
      if slot == slot_of(ticket) {
        @ended.has(slot) and (@ends[slot], @causes[slot]) == (end, ticket)
      } else if (any other: Slot {
        @ended.has(other) and before.must_drop(slot, other, @ends[other])
      }) {
        @ended.has(slot) and (@ends[slot], @causes[slot]) == (End.dropped, ticket)
      } else {
        @is_same_at(before, slot)
      }
    }
}

spec fn Queue.only_differs_at(self, before: Queue, changed: Slot) -> Bool {
  every slot: Slot {
    if slot != changed { @is_same_at(before, slot) }
  }
}

spec fn Queue.is_same_at(self, before: Queue, slot: Slot) -> Bool {
  @jobs[slot] == before.jobs[slot]
    and @named[slot] == before.named[slot]
    and @pending.has(slot) == before.pending.has(slot)
    and @issued.has(slot) == before.issued.has(slot)
    and @parked.has(slot) == before.parked.has(slot)
    and @urgent.has(slot) == before.urgent.has(slot)
    and @ended.has(slot) == before.ended.has(slot)
    and @ends[slot] == before.ends[slot]
    and @causes[slot] == before.causes[slot]
}
