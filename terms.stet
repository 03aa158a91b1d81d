// The terms that the queue's claims use. None of this is built.

part of drain

// Whether this remembers all that `before` did. The type's claims can't see a queue that's swapped
// for a new one or an old copy, since those have histories of their own.
spec fn Queue.continues(self, before: Queue) -> Bool {
  starts_with(@history.accepted, before.history.accepted)
    and starts_with(@history.issued, before.history.issued)
    and starts_with(@history.completed, before.history.completed)
}

spec fn starts_with<T: Exact>(items: [T], start: [T]) -> Bool {
  start.size <= items.size and identical(items[..start.size], start)
}

// If `before` was frozen, the freeze lasts, parked commands stay parked unless they end, and
// nothing more gets in flight.
spec fn Queue.keeps_freeze(self, before: Queue) -> Bool {
  if before.deadline is none { return true }

  @deadline == before.deadline and every slot: Slot {
    (@parked.has(slot) or @ended.has(slot) or not before.parked.has(slot))
      and (before.is_in_flight(slot) or not @is_in_flight(slot))
  }
}

// No command has been issued or completed since `before`. The history can't tell whether it was the
// firmware that called `issue_next` or `complete`, so every other export has to say that it didn't.
spec fn Queue.leaves_device_alone(self, before: Queue) -> Bool {
  identical(@history.issued, before.history.issued)
    and identical(@history.completed, before.history.completed)
}

spec fn Queue.has_arrival(self, arrival: Arrival) -> Bool {
  slot = slot_of(arrival.job.ticket)
  @pending.has(slot) and @jobs[slot] == arrival.job and @named[slot] == arrival.after
}

spec fn Queue.is_free(self, slot: Slot) -> Bool { not @pending.has(slot) and not @ended.has(slot) }

spec fn Queue.will_write(self, slot: Slot, block: u64) -> Bool {
  @pending.has(slot) and @jobs[slot].command.writes_to(block)
}

spec fn Queue.is_in_flight(self, slot: Slot) -> Bool {
  @pending.has(slot) and not @parked.has(slot)
}

// Whether the command in `slot` depends on an unfinished one in `other`.
spec fn Queue.waits_for(self, slot: Slot, other: Slot) -> Bool {
  job = @jobs[slot]
  earlier = @jobs[other]
  @pending.has(other)
    and earlier.ticket < job.ticket
    and (@named[slot].has(earlier.ticket) or job.command.must_follow(earlier.command))
}

spec fn Queue.may_issue(self, slot: Slot) -> Bool {
  @is_in_flight(slot)
    and not @issued.has(slot)
    and every other: Slot { not @waits_for(slot, other) }
}

spec fn Queue.is_late(self, now: Ticks) -> Bool { @deadline is some(deadline) and now > deadline }

spec fn Queue.is_stuck(self, slot: Slot, now: Ticks) -> Bool {
  @is_in_flight(slot) and @is_late(now)
}

spec fn Queue.can_accept(self, command: Command, after: [Ticket]) -> Bool {
  command.is_valid()
    and (every earlier in after { capacity <= earlier <= @jobs[slot_of(earlier)].ticket })
    and not @names_uncollected(after)
    and (any slot: Slot { @is_free(slot) })
    and @accepted_count < max_accepted
}

spec fn Queue.names_uncollected(self, after: [Ticket]) -> Bool {
  any slot: Slot { @ended.has(slot) and after.has(@jobs[slot].ticket) }
}

// Whether the reason is a true one. If several are, any of them may be given, except that `full`
// never hides a failed dependency.
spec fn Queue.may_refuse(self, command: Command, after: [Ticket], reason: Refusal) -> Bool {
  match reason {
    :bad_range => command.kind is not :flush and not command.has_good_range()
    :unknown_dependency => any earlier in after { not @history.has_given(earlier) }
    :failed_dependency => @names_uncollected(after)
    :full => not @names_uncollected(after) and every slot: Slot { not @is_free(slot) }
    :out_of_tickets => (@accepted_count + 1) * capacity + (capacity - 1) > u64.max_value()
    :not_issued | :already_frozen | :not_frozen | :on_device | :not_waiting => false
  }
}

// Whether this is `before` with one more command, which is newer than any there has been.
spec fn Queue.has_added(
  self,
  before: Queue,
  ticket: Ticket,
  command: Command,
  after: [Ticket],
) -> Bool {
  slot = slot_of(ticket)
  before.is_free(slot)
    and @pending.has(slot)
    and not @issued.has(slot)
    and @jobs[slot].ticket == ticket
    and @jobs[slot].command == command
    and @named[slot] == after
    and @parked.has(slot) == (before.deadline is not none)
    and ticket / capacity == @accepted_count == before.accepted_count + 1
    and @deadline == before.deadline
    and @history.adds_arrival_to(before.history, Arrival { job: Job { ticket, command }, after })
    and @only_differs_at(before, slot)
}

spec fn Queue.only_differs_at(self, before: Queue, changed: Slot) -> Bool {
  every slot: Slot {
    if slot != changed {
      @jobs[slot] == before.jobs[slot]
        and @named[slot] == before.named[slot]
        and @pending.has(slot) == before.pending.has(slot)
        and @issued.has(slot) == before.issued.has(slot)
        and @parked.has(slot) == before.parked.has(slot)
    }
  }
}
