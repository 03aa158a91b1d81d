// How a command gets its slot, its ticket and the commands that it waits for.

part of drain

// The last command's ticket has to fit in 64 bits, whichever slot it gets.
const max_accepted = (u64.max_value() - (capacity - 1)) / capacity

// The exports take plain numbers, since a bad `kind` in a Command from C would trap.
fn Queue.submit(edit self, command: Command, after: [Ticket]) -> Ticket fails Refusal {
  claim succeeds == (old self).can_accept(command, after)
  claim if fails reason { (old self).may_refuse(command, after, reason) }
  claim if succeeds {
    @has_added(old self, result, command, after)
  } else {
    identical(self, old self)
  }

  if not command.is_valid() { fail :bad_range }
  if not after.all(earlier => @could_have_given(earlier)) { fail :unknown_dependency }

  // This comes before `full`, which invites a retry that would be accepted after a `collect`.
  if after.any(earlier => @awaits_collection(earlier)) { fail :failed_dependency }
  slot = @pending.union(@ended).first_absent() else fail :full
  if @accepted_count >= max_accepted { fail :out_of_tickets }

  // Only old tickets have been issued or completed, so the new one hasn't.
  prove every job in @history.issued { job.ticket / capacity <= @accepted_count }
  prove every each in @history.completed { @history.has_issued(each) }

  var named_blockers = SlotSet()
  for done, earlier in after {
    invariant every other: Slot {
      named_blockers.has(other) == (@pending.has(other) and after[..done].has(@jobs[other].ticket))
    }

    // One that has left the table counts as completed.
    if @holds(earlier) { named_blockers.add(slot_of(earlier)) }
  }

  blockers = @writes_to_wait_for(command).union(named_blockers)

  @accepted_count += 1
  ticket = @accepted_count * capacity + u64(slot)
  @jobs[slot] = Job { ticket, command }
  @named[slot] = proof_only(after)
  @blockers[slot] = blockers
  @named_blockers[slot] = named_blockers
  @pending.add(slot)
  @urgent.remove(slot)  // The slot's last command may have been hurried.
  if command.kind is :write { @writes.add(slot) }
  if not blockers.is_empty() { @blocked.add(slot) }
  if @deadline is not none { @parked.add(slot) }
  @history.record_arrival(Job { ticket, command }, after)
  ticket
}

inline fn Queue.writes_to_wait_for(self, command: Command) -> SlotSet {
  proved require command.is_valid()
  claim every slot: Slot {
    result.has(slot) == (@pending.has(slot) and command.must_follow(@jobs[slot].command))
  }

  match command.kind {
    :read => SlotSet()
    :write => @writes.filter(slot => @jobs[slot].command.overlaps(command))
    :flush => @writes
  }
}
