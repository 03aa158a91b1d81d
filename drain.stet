// A storage controller's command queue, which can be frozen and drained for a firmware swap.
//
// The queue has no lock, so the firmware has to make one call at a time.
//
// This file has the firmware's calls, each with what it promises. The promises that span many calls
// are on `Queue`, in queue.stet.

part types, queue, accepting, dropping, lookups, bookkeeping, terms, lemmas

must not panic
must terminate

import ./command { Command }
import ./history { Arrival, Ending, History }
import ./layout { Stamp }
import ./slots { Slot, SlotSet, capacity }

// Only the call that tells the firmware of an event may record it. So other code that changes the
// table can't change the history to match.
claim never uses History.new except [Queue.new]
claim never uses History.record_arrival except [Queue.submit]
claim never uses History.record_issue except [Queue.issue_next]
claim never uses History.record_completion except [Queue.complete]
claim never uses History.record_end except [Queue.fail, Queue.cancel]
claim never uses History.record_collection except [Queue.collect]
claim never uses History.record_hurry except [Queue.hurry]
claim never uses History.record_freeze except [Queue.freeze]
claim never uses History.record_resume except [Queue.resume]

// Each export that edits a queue claims `continues`, each but `resume` claims `keeps_freeze`, each
// but `issue_next` and `complete` claims `leaves_device_alone`, and each but `fail`, `cancel` and
// `collect` claims `leaves_ends_alone`. test/header.sh sees to that.
// `claim every method` would say it once, but drain.h lists a claim of that form as not proved,
// even when it is.

// Builds an empty queue in memory that the firmware provides.
export fn Queue.new() -> Queue {
  claim never allocates
  claim never frees

  claim result.pending.is_empty() and result.deadline is none and result.accepted_count == 0
  claim result.ended.is_empty()

  unused = Job { ticket: 0, command: Command { kind: :flush, tag: 0 } }
  Queue { jobs: [unused; capacity], history: History() }
}

// Accepts a read. Like any command, it waits until those in `after` have completed, and is dropped
// if one of them fails, is cancelled or is dropped. It doesn't wait for other writes, even to the
// same blocks.
export fn Queue.submit_read(
  edit self,
  tag: u64,
  first_block: u64,
  block_count: u32,
  after: [Ticket] = [],
) -> Ticket fails Refusal {
  claim never allocates
  claim never frees

  claim @continues(old self)
  claim @keeps_freeze(old self)
  claim @leaves_device_alone(old self)
  claim @leaves_ends_alone(old self)

  spec command = Command { kind: :read, tag, first_block, block_count }
  claim succeeds == (old self).can_accept(command, after)
  claim if fails reason { (old self).may_refuse(command, after, reason) }
  claim if succeeds {
    @has_added(old self, result, command, after)
  } else {
    identical(self, old self)
  }

  @submit(Command { kind: :read, tag, first_block, block_count }, after)
}

// Accepts a write. It also waits until every earlier write to any of its blocks has completed or
// ended, and not just been issued, since a device may reorder the commands that it holds.
export fn Queue.submit_write(
  edit self,
  tag: u64,
  first_block: u64,
  block_count: u32,
  after: [Ticket] = [],
) -> Ticket fails Refusal {
  claim never allocates
  claim never frees

  claim @continues(old self)
  claim @keeps_freeze(old self)
  claim @leaves_device_alone(old self)
  claim @leaves_ends_alone(old self)

  spec command = Command { kind: :write, tag, first_block, block_count }
  claim succeeds == (old self).can_accept(command, after)
  claim if fails reason { (old self).may_refuse(command, after, reason) }
  claim if succeeds {
    @has_added(old self, result, command, after)
  } else {
    identical(self, old self)
  }

  @submit(Command { kind: :write, tag, first_block, block_count }, after)
}

// Accepts a flush. It also waits for every earlier write that's still pending, and is dropped if
// one of those fails or is dropped.
export fn Queue.submit_flush(edit self, tag: u64, after: [Ticket] = []) -> Ticket fails Refusal {
  claim never allocates
  claim never frees

  claim @continues(old self)
  claim @keeps_freeze(old self)
  claim @leaves_device_alone(old self)
  claim @leaves_ends_alone(old self)

  spec command = Command { kind: :flush, tag }
  claim succeeds == (old self).can_accept(command, after)
  claim if fails reason { (old self).may_refuse(command, after, reason) }
  claim if succeeds {
    @has_added(old self, result, command, after)
  } else {
    identical(self, old self)
  }

  @submit(Command { kind: :flush, tag }, after)
}

// Returns a command that may start now, which the firmware then has to give the device. It's the
// oldest urgent one, or the oldest of all if no urgent one may start. After any other call that
// changes the queue, call this until it returns none or the device is busy.
export fn Queue.issue_next(edit self) -> Job? {
  claim never allocates
  claim never frees

  claim @continues(old self)
  claim @keeps_freeze(old self)
  claim @leaves_ends_alone(old self)

  claim if result is some(job) {
    slot = slot_of(job.ticket)
    (old self).may_issue(slot) and job == @jobs[slot] and every other: Slot {
      if (old self).may_issue(other) { not @history.goes_before(@jobs[other].ticket, job.ticket) }
    }
  } else {
    every slot: Slot { not (old self).may_issue(slot) }
  }

  // That command is marked as issued, and nothing else changes.
  claim every slot: Slot {
    @issued.has(slot)
      == ((old @issued).has(slot) or (result is some(job) and slot == slot_of(job.ticket)))
  }

  claim if result is some(job) {
    @history.adds_issue_to(old @history, job)
  } else {
    identical(@history, old @history)
  }

  claim identical(self, Queue { ..old self, issued: @issued, history: @history })

  // There's no deadlock: if anything is in flight, the device now has something to finish.
  claim if (any slot: Slot { @is_in_flight(slot) }) { not @issued.is_empty() }
  claim if @history.has_any_in_flight() {
    any job in @history.issued { @history.is_on_device(job.ticket) }
  }

  proof oldest_in_flight_can_go(self)
  slot = try @first_in_turn(@ready())

  proof issue_keeps_order(self, slot)
  @issued.add(slot)
  @history.record_issue(@jobs[slot])
  @jobs[slot]
}

// Makes a waiting or parked command urgent, so that it's issued ahead of those that aren't. It
// still waits for all that it depends on, which don't become urgent, and for `resume` if it's
// parked.
export fn Queue.hurry(edit self, ticket: Ticket) fails Refusal {
  claim never allocates
  claim never frees

  claim @continues(old self)
  claim @keeps_freeze(old self)
  claim @leaves_device_alone(old self)
  claim @leaves_ends_alone(old self)

  spec before = old @history
  claim succeeds
    == (before.has_given(ticket) and not before.has_issued(ticket) and not before.has_ended(ticket))
  claim if fails reason {
    reason == if before.is_on_device(ticket) { :on_device } else { :not_waiting }
  }

  claim if succeeds and not before.hurried.has(ticket) {
    identical(self, Queue { ..old self, urgent: @urgent, history: @history })
      and @history.adds_hurry_to(before, ticket)
  } else {
    identical(self, old self)
  }

  if @is_on_device(ticket) { fail :on_device }
  if not @holds(ticket) { fail :not_waiting }
  @urgent.add(slot_of(ticket))
  @history.record_hurry(ticket)
}

// Records that the device has carried out a command, and returns it. If it didn't work, call
// `fail`.
export fn Queue.complete(edit self, ticket: Ticket) -> Command fails Refusal {
  claim never allocates
  claim never frees

  claim @continues(old self)
  claim @keeps_freeze(old self)
  claim @leaves_ends_alone(old self)

  claim succeeds == old (any slot: Slot { @issued.has(slot) and @jobs[slot].ticket == ticket })
  claim succeeds == (old @history).is_on_device(ticket)
  claim succeeds or fails :not_issued
  claim if succeeds {
    result == (old @jobs)[slot_of(ticket)].command
      and @is_free(slot_of(ticket))
      and @only_differs_at(old self, slot_of(ticket))
      and @deadline == old @deadline
      and @accepted_count == old @accepted_count
      and @history.adds_completion_to(old @history, ticket)
  } else {
    identical(self, old self)
  }

  if not @is_on_device(ticket) { fail :not_issued }

  slot = slot_of(ticket)
  @pending.remove(slot)
  @writes.remove(slot)
  @issued.remove(slot)
  @history.record_completion(ticket)

  // No command may go on waiting for this slot, since a newer one will take it over.
  stop_waiting(edit @blocked, edit @blockers, set => set.without_slot(slot))
  @jobs[slot].command
}

// Records that a command on the device has failed, and drops all that can no longer go ahead.
// `collect` hands them back. The device must have let go of it, since a later write to the same
// blocks may be issued next.
export fn Queue.fail(edit self, ticket: Ticket) fails Refusal {
  claim never allocates
  claim never frees

  claim @continues(old self)
  claim @keeps_freeze(old self)
  claim @leaves_device_alone(old self)

  claim succeeds == (old @history).is_on_device(ticket)
  claim succeeds or fails :not_issued
  claim if succeeds {
    @only_differs_by_end_of(old self, ticket, :failed)
  } else {
    identical(self, old self)
  }

  if not @is_on_device(ticket) { fail :not_issued }
  @end_and_drop(slot_of(ticket), :failed)
}

// Takes back a command that's waiting or parked, and drops all that can no longer go ahead.
// `collect` hands them back. A flush doesn't mind a cancelled write, unless it named it.
export fn Queue.cancel(edit self, ticket: Ticket) fails Refusal {
  claim never allocates
  claim never frees

  claim @continues(old self)
  claim @keeps_freeze(old self)
  claim @leaves_device_alone(old self)

  spec before = old @history
  claim succeeds
    == (before.has_given(ticket) and not before.has_issued(ticket) and not before.has_ended(ticket))
  claim if fails reason {
    reason == if before.is_on_device(ticket) { :on_device } else { :not_waiting }
  }

  claim if succeeds {
    @only_differs_by_end_of(old self, ticket, :cancelled)
  } else {
    identical(self, old self)
  }

  if @is_on_device(ticket) { fail :on_device }
  if not @holds(ticket) { fail :not_waiting }
  @end_and_drop(slot_of(ticket), :cancelled)
}

// Hands back the earliest accepted of the commands that have ended, and frees its slot. From then
// on, naming it counts as naming a completed command. Returns none if there's nothing to collect.
export fn Queue.collect(edit self) -> Ended? {
  claim never allocates
  claim never frees

  claim @continues(old self)
  claim @keeps_freeze(old self)
  claim @leaves_device_alone(old self)

  spec before = old @history
  claim if result is some(ended) {
    ticket = ended.job.ticket
    before.has_ended_as(ended.job, ended.end, ended.cause)
      and not before.collected.has(ticket)
      and @history.adds_collection_to(before, ticket)
      and @is_free(slot_of(ticket))
      and @only_differs_at(old self, slot_of(ticket))
      and identical(self, Queue { ..old self, ended: @ended, history: @history })
  } else {
    identical(self, old self)
  }

  // None is skipped.
  claim every ending in before.ended {
    if not before.collected.has(ending.job.ticket) {
      result is some(ended) and ended.job.ticket <= ending.job.ticket
    }
  }

  slot = try @oldest(@ended)
  @ended.remove(slot)
  @history.record_collection(@jobs[slot].ticket)
  Ended { job: @jobs[slot], end: @ends[slot], cause: @causes[slot] }
}

// Parks every command that arrives from now on. Those in flight are still issued, so that they can
// drain, which they should have done by the deadline.
export fn Queue.freeze(edit self, deadline: Ticks) fails Refusal {
  claim never allocates
  claim never frees

  claim @continues(old self)
  claim @keeps_freeze(old self)
  claim @leaves_device_alone(old self)
  claim @leaves_ends_alone(old self)

  claim fails == (old @deadline is not none)
  claim succeeds or fails :already_frozen
  claim if succeeds {
    identical(self, Queue { ..old self, deadline, history: @history })
      and @history.adds_freeze_to(old @history, deadline)
  } else {
    identical(self, old self)
  }

  if @is_frozen() { fail :already_frozen }
  @deadline = deadline
  @history.record_freeze(deadline)
}

// Releases the parked commands. Call it after the swap, or at any time to abort the update.
export fn Queue.resume(edit self) fails Refusal {
  claim never allocates
  claim never frees

  claim @continues(old self)
  claim @leaves_device_alone(old self)
  claim @leaves_ends_alone(old self)

  claim fails == (old @deadline is none)
  claim succeeds or fails :not_frozen
  claim if succeeds {
    identical(self, Queue { ..old self, parked: @parked, deadline: none, history: @history })
      and @history.adds_resume_to(old @history)
  } else {
    identical(self, old self)
  }

  if not @is_frozen() { fail :not_frozen }

  // A parked command got its blockers as it arrived, so its place in the order is already kept.
  @parked = SlotSet()
  @deadline = none
  @history.record_resume()
}

// Says how far the drain has got. One that has stalled carries on, and may still finish.
export fn Queue.status(self, now: Ticks) -> Status {
  claim never allocates
  claim never frees

  claim (result is :running) == (@deadline is none)
  claim (result is :drained)
    == (@deadline is not none and every slot: Slot { not @is_in_flight(slot) })
  claim (result is :stalled) == any slot: Slot { @is_stuck(slot, now) }

  // The image is never swapped under a command that the device holds, or is about to be given.
  claim if result is :drained {
    every slot: Slot { not @issued.has(slot) and not @may_issue(slot) }
  }

  // The same by the history, so that a command the table had forgotten would still count.
  claim (result is :drained) == (@deadline is not none and not @history.has_any_in_flight())
  claim if result is :drained {
    every job in @history.issued { @history.has_finished(job.ticket) }
  }

  deadline = @deadline else return :running
  if @in_flight().is_empty() { return :drained }
  if now > deadline { :stalled } else { :draining }
}

// Lists a stalled drain's commands, oldest first, one for each call. Pass 0 as `previous` for the
// first, and then the ticket of the one before. Returns none at the end, or if it hasn't stalled.
export fn Queue.next_stuck(self, now: Ticks, previous: Ticket) -> Stuck? {
  claim never allocates
  claim never frees

  claim if result is some(stuck) {
    slot = slot_of(stuck.job.ticket)
    @is_stuck(slot, now)
      and stuck.job == @jobs[slot]
      and stuck.is_issued == @issued.has(slot)
      and stuck.job.ticket > previous
  }

  // None is skipped.
  claim every slot: Slot {
    if @is_stuck(slot, now) and @jobs[slot].ticket > previous {
      result is some(stuck) and stuck.job.ticket <= @jobs[slot].ticket
    }
  }

  // The same by the history.
  claim if result is some(stuck) {
    @history.is_in_flight(stuck.job) and stuck.is_issued == @history.is_on_device(stuck.job.ticket)
  }

  claim every arrival in @history.accepted {
    job = arrival.job
    if @is_late(now) and @history.is_in_flight(job) and job.ticket > previous {
      result is some(stuck) and stuck.job.ticket <= job.ticket
    }
  }

  if @status(now) != :stalled { return none }

  slot = try @oldest(@in_flight().filter(each => @jobs[each].ticket > previous))
  Stuck { job: @jobs[slot], is_issued: @issued.has(slot) }
}
