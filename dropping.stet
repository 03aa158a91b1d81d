// How a failure or a cancel ends a command, and drops those that needed it.

part of drain

// Ends the command in `first`, and drops those that can't go ahead without it.
fn Queue.end_and_drop(edit self, first: Slot, end: End) {
  proved require @pending.has(first)
  proved require end == if @issued.has(first) { :failed } else { :cancelled }

  claim @continues(old self)
  claim @keeps_freeze(old self)
  claim @only_differs_by_end_of(old self, @jobs[first].ticket, end)

  to_end = @slots_to_end(first, end)
  cause = @jobs[first].ticket

  prove every each: Slot {
    if to_end.has(each) {
      @pending.has(each) and (each == first or not @issued.has(each))
    }
  }

  var rest = to_end.members()
  while rest.next() is some(slot) {
    decreases rest.work_left()
    invariant @history.only_differs_in_ends(old @history)
    invariant starts_with(@history.ended, (old @history).ended)
    invariant every each: Slot {
      if rest.has(each) { to_end.has(each) }
    }

    invariant every each: Slot {
      if to_end.has(each) and not rest.has(each) {
        (@ends[each], @causes[each]) == (end_at(each, first, end), cause)
          and @history.ended.has((old self).ending_at(each, first, end))
      } else {
        (@ends[each], @causes[each]) == old (@ends[each], @causes[each])
      }
    }

    invariant every each in @history.ended {
      at = slot_of(each.job.ticket)
      (old @history).ended.has(each)
        or (to_end.has(at) and each == (old self).ending_at(at, first, end))
    }

    @ends[slot] = end_at(slot, first, end)
    @causes[slot] = cause
    @history.record_end(@jobs[slot], @ends[slot], cause)
  }

  prove every each: Slot {
    if to_end.has(each) { @history.has_ended_as(@jobs[each], @ends[each], cause) }
  }

  proof drops_miss_none(old self, to_end, first, end)
  proof drops_have_reasons(old self, to_end, first, end, @history)

  @ended = @ended.union(to_end)
  @pending = @pending.without(to_end)
  @writes = @writes.without(to_end)
  @blocked = @blocked.without(to_end)
  @issued = @issued.without(to_end)
  @parked = @parked.without(to_end)
  stop_waiting(edit @blocked, edit @blockers, set => set.without(to_end))

  prove every each: Slot {
    if (old @pending).has(each) and @ended.has(each) {
      to_end.has(each) and @ends[each] == end_at(each, first, end)
    }
  }
}

inline fn end_at(slot: Slot, first: Slot, end: End) -> End {
  if slot == first { end } else { :dropped }
}

// Has each blocked command stop waiting for those that have gone. `remaining` returns a set of
// blockers without them. It's a function because `complete` is slower if it has to pass a set.
inline fn stop_waiting(
  edit blocked: SlotSet,
  edit blockers: [SlotSet; capacity],
  remaining: pure fn(SlotSet) -> SlotSet,
) {
  claim every slot: Slot {
    blocked.has(slot) == ((old blocked).has(slot) and not blockers[slot].is_empty())
  }

  claim every slot: Slot {
    before = (old blockers)[slot]
    blockers[slot] == if (old blocked).has(slot) { remaining(before) } else { before }
  }

  var rest = blocked.members()
  while rest.next() is some(waiter) {
    decreases rest.work_left()
    invariant every each: Slot {
      if rest.has(each) { (old blocked).has(each) }
    }

    invariant every each: Slot {
      blocked.has(each)
        == ((old blocked).has(each) and (rest.has(each) or not blockers[each].is_empty()))
    }

    invariant every each: Slot {
      before = (old blockers)[each]
      is_done = (old blocked).has(each) and not rest.has(each)
      blockers[each] == if is_done { remaining(before) } else { before }
    }

    blockers[waiter] = remaining(blockers[waiter])
    if blockers[waiter].is_empty() { blocked.remove(waiter) }
  }
}

// Returns `first` and every command that would be dropped if it met this end. A chain may be as
// long as the table, so this keeps a set of the commands that it has visited, and doesn't recurse.
fn Queue.slots_to_end(self, first: Slot, end: End) -> SlotSet {
  claim every slot: Slot {
    result.has(slot) == (slot == first or @must_drop_with(slot, result, first, end))
  }

  var to_end = SlotSet(), visited = SlotSet()
  to_end.add(first)
  while to_end.without(visited).first() is some(slot) {
    decreases visited.room_left()
    invariant every each: Slot {
      if visited.has(each) { to_end.has(each) }
    }

    invariant every each: Slot {
      to_end.has(each) == (each == first or @must_drop_with(each, visited, first, end))
    }

    visited.add(slot)
    slot_end = end_at(slot, first, end)
    dropped = @blocked.without(to_end).filter(waiter => @is_dropped_by(waiter, slot, slot_end))
    to_end = to_end.union(dropped)
  }

  to_end
}

// All the blockers that a flush didn't name are writes.
inline fn Queue.is_dropped_by(self, waiter: Slot, other: Slot, end: End) -> Bool {
  @blockers[waiter].has(other)
    and (@named_blockers[waiter].has(other)
      or (@jobs[waiter].command.kind is :flush and end is not :cancelled))
}
