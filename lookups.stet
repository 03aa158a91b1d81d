// Small questions about the table, which the calls share. None of them changes it.

part of drain

inline fn Queue.is_frozen(self) -> Bool { @deadline is not none }

inline fn Queue.in_flight(self) -> SlotSet { @pending.without(@parked) }

// The commands that may start now.
inline fn Queue.ready(self) -> SlotSet {
  claim every slot: Slot { result.has(slot) == @may_issue(slot) }

  @in_flight().without(@issued).without(@blocked)
}

// A slot only remembers its latest ticket, so an older one that's made up looks like a finished
// command's.
inline fn Queue.could_have_given(self, ticket: Ticket) -> Bool {
  capacity <= ticket <= @jobs[slot_of(ticket)].ticket
}

inline fn Queue.holds(self, ticket: Ticket) -> Bool {
  @pending.has(slot_of(ticket)) and @jobs[slot_of(ticket)].ticket == ticket
}

inline fn Queue.awaits_collection(self, ticket: Ticket) -> Bool {
  @ended.has(slot_of(ticket)) and @jobs[slot_of(ticket)].ticket == ticket
}

inline fn Queue.is_on_device(self, ticket: Ticket) -> Bool {
  @holds(ticket) and @issued.has(slot_of(ticket))
}

// Returns the oldest urgent candidate, or the oldest of all if none is urgent.
inline fn Queue.first_in_turn(self, candidates: SlotSet) -> Slot? {
  claim (result is none) == candidates.is_empty()
  claim if result is some(best) {
    candidates.has(best) and every slot: Slot {
      if candidates.has(slot) and @pending.has(slot) and @pending.has(best) {
        not @history.goes_before(@jobs[slot].ticket, @jobs[best].ticket)
      }
    }
  }

  urgent = candidates.intersection(@urgent)
  @oldest(if urgent.is_empty() { candidates } else { urgent })
}

inline fn Queue.oldest(self, candidates: SlotSet) -> Slot? {
  claim (result is none) == candidates.is_empty()
  claim if result is some(best) {
    candidates.has(best) and every slot: Slot {
      if candidates.has(slot) { @jobs[best].ticket <= @jobs[slot].ticket }
    }
  }

  var rest = candidates.members()
  var best = try rest.next(), best_ticket = @jobs[best].ticket
  while rest.next() is some(slot) {
    decreases rest.work_left()
    invariant candidates.has(best) and best_ticket == @jobs[best].ticket
    invariant every each: Slot {
      if rest.has(each) { candidates.has(each) }
    }

    invariant every each: Slot {
      if candidates.has(each) and not rest.has(each) { best_ticket <= @jobs[each].ticket }
    }

    ticket = @jobs[slot].ticket
    if ticket < best_ticket { (best, best_ticket) = (slot, ticket) }
  }

  best
}

inline fn slot_of(ticket: Ticket) -> Slot { Int(ticket % capacity) }
