// Why `Queue.end` keeps the rules about dropping. None of this is built.

part of drain

// The table and the history agree on which commands an end drops.
proof fn drops_agree(queue: Queue, first: Slot, end: End) {
  claim every arrival in queue.history.accepted {
    every other: Slot {
      slot = slot_of(arrival.job.ticket)
      if queue.has_arrival(arrival) and queue.pending.has(other) {
        queue.must_drop(slot, other, end_at(other, first, end))
          == arrival.is_dropped_by(queue.ending_at(other, first, end))
      }
    }
  }
}

// A command that an end would drop hasn't been issued, so it's pending unless it has ended already.
proof fn drops_come_in_time(queue: Queue, first: Slot, end: End) {
  claim every arrival in queue.history.accepted {
    every other: Slot {
      if queue.pending.has(other) and arrival.is_dropped_by(queue.ending_at(other, first, end)) {
        not queue.history.has_issued(arrival.job.ticket)
          and (queue.history.has_ended(arrival.job.ticket) or queue.has_arrival(arrival))
      }
    }
  }

  // That's because it depends on the command that's ending, which hasn't finished yet.
  prove every arrival in queue.history.accepted {
    every other: Slot {
      if arrival.is_dropped_by(queue.ending_at(other, first, end)) {
        arrival.depends_on(queue.jobs[other])
      }
    }
  }
}

// Once the history has all of `to_end`, it has a reason for each of them that's dropped.
proof fn drops_have_reasons(
  queue: Queue,
  to_end: SlotSet,
  first: Slot,
  end: End,
  history: History,
) {
  require every slot: Slot {
    if to_end.has(slot) {
      history.ended.has(queue.ending_at(slot, first, end))
        and (slot == first or queue.must_drop_with(slot, to_end, first, end))
    }
  }

  claim every arrival in queue.history.accepted {
    slot = slot_of(arrival.job.ticket)
    if to_end.has(slot) and slot != first and queue.jobs[slot] == arrival.job {
      any other in history.ended {
        arrival.is_dropped_by(other) and other.cause == queue.jobs[first].ticket
      }
    }
  }

  drops_agree(queue, first, end)
}

// A command that one of `to_end` gives a reason to drop is in `to_end` too, or has ended already.
proof fn drops_miss_none(queue: Queue, to_end: SlotSet, first: Slot, end: End) {
  require every slot: Slot {
    if to_end.has(slot) {
      queue.pending.has(slot)
    } else {
      not queue.must_drop_with(slot, to_end, first, end)
    }
  }

  claim every arrival in queue.history.accepted {
    every other: Slot {
      ticket = arrival.job.ticket
      if to_end.has(other) and arrival.is_dropped_by(queue.ending_at(other, first, end)) {
        not queue.history.has_issued(ticket)
          and (queue.history.has_ended(ticket)
            or (to_end.has(slot_of(ticket)) and queue.has_arrival(arrival)))
      }
    }
  }

  drops_agree(queue, first, end)
  drops_come_in_time(queue, first, end)
}
