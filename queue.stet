// The table, and below it the promises to the firmware that hold after any sequence of calls.

part of drain

// The table. It holds no pointers, so it can be static, and can be moved with memcpy.
pub type Queue {
  // This has to come first, and `jobs` next, since `can_take_over` looks for them there.
  stamp: Stamp = Stamp(),
  // Each slot's latest command, whose ticket is 0 if it has never had one.
  jobs: [Job; capacity],
  // The commands that have ended and haven't been collected, each with its end and its cause.
  ended: SlotSet = SlotSet(),
  ends: [End; capacity] = [:failed; capacity],
  causes: [Ticket; capacity] = [0; capacity],
  // The commands that haven't completed or ended. The fields below mean nothing for other slots.
  pending: SlotSet = SlotSet(),
  writes: SlotSet = SlotSet(),
  // For each command, the pending ones that it depends on.
  blockers: [SlotSet; capacity] = [SlotSet(); capacity],
  // Which of its blockers it named. A bit means nothing once that slot has left `blockers`.
  named_blockers: [SlotSet; capacity] = [SlotSet(); capacity],
  // The commands that have a blocker.
  blocked: SlotSet = SlotSet(),
  // The commands that the device holds.
  issued: SlotSet = SlotSet(),
  // The commands that have arrived during this freeze.
  parked: SlotSet = SlotSet(),
  // The commands that have been hurried.
  urgent: SlotSet = SlotSet(),
  // When the drain should be over. The queue is frozen for as long as it has one.
  deadline: Ticks? = none,
  accepted_count: u64 = 0,
  // Each command's `after`, which only proofs need. A build keeps one unused byte for each.
  named: [ProofOnly<List<Ticket>>; capacity] = [proof_only([]); capacity],
  history: History,
}
  // No command is lost: each that was ever accepted has completed, has been collected, or is in the
  // table unchanged.
  claim every arrival in @history.accepted {
    @history.has_finished(arrival.job.ticket) or @has_arrival(arrival)
  }
  claim every ending in @history.ended {
    @history.has_accepted(ending.job)
      and (@history.collected.has(ending.job.ticket) or @has_uncollected(ending.job))
  }

  // No command comes back twice: it's only collected once, after it has ended, and one that has
  // ended never completes.
  claim every ticket in @history.collected {
    @history.times_collected(ticket) == 1 and @history.has_ended(ticket)
  }
  claim every ending in @history.ended { not @history.completed.has(ending.job.ticket) }

  // A command only ends in one way.
  claim every ending in @history.ended {
    every other in @history.ended {
      if ending.job.ticket == other.job.ticket { ending == other }
    }
  }

  // A failed command was issued, and a cancelled or dropped one never is.
  claim every ending in @history.ended {
    @history.has_issued(ending.job.ticket) == (ending.end is :failed)
  }

  // No command is dropped without a reason, whose cause it shares. Any other is its own cause.
  claim every ending in @history.ended {
    every arrival in @history.accepted {
      if ending.end is :dropped and arrival.job == ending.job {
        any other in @history.ended { arrival.is_dropped_by(other) and other.cause == ending.cause }
      }
    }
  }
  claim every ending in @history.ended {
    ending.end is :dropped or ending.cause == ending.job.ticket
  }

  // A command that has a reason to be dropped has ended, and is never issued.
  claim every arrival in @history.accepted {
    every ending in @history.ended {
      if arrival.is_dropped_by(ending) {
        @history.has_ended(arrival.job.ticket) and not @history.has_issued(arrival.job.ticket)
      }
    }
  }

  // No command is accepted that names one that has ended, unless that has been collected.
  claim every arrival in @history.accepted {
    every ending in @history.ended {
      if arrival.after.has(ending.job.ticket) and ending.came_before(arrival.job) {
        @history.collected.has(ending.job.ticket)
      }
    }
  }

  // No command is accepted with a dependency from the future, which would pass for a completed one.
  claim every at, arrival in @history.accepted {
    every earlier in arrival.after { at > 0 and earlier <= @history.accepted[at - 1].job.ticket }
  }

  // No command is issued twice, and each is issued just as it was accepted.
  claim every job in @history.issued {
    @history.times_issued(job.ticket) == 1 and @history.has_accepted(job)
  }

  // No command completes twice, or without being issued.
  claim every ticket in @history.completed {
    @history.times_completed(ticket) == 1 and @history.has_issued(ticket)
  }

  // No command is issued before all that it depends on have completed or ended.
  claim every later in @history.accepted {
    every earlier in @history.accepted {
      if @history.has_issued(later.job.ticket) and later.depends_on(earlier.job) {
        @history.has_finished(earlier.job.ticket)
      }
    }
  }

  // A flush never tells a host that its data is safe unless each earlier write has completed, was
  // cancelled, or had already ended when the flush arrived.
  claim every job in @history.issued {
    every earlier in @history.accepted {
      if job.command.kind is :flush
          and earlier.job.command.kind is :write
          and earlier.job.ticket < job.ticket {
        @history.completed.has(earlier.job.ticket) or any ending in @history.ended {
          ending.job == earlier.job and (ending.end is :cancelled or ending.came_before(job))
        }
      }
    }
  }

  // The writes to any one block are issued in the order they arrived.
  claim every at, job in @history.issued {
    every before in @history.issued[..at] {
      every block: u64 {
        if job.command.writes_to(block) and before.command.writes_to(block) {
          before.ticket < job.ticket
        }
      }
    }
  }

  // No two writes to the same block are ever on the device together, and no write gets there while
  // an earlier one to the same block is unfinished.
  claim every slot: Slot {
    every other: Slot {
      every block: u64 {
        if other != slot
            and @issued.has(slot)
            and @will_write(slot, block)
            and @will_write(other, block) {
          not @issued.has(other) and @jobs[slot].ticket < @jobs[other].ticket
        }
      }
    }
  }

  // A freeze lasts until `resume`, and no command that has arrived during it has been issued.
  claim @deadline == @history.deadline
  claim every ticket in @history.parked {
    @deadline is not none and not @history.has_issued(ticket)
  }

  // A command is urgent exactly when its own ticket has been hurried, so it never inherits that
  // from its slot. No ticket is hurried before it's given out.
  claim every slot: Slot {
    if @pending.has(slot) {
      @urgent.has(slot) == @history.hurried.has(@jobs[slot].ticket)
    }
  }
  claim every ticket in @history.hurried { @history.has_given(ticket) }

  // Whatever the hosts send, the word after the stamp is one that `begins_a_table` allows.
  claim @jobs[0].ticket % capacity == 0

  // Those are all the promises. Their proofs rest on these facts, which are in bookkeeping.stet.
  claim @pending_agrees_with_history()
  claim @ended_agrees_with_history()
  claim @ends_are_in_the_past()
  claim @count_agrees_with_history()
  claim @tickets_rise()
  claim @slots_have_no_stale_ticket()
  claim @slots_have_no_made_up_job()
  claim @pending_jobs_are_valid()
  claim @writes_agree_with_jobs()
  claim @blocked_agrees_with_blockers()
  claim @blockers_agree_with_jobs()
  claim @named_blockers_were_named()
  claim @issued_are_in_flight_and_unblocked()
  claim @parked_are_pending_in_a_freeze()
  claim @parked_are_newer_than_those_in_flight()
