// The types that the calls take and return. drain.h has them too, with their comments.

part of drain

// Names one accepted command. A later command has a larger ticket, none is used twice, and none is
// 0. The remainder by `capacity` is the command's slot, so a ticket is looked up in one step.
pub type Ticket = u64

// A time on the firmware's own clock, in any unit. The clock mustn't wrap or go back.
pub type Ticks = u64

// Why a call was refused. A refused call changes nothing.
pub type Refusal =
  // The range has no blocks, or runs past the largest block number.
  | bad_range
  // A ticket in `after` was never given out.
  | unknown_dependency
  // Every slot is in use. Try again after a completion, or after `collect`.
  | full
  // The 64-bit tickets have run out, which takes two centuries at ten million commands a second.
  | out_of_tickets
  // The device doesn't hold this command: it's unknown, not issued yet, complete or ended.
  | not_issued
  | already_frozen
  | not_frozen
  // A command in `after` has failed, been cancelled or been dropped, and hasn't been collected.
  | failed_dependency
  // The device holds this command, so it can only complete or fail.
  | on_device
  // This command isn't waiting, parked or on the device: it's unknown, complete or ended.
  | not_waiting

// A command is in flight from when it's accepted, or released by `resume`, until it completes or
// ends.
pub type Status =
  // The queue isn't frozen.
  | running
  // It's frozen, and commands are still in flight.
  | draining
  // The same, but the deadline has passed. `next_stuck` names the commands.
  | stalled
  // It's frozen and nothing is in flight, so the swap can go ahead.
  | drained

// A command in the queue, with its ticket.
pub data Job { ticket: Ticket, command: Command }

// A command that's holding up a drain. If it's issued, the device has it. Otherwise it's waiting
// for another stuck command, or for a call of `issue_next`.
pub data Stuck { job: Job, is_issued: Bool }

// The ways that a command can end, instead of completing.
pub type End =
  // The device had it, and the firmware called `fail`.
  | failed
  // The firmware called `cancel` before it was issued.
  | cancelled
  // It could no longer go ahead once another command had ended, so it was never issued.
  | dropped

// A command that has ended. Its cause is the ticket that was passed to the call that ended it,
// which is its own unless it was dropped.
pub data Ended { job: Job, end: End, cause: Ticket }
