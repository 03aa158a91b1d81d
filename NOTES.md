# Notes

## Open questions
None.

## Rules that must always hold
1. No command is issued before every command that it depends on has completed.
2. Two writes to overlapping blocks are issued in the order they arrived, across freeze and resume.
3. While the queue is frozen, no parked command is issued.
4. The queue reports that it's drained only when nothing is in flight.
5. No command is lost or issued twice, and a completion counts only if it names a command that the device holds.
6. Only the device can stall a drain, and past the deadline the queue names every command that's stuck.
7. No call allocates, frees, crashes or hangs.
8. If `can_take_over` says yes to a table that another image handed over, the new image carries on exactly as the old one would have, with no command lost, changed or reordered.
9. `can_take_over` changes nothing, and never allocates, crashes or hangs, whatever the memory holds.

## Other rules
- A read isn't ordered with writes unless one names the other. So it may pass an earlier write to the same blocks and see the old data, and a write may pass an earlier read.
- A command that's accepted but not yet issued is in flight. So a drain issues and finishes everything that was accepted before the freeze.
- Any completion releases the commands that depend on it. It's for the firmware to fail a flush whose write failed.
- A read or a write is refused if it has no blocks, or runs past block 2^64 - 1. The queue doesn't know the device's size.
- Parked commands share the table with the rest, so a long freeze can fill it. Submissions are then refused as `full`, and the drain goes on.
- A flush doesn't hold back later commands.
- A dependency that has already completed is met. One that's 0, or from the future, is refused. A made-up ticket from the past is refused if its slot has had no later one, and otherwise counts as completed, since firmware has to be able to name a command that has just finished.
- A drain has stalled once the time is later than the deadline, and not at it. It carries on, and says `drained` if it finishes late.
- A second `freeze` is refused, and doesn't move the deadline. `resume` is refused unless the queue is frozen.
- Aborting an update cancels nothing. A stuck command keeps its slot and holds back its dependents until the firmware reports it complete, as it would after resetting the device.
- A command that `resume` has released is in flight for the next freeze, even if it hasn't been issued.
- A build's layout number is never 0. It changes with `capacity`, and with the table's bytes or their meaning, and with nothing else.
- `can_take_over` says yes to a table that a build with the same number set up, whatever state it's in. What an earlier image left in the same memory doesn't count, and a table from before there were layout numbers gets a no.
