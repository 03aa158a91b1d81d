# Notes

## Rules that must always hold
1. No command is issued before every command that it depends on has completed or *ended*, which means failed, been cancelled or been dropped.
2. The writes to a block that are issued go in the order they arrived, and one at a time, across freeze and resume.
3. While the queue is frozen, no parked command is issued.
4. The queue reports that it's drained only when nothing is in flight.
5. Every accepted command comes back to the firmware exactly once, by its completion or by being collected, whatever freezes and swaps come between. None is issued twice, and a completion or a failure counts only if it names a command that the device holds.
6. Only the device can stall a drain, and past the deadline the queue names every command that's stuck.
7. No call allocates, frees, crashes or hangs. For `can_take_over`, which also changes nothing, that holds whatever the table's memory or the carried size holds, so long as the firmware takes README.md's steps.
8. A command is dropped when one that it named ends, and a flush also when a write that it's waiting for fails or is dropped. The call that fails or cancels a command drops all of those, through a chain of any length, and nothing else. A cancelled or dropped command is never issued.
9. Until a command that has ended is collected, no new command that names it is accepted.
10. A command is *urgent* only if it was hurried itself, so urgency never passes to a later command in the same slot. Of the commands that may start, the urgent ones are issued first, and each group in order of acceptance. An urgent one that can't start yet holds back only those that depend on it.
11. `can_take_over` says yes to a whole table that a build with the same layout number set up, in any state, given its own address and at least its size. It says no to any smaller size, and to an address that's 1 to 63 bytes off the table's start, whatever an earlier image left around it.
12. If `can_take_over` says yes to a table that another image handed over, the new image carries on exactly as the old one would have, with no command lost, changed or reordered.

## Other rules
- A read or a write is refused if it has no blocks, or runs past block 2^64 - 1. The queue doesn't know the device's size.
- A dependency that has already completed is met. One that's 0, or from the future, is refused. A made-up ticket from the past is refused if its slot has had no later one, and otherwise counts as completed, since firmware has to be able to name a command that has just finished.
- A flush doesn't hold back later commands.
- A command's end and cause never change. One that's been dropped can't be cancelled, and a later failure of something else that it named doesn't become its cause.
- Parked commands and uncollected ones share the table with the rest, so a long freeze can fill it. Submissions are then refused as `full`, and the drain goes on.
- A drain has stalled once the time is later than the deadline, and not at it. It carries on, and says `drained` if it finishes late.
- A second `freeze` is refused, and doesn't move the deadline. `resume` is refused unless the queue is frozen.
- Aborting an update cancels nothing. A stuck command keeps its slot and holds back its dependents until the firmware completes, fails or cancels it.
