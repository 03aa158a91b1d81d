# Notes

## Open questions
None.

## Rules that must always hold
1. No command is issued before every command that it depends on has completed or *ended*, which means failed, been cancelled or been dropped. It isn't issued at all if rule 10 drops it.
2. The writes to a block that are issued go in the order they arrived, and one at a time, across freeze and resume.
3. While the queue is frozen, no parked command is issued.
4. The queue reports that it's drained only when nothing is in flight.
5. Every accepted command comes back to the firmware exactly once, by its completion or by being collected, whatever freezes and swaps come between. None is issued twice, and a completion or a failure counts only if it names a command that the device holds.
6. Only the device can stall a drain, and past the deadline the queue names every command that's stuck.
7. No call allocates, frees, crashes or hangs.
8. If `can_take_over` says yes to a table that another image handed over, the new image carries on exactly as the old one would have, with no command lost, changed or reordered.
9. `can_take_over` changes nothing, and never allocates or hangs. Firmware that takes README.md's steps never crashes in it, whatever the table's memory or the carried size holds.
10. A command is dropped when one that it named ends, and a flush also when a write that it's waiting for fails or is dropped. The call that fails or cancels a command drops all of those, through a chain of any length, and nothing else.
11. A cancelled or dropped command is never issued.
12. Until a command that has ended is collected, no new command that names it is accepted.
13. A command is *urgent* only if it was hurried itself. Urgency never passes to a later command that takes the same slot.
14. Of the commands that may start, the urgent ones are issued first, and each group in order of acceptance. So where nothing is hurried, the oldest goes first. Urgency is no exception to any rule above.
15. A whole table that a build with the same layout number set up gets a yes from `can_take_over` at its own address, whatever state it's in, if the size that's given is the table's or more.
16. An address that's 1 to 63 bytes off a table's start gets a no, whatever an earlier image left around the table. So does any size that's less than a whole table.

## Other rules
- A read isn't ordered with writes unless one names the other. So it may pass an earlier write to the same blocks and see the old data, and a write may pass an earlier read.
- A command that's accepted but not yet issued is in flight. So a drain issues and finishes everything that was accepted before the freeze.
- A command that names an uncollected one is refused as `failed_dependency` even if the table is full. A `full` would invite a retry, which could come after the collection and be accepted.
- A flush that's accepted after a write has failed says nothing of that write, even if the firmware hasn't collected it yet.
- A command's end and cause never change. One that's been dropped can't be cancelled, and a later failure of something else that it named doesn't become its cause.
- A read or a write is refused if it has no blocks, or runs past block 2^64 - 1. The queue doesn't know the device's size.
- Parked commands and uncollected ones share the table with the rest, so a long freeze can fill it. Submissions are then refused as `full`, and the drain goes on.
- A flush doesn't hold back later commands.
- An urgent command that can't start yet, because it's parked or waits for another, holds back no command that doesn't depend on it, urgent or not.
- A command stays urgent through any number of freezes, whether they end in a swap or an abort.
- A dependency that has already completed is met. One that's 0, or from the future, is refused. A made-up ticket from the past is refused if its slot has had no later one, and otherwise counts as completed, since firmware has to be able to name a command that has just finished.
- A drain has stalled once the time is later than the deadline, and not at it. It carries on, and says `drained` if it finishes late.
- A second `freeze` is refused, and doesn't move the deadline. `resume` is refused unless the queue is frozen.
- Aborting an update cancels nothing. A stuck command keeps its slot and holds back its dependents until the firmware completes, fails or cancels it.
- A command that `resume` has released is in flight for the next freeze, even if it hasn't been issued.
- A build's layout number is never 0. It changes with `capacity`, and with the table's bytes or their meaning, and with nothing else.
