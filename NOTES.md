# Notes

## Open questions
- **May the new image have a different build of this library?** Here it may not, and nothing checks. An image with another `capacity` misreads the table with no warning, and loses the parked commands. The alternative is a layout number in the table, and a call that the new image makes to check it.
- **Should a read wait for an earlier write to the same blocks?** SPEC.md says that reads "may go ahead", and only orders writes. So here a read passes such a write, and may see the old data, as it may in NVMe. A write can pass an earlier read too. Firmware that wants them ordered names the earlier command as a dependency.
- **Is a command that's accepted but not yet issued "in flight"?** Here it is, since SPEC.md counts a flush that still waits on writes. So a drain issues and finishes everything that was accepted before the freeze.
- **Should a failed command release the ones that depend on it?** SPEC.md has no failures. Here any completion releases them, and it's for the firmware to fail a flush whose write failed.
- **Should a wrong number in `after` always be refused?** Here it isn't, since the table forgets a command once it completes. So a tag that's passed by mistake may count as a finished command, and hold nothing back. The alternative is to refuse every ticket that isn't in the table, and have the firmware leave out those that have completed.

## Rules that must always hold
1. No command is issued before every command that it depends on has completed.
2. Two writes to overlapping blocks are issued in the order they arrived, across freeze and resume.
3. While the queue is frozen, no parked command is issued.
4. The queue reports that it's drained only when nothing is in flight.
5. No command is lost or issued twice, and a completion counts only if it names a command that the device holds.
6. Only the device can stall a drain, and past the deadline the queue names every command that's stuck.
7. No call allocates, frees, crashes or hangs.

## Other rules
- A read or a write is refused if it has no blocks, or runs past block 2^64 - 1. The queue doesn't know the device's size.
- Parked commands share the table with the rest, so a long freeze can fill it. Submissions are then refused as `full`, and the drain goes on.
- A flush doesn't hold back later commands.
- A dependency that has already completed is met. One that's 0, or from the future, is refused. A made-up ticket from the past is refused if its slot has had no later one, and otherwise counts as completed.
- A drain has stalled once the time is later than the deadline, and not at it. It carries on, and says `drained` if it finishes late.
- A second `freeze` is refused, and doesn't move the deadline. `resume` is refused unless the queue is frozen.
- Aborting an update cancels nothing. A stuck command keeps its slot and holds back its dependents until the firmware reports it complete, as it would after resetting the device.
- A command that `resume` has released is in flight for the next freeze, even if it hasn't been issued.
