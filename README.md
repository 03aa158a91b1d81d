# drain
This library is a storage controller's command queue. It's for C firmware that has to swap in a new image while hosts keep sending reads, writes and flushes. The firmware freezes the queue, lets the work that's under way finish, swaps the image and resumes. The queue lives in one struct, the *table*, which has a slot for each of 256 commands. It needs no heap or C library.

These words are used throughout:
- A *ticket* is the number that the queue gives a command as it accepts it. Later calls name the command by its ticket.
- A *tag* is the firmware's own number for a command, such as the host's command ID. The queue only hands it back.
- A command is *issued* when the queue hands it to the firmware to give to the device.
- A command either completes or *ends*, which means that it fails, is cancelled, or is dropped because one that it needed has ended.
- A command that arrives during a freeze is *parked* until the queue is resumed.
- A command is *in flight* from when it's accepted, or released from parking, until it completes or ends. While it's in flight and not yet issued, it's *waiting*.

## Build it
```sh
stet release --lib c --freestanding drain.stet -o dist
```
This proves, tests and builds the library. Firmware includes dist/drain.h, compiles dist/drain_rt.c and links dist/libdrain.a.

## Take a queue through an update
Save this as update.c. One program stands for both the old image and the new one.
```c
#include <inttypes.h>
#include <stdio.h>
#include "drain.h"

// The memory that's set aside for the table, which lasts across a swap.
static union { drain_Queue queue; uint8_t bytes[32768]; } kept;

// Each image's header has its own build's number. This stands for the update's header.
static const struct { uint32_t layout_number; } update = {drain_layout_number};

// This stands for a device that finishes each command at once.
static void run_device(drain_Queue *queue) {
  for (drain_JobOrNone job; (job = drain_Queue_issue_next(queue)).is_some;) {
    printf("the device runs command %" PRIu64 "\n", job.value.command.tag);
    drain_Queue_complete(queue, job.value.ticket);
  }
}

// Steps 4 and 5.
static bool may_take_over(size_t carried_size) {
  if (carried_size > sizeof kept) return false;
  return drain_can_take_over((drain_Bytes){kept.bytes, carried_size});
}

int main(void) {
  drain_Queue *queue = &kept.queue;
  drain_U64Slice no_dependencies = {0};
  drain_Queue_new(queue);

  // A write with tag 7 arrives, for 8 blocks from block 100.
  drain_U64OrRefusal write = drain_Queue_submit_write(queue, 7, 100, 8, no_dependencies);
  if (write.kind != drain_U64OrRefusal_ok) return 1;

  // Step 1.
  if (update.layout_number != drain_layout_number) return 1;

  // Step 2, with a deadline of 500. A read with tag 8 arrives meanwhile, and is parked.
  drain_Queue_freeze(queue, 500);
  drain_U64OrRefusal read = drain_Queue_submit_read(queue, 8, 0, 1, no_dependencies);
  if (read.kind != drain_U64OrRefusal_ok) return 1;
  run_device(queue);
  if (drain_Queue_status(queue, 20) != drain_Status_drained) return 1;

  // Step 3.
  size_t carried_size = sizeof *queue;
  puts("the image is swapped");

  // Steps 4 to 6.
  if (!may_take_over(carried_size)) return 1;
  drain_Queue_resume(queue);
  run_device(queue);
}
```
```sh
cc -O2 -iquote dist update.c dist/drain_rt.c dist/libdrain.a -o dist/update
dist/update
```
It prints:
```text
the device runs command 7
the image is swapped
the device runs command 8
```

An update has six steps:
1. **Compare layout numbers.** Each build has a constant, `drain_layout_number`, which fits in 32 bits and is never 0. Builds with the same number can take over each other's tables. It changes with the number of slots, and with the table's bytes or their meaning, and with nothing else. The running image turns the update down if the number in the update's header differs from its own.
2. **Freeze and drain.** Call `freeze`, and go on running commands until `status` says `drained`. Never swap before that. If it says `stalled`, the deadline has passed, and `next_stuck` names the commands. You can then fail or cancel them, or abort the update with `resume`.
3. **Carry the table across the swap.** The new image needs all `sizeof(drain_Queue)` bytes, as the old image counts them, along with their address and that size. Keep them in memory that its startup code doesn't clear or load over. The table may be moved with memcpy, to any address that suits a `drain_Queue`.
4. **Test the size in the new image.** If it's larger than the memory that's set aside for the table, count that as a no, and skip step 5. **That step crashes on a size of 2^48 or more,** such as an erased word.
5. **Ask `drain_can_take_over` before any other call,** even `new`, with that size and an address that can be read. It says whether a build with the same layout number set up a table there, and changes nothing. It says no if the address is 1 to 63 bytes off, or the size is less than a whole table. A larger size is fine.
6. **Resume.** After a yes, the new image calls `resume`. After a no, it leaves the memory alone, and the firmware goes back to the old image, which calls `resume` and not `new`.

Setting up a table overwrites the number of any earlier one at that address, and a table from before there were layout numbers gets a no. There are two limits:
- **Nothing converts a table** from one layout to another. To change the layout, stop the hosts, let every command finish, and have the new image start with `new`.
- **The check isn't a checksum.** It only reads the first 72 bytes, so it may say yes to an old copy of a table, or to one that's damaged or partly copied but is handed over at its full size.

hosts/c/demo.c builds in the same way, and shows updates that are aborted, turned down, rolled back and rescued.

### The calls
| `drain_Queue_…` | What it does |
|-|-|
| `new` | Sets up the table, at boot. |
| `submit_read`, `submit_write`, `submit_flush` | Accepts a command and returns its ticket, or refuses it, as when the table is full. Its `after` *names* other commands that it depends on, by their tickets. |
| `issue_next` | Issues the next command that may start, if there is one. |
| `complete` | Reports that the device has carried out a ticket, and returns its command. |
| `fail` | Reports that a ticket on the device has failed. It's refused just as `complete` is. |
| `cancel` | Takes back a waiting or parked ticket. It's refused as `on_device` if the device has it, and as `not_waiting` for any other. |
| `hurry` | Makes a waiting or parked ticket *urgent*. It's refused just as `cancel` is. |
| `collect` | Returns the earliest accepted command that has ended, with its ticket, end and cause, and frees its slot. |
| `freeze` | Parks new commands from now on, and sets the drain's deadline. |
| `status` | Says `running`, `draining`, `stalled` or `drained`. |
| `next_stuck` | Lists a stalled drain's commands, oldest first, and says which of them the device has. |
| `resume` | Releases the parked commands. |

`fail`, `cancel`, `hurry` and `collect` all work during a freeze too.

### What the firmware has to do
- **Make one call at a time.** The queue has no lock, so mask interrupts, and take a spinlock if several cores call.
- **Keep the device fed.** After each submit, completion, failure, cancel or resume, call `issue_next` until it returns none or the device is busy. Give the device each command that it returns.
- **Collect what has ended.** After each failure or cancel, call `collect` until it returns none. The new image can do that too, before or after `resume`.
- **Only complete or fail a command that the device has let go of.** Reset the device before failing a hung write, or that could still land after the next write to its blocks.
- **Reset the device before calling `new` again,** which forgets every command and gives out the same tickets again.
- **Put only real tickets in `after`.** Any other number, such as a tag, may pass for a command that has completed. The program stops if `after` points into the table, or has a size of 2^48 or more.
- **Use a clock that doesn't wrap or go back.** Widen a 32-bit counter to 64 bits, or a stall may never be reported.
- **Save vector registers** in a handler that calls the library. It uses them, and on x86-64 that includes AVX2 if the processor has it.
- **Leave enough stack.** `drain_stet_finishes_…` in drain.h gives each call's need, which is at most about 1.2 KB on x86-64 with 256 slots.
- **Use a 64-bit processor,** and provide `memmove`, `memset` and `memcmp`.

### Which command goes next
A command depends on those that it names. A write also depends on every earlier write to any of its blocks, and a flush on every earlier write. A waiting command may start once all of those have completed or ended. Of the commands that may start, the urgent ones are issued first, and each group in order of acceptance.

Nothing undoes a hurry, not even a swap or an aborted update, though the command can still be cancelled. `next_stuck` and `collect` ignore urgency. hosts/c/hurry.c is a short example. The order has these limits:
- **A read isn't ordered with writes** unless one names the other. So a write may pass an earlier read, and a read may pass an earlier write to its blocks and see the old data. Hurrying the read makes that likely.
- **An urgent command still waits for all that it depends on,** and those don't become urgent. To bring it forward, hurry those too.
- **A steady stream of urgent commands may keep the others waiting** for as long as it lasts. It can't hold up a drain, since a freeze parks new commands, urgent or not.

### When a command fails or is cancelled
That call also drops every command that can no longer go ahead, parked or not, through a chain of any length. The *cause* of each is the ticket that was passed. A command is dropped in just two cases:
- It named one that has ended.
- It's a flush, and a write that it was waiting for has failed or been dropped.

Any other command just stops waiting for the one that ended. hosts/c/rescue.c fails a hung write to rescue a stalled update.

A command that has ended keeps its slot until it's collected, and until then a new command that names it is refused as `failed_dependency`. There are two limits:
- **The queue forgets a command once it's collected.** Naming it then counts as naming a completed command, so it's for the firmware to turn away a host that still does.
- **A flush says nothing of a write that ended before the flush arrived,** even one that hasn't been collected yet. So it can succeed after that write was lost.

### Size and speed
To change the number of slots, set `capacity` in slots.stet to another multiple of 64, and build again. Run test/hosts.sh after changing that or the compiler, which may pad the table differently. From about 2,048 slots the tests run out of time, so the release needs `--no-tests`.

The table grows with the square of `capacity`, and so do the library's own code and constants.

| Slots | The table | Code and constants |
|-:|-:|-:|
| 256 | 30 KB | 30 KB |
| 1,024 | 315 KB | 283 KB |

At worst, the time of `new`, `complete`, `fail` and `cancel` also grows with the square of `capacity`. `hurry` takes constant time, and the other calls are at most linear in `capacity` and the length of `after`. hosts/c/bench.c gave about these times on one x86-64 machine, with 256 slots unless a row says otherwise.

| Work | Time |
|-|-:|
| Submitting, issuing and completing a read | 30 ns |
| The same, with a full table of urgent reads | 500 ns |
| Submitting, issuing and completing a write, with 32 on the device | 70 to 100 ns |
| The same, with a full table of writes to the same blocks | 1.3 µs |
| The same, with a full table of 1,024 | 10 to 20 µs |
| A failure that drops a full table of flushes | 5 µs |
| Collecting each of those | 200 ns |
| A failure that drops a full table of writes to the same blocks, each naming the one before | 75 µs |
| The same, with a full table of 1,024 | 1.3 ms |

## What's proved
The proofs are about one build of the library, and a table that `new` set up and that only the library's calls have changed. They cover freezing and resuming, but not the swap. drain.h lists the exact claims, many of them in terms of a history that only proofs see (history.stet).

These hold after any sequence of calls:
- No command is lost. Each one that's accepted stays in the table, unchanged, until it completes or is collected, and none comes back twice.
- No command is issued twice, and each is issued just as it was accepted. None completes without being issued.
- No command is issued before all that it depends on have completed or ended.
- The writes to a block that are issued go in the order they arrived, and one at a time.
- No command is accepted that names a ticket newer than the last one given out, or a command that's waiting to be collected.
- A command is dropped in just the two cases above, and a cancelled or dropped one is never issued. So **apart from the two limits given there,** none is issued if one that it named has ended, and no flush if an earlier write has failed or been dropped.
- A freeze lasts until `resume`, and a command that arrives during it isn't issued before then.
- A command is urgent exactly when its own ticket has been hurried.
- The table has its own build's *stamp*, which is the layout number and a fixed mark, eight times over. Slot 0's ticket is a multiple of `capacity`.

These are proved of each call:
- A command with a good range, and only real tickets in `after`, none of them waiting to be collected, is accepted whenever there's a free slot. That lasts until the tickets run out, after about 2^64 / `capacity` commands.
- `issue_next` and `collect` go in the orders given above, and return none only if there's nothing to return.
- `complete` and `fail` are accepted exactly when the device has the command, and `cancel` and `hurry` exactly when it's waiting or parked.
- `fail` and `cancel` end that command and those that it drops, and no other. `collect` reports each with its true end and cause.
- `hurry` changes nothing but that command's urgency, and a second hurry changes nothing at all.
- A refusal gives a true reason, and changes nothing. A command that names one that's waiting to be collected is never refused as `full`.
- The queue says `drained` exactly when it's frozen and nothing is in flight, and it then stays drained until `resume`.
- There's no deadlock: after `issue_next`, if anything is in flight then the device has a command to finish.
- Past the deadline, `next_stuck` names every command in flight and no others.
- `can_take_over` says yes exactly when the size is at least `table_size` (layout.stet), and the memory begins with this build's stamp and then a multiple of `capacity`. So it says no to cleared or erased memory, to another layout number, and to every address that's 1 to 63 bytes before or after such a beginning.
- The formula for layout numbers never gives 0, or the same number for two capacities or layout versions.
- No call panics or loops forever, if the sizes that it's given are true. The compiler also checks that none allocates or frees.

No rule is left to a check at run time, but the proofs stop at three places:
- **They're about the Stet source.** The compiler and the generated C are trusted.
- **They trust the firmware** to do its part, which the library can't check.
- **A call that's added to the library could use the others without telling the firmware.** The first list binds new code too, but wouldn't notice it replacing the whole queue, or calling `resume`, `issue_next`, `complete`, `fail`, `cancel` or `collect`. So each new call that edits a queue has to claim that it does none of those, which test/header.sh checks. Nothing stops one from submitting or hurrying a command, or from freezing the queue.

## What's only tested
`stet test --scripts` runs these tests. They've only been run on x86-64, and **the library has never been run on an arm64 processor.** A call's time is measured, but no test or proof limits it.
- **The C interface works.** hosts/c/stress.c runs 200,000 commands from several threads, and checks the rules against its own records. hosts/c/edges.c tries the widest values, long lists of dependencies and the refusals.
- **A new image carries on as the old one would have,** even if the table is moved. test/swap.sh hands tables between separately built images, with parked, urgent and uncollected commands.
- **The compiler lays the table out as `can_take_over` expects.** hosts/c/take_over.c tests that the stamp and slot 0's ticket come first, and that `table_size`, which is added up by hand, is `sizeof(drain_Queue)`.
- **Steps 4 and 5 never crash,** whatever the memory or the carried size holds. hosts/c/carried_size.c calls the example's code with sizes of every width.
- **The layout number changes when it should,** and is made from the build's own capacity and version. `layout_version` in layout.stet is set by hand, and test/layout.sh fails if the layout has changed without it. That looks at the fields' types and at a fixed series of calls, so it can miss a change of meaning that those calls don't reach.
- **A refusal gives the first of its reasons** in the order `bad_range`, `unknown_dependency`, `failed_dependency` and `full`, if several are true.
- **No call needs more than 2 KB of stack** with 256 slots, by the compiler's count.
- **Other table sizes build.** A release proves the claims for its own size. test/capacity.sh tries 192, and slow/capacities.sh, which is run by hand, tries every size up to 1,024.
