# drain
A storage controller's command queue, for C firmware that has to swap in a new image while hosts keep sending commands. The firmware freezes the queue, lets the commands in flight drain, swaps, and resumes the commands that were parked meanwhile. A command can also fail or be cancelled, which drops those that needed it, or be hurried ahead of the rest. The queue is one 30 KB struct with room for 256 commands, and needs no heap or C library.

## Build and run
```sh
stet release --lib c --freestanding drain.stet -o dist
cc -O2 -iquote dist hosts/c/demo.c dist/drain_rt.c dist/libdrain.a -o dist/demo
dist/demo
```
The demo runs six updates: one drains, one stalls and is aborted, one is turned down, two are rolled back, and one stalls and is rescued. The scripts in test/ build and run all the C callers in hosts/c/. To change the table's size, set `capacity` in slots.stet to another multiple of 64, and build again. Its memory grows with the square of that: 1,024 slots take 315 KB. From about 2,048 the tests run out of time, so the release needs `--no-tests`.

## Use
```c
#include <assert.h>
#include "drain.h"

// The memory that's set aside for the table, which lasts across a swap.
static union { drain_Queue queue; uint8_t bytes[32768]; } kept;

// Each image's header has its own build's number. This stands for the update's header.
static const struct { uint32_t layout_number; } update = {drain_layout_number};

// After the swap, the new image asks this first. On a no, it goes back to the old image.
static bool may_take_over(size_t carried_size) {
  if (carried_size > sizeof kept) return false;  // It's been erased, and could crash the check.
  return drain_can_take_over((drain_Bytes){kept.bytes, carried_size});
}

int main(void) {
  drain_Queue *queue = &kept.queue;
  drain_U64Slice no_dependencies = {0};
  drain_Queue_new(queue);

  // A host's command 7 writes 8 blocks, from block 100.
  drain_U64OrRefusal write = drain_Queue_submit_write(queue, 7, 100, 8, no_dependencies);
  if (write.kind != drain_U64OrRefusal_ok) return 1;

  // The running image turns the update down, before it freezes, unless the numbers are equal.
  if (update.layout_number != drain_layout_number) return 1;

  drain_Queue_freeze(queue, 500);  // The deadline is on the firmware's own clock.
  drain_U64OrRefusal parked = drain_Queue_submit_read(queue, 8, 0, 1, no_dependencies);
  if (parked.kind != drain_U64OrRefusal_ok) return 1;

  drain_JobOrNone job = drain_Queue_issue_next(queue);  // This is the write, for the device.
  drain_Queue_complete(queue, job.value.ticket);        // The device has finished it.
  assert(drain_Queue_status(queue, 20) == drain_Status_drained);

  // The old image leaves the table's size for the new one, and the swap happens here.
  size_t carried_size = sizeof *queue;
  if (!may_take_over(carried_size)) return 1;

  drain_Queue_resume(queue);
  job = drain_Queue_issue_next(queue);
  assert(job.is_some && job.value.command.tag == 8);
}
```

| `drain_Queue_…` | What it does |
|-|-|
| `new` | Sets up the table, at boot. |
| `submit_read`, `submit_write`, `submit_flush` | Accepts a command and returns its ticket, or refuses it, as when the table is full. `after` lists the tickets of any commands that it depends on. |
| `issue_next` | Returns the oldest urgent command that may start, or else the oldest of any that may. After each submit, completion, failure, cancel or resume, call it until it returns none or the device is busy. |
| `complete` | Reports that the device has carried out a ticket, and returns its command. |
| `fail` | Reports that a ticket on the device has failed. It's refused just as `complete` is. |
| `cancel` | Takes back a waiting or parked ticket. It's refused as `on_device` if the device has it, and as `not_waiting` for any other. |
| `hurry` | Makes a waiting or parked ticket urgent. It's refused just as `cancel` is. |
| `collect` | Returns the earliest accepted command that has failed, been cancelled or been dropped, and frees its slot. After each failure or cancel, call it until it returns none. |
| `freeze` | Parks new commands from now on, and sets the drain's deadline. |
| `status` | Says `running`, `draining`, `stalled` or `drained`. Only swap on `drained`. |
| `next_stuck` | Lists a stalled drain's commands, oldest first, and says which of them the device has. |
| `resume` | Releases the parked commands, after the swap or to abort the update. |

Besides those in its `after`, a write depends on every earlier write to any of its blocks, and a flush on every earlier write. **A read isn't ordered with writes** unless one names the other. A command is *in flight* from when it's accepted, or released from parking, until it completes or ends, as below.

The firmware has to:
- **Make one call at a time.** The queue has no lock, so mask interrupts, and take a spinlock if several cores call.
- **Save vector registers** in a handler that calls the library. It uses them, and on x86-64 that includes AVX2 if the processor has it.
- **Leave enough stack.** `drain_stet_finishes_…` in drain.h gives each call's need, which is at most about 1.2 KB on x86-64 with 256 slots.
- **Use a clock that doesn't wrap or go back.** Widen a 32-bit counter to 64 bits, or a stall may never be reported.
- **Put only real tickets in `after`.** Any other number, such as a tag, may pass for a command that has completed.
- **Only fail a command that the device has let go of.** Reset the device before failing a hung write, or that could still land after the next write to its blocks.
- **Keep the table across the swap.** See Swapping images, below.
- **Provide** `memmove`, `memset` and `memcmp`, on a 64-bit processor.

At worst, the time that `new`, `complete`, `fail` and `cancel` take grows with the square of `capacity`. Other calls are at most linear in `capacity` and the length of `after`. On one x86-64 machine, submitting, issuing and completing a command took about 30 ns for a read, 70 to 100 ns for a write with 32 on the device, and 1.3 µs with a full table of writes to the same blocks (hosts/c/bench.c). With 1,024 slots, that last case took 10 to 20 µs. A failure that dropped a full table of flushes took about 5 µs, and collecting each took 200 ns. One that dropped a full table of writes to the same blocks, each naming the one before, took 75 µs, or 1.3 ms with 1,024 slots. `hurry` takes constant time, and a read took about 500 ns with a full table of urgent ones.

## When a command fails or is cancelled
A command that doesn't complete *ends*, as `failed`, `cancelled` or `dropped`. The call that fails or cancels one also drops every command that can no longer go ahead, parked or not, through a chain of any length. A command is dropped if:
- it named, in `after`, one that has ended; or
- it's a flush, and a write that it was waiting for has failed or been dropped.

Nothing else is dropped. A flush doesn't mind a cancelled write, and a write doesn't mind how an earlier write to its blocks ended. Unless they named it, they just stop waiting for it.

A command that has ended keeps its slot until `collect` returns its ticket, command, end and cause. The cause is the ticket that was passed to `fail` or `cancel`. Until then, a new command that names it is refused as `failed_dependency`. **The queue forgets a command once it's collected.** From then on, naming it counts as naming a completed command, so it's for the firmware to turn away a host that still does. A new flush or write that doesn't name it is unaffected, collected or not.

All three calls work while the queue is frozen. A command that has ended isn't in flight, so it doesn't hold up a drain, and the new image can collect it, before or after `resume`. Here a stalled update is rescued by failing its hung write:
```c
#include <assert.h>
#include "drain.h"

static drain_Queue queue;

int main(void) {
  drain_U64Slice no_dependencies = {0};
  drain_Queue_new(&queue);
  drain_Queue_submit_write(&queue, 1, 0, 8, no_dependencies);
  drain_Queue_submit_flush(&queue, 2, no_dependencies);
  drain_Queue_issue_next(&queue);  // The device gets the write, and hangs.

  drain_Queue_freeze(&queue, 500);
  assert(drain_Queue_status(&queue, 501) == drain_Status_stalled);
  drain_Stuck hung = drain_Queue_next_stuck(&queue, 501, 0).value;
  assert(hung.is_issued);

  // The firmware resets the device, and then fails the write. That drops the flush.
  drain_Queue_fail(&queue, hung.job.ticket);
  assert(drain_Queue_status(&queue, 502) == drain_Status_drained);

  // Either image can collect the two, and tell their hosts.
  drain_Ended write = drain_Queue_collect(&queue).value;
  drain_Ended flush = drain_Queue_collect(&queue).value;
  assert(write.job.command.tag == 1 && write.end == drain_End_failed);
  assert(flush.end == drain_End_dropped && flush.cause == hung.job.ticket);
  assert(!drain_Queue_collect(&queue).is_some);
}
```

## Hurrying a command
`hurry` makes a waiting or parked command *urgent*, whether or not the queue is frozen. Of the commands that may start, the urgent ones are issued first, in the order that they were accepted, and then the others, oldest first. A second hurry changes nothing, and nothing undoes one, though the command can still be cancelled. The stuck list and `collect` ignore urgency. Here a read goes ahead of a write that was parked before it:
```c
#include <assert.h>
#include "drain.h"

static drain_Queue queue;

int main(void) {
  drain_U64Slice no_dependencies = {0};
  drain_Queue_new(&queue);
  drain_Queue_freeze(&queue, 500);
  drain_Queue_submit_write(&queue, 1, 0, 8, no_dependencies);
  drain_U64OrRefusal read = drain_Queue_submit_read(&queue, 2, 1000, 1, no_dependencies);
  if (read.kind != drain_U64OrRefusal_ok) return 1;

  drain_Queue_hurry(&queue, read.ok);
  assert(!drain_Queue_issue_next(&queue).is_some);  // It's urgent, but still parked.

  drain_Queue_resume(&queue);  // Either image can do this.
  assert(drain_Queue_issue_next(&queue).value.command.tag == 2);
  assert(drain_Queue_issue_next(&queue).value.command.tag == 1);
}
```

It has these limits:
- **A steady stream of urgent commands may keep the others waiting for as long as it lasts.** It can't hold up a drain that way, since a freeze parks new commands, urgent or not.
- **An urgent command still waits for all that it depends on,** and those don't become urgent. So a hurried flush waits for every earlier write, and a hurried write for earlier ones to its blocks. To bring it forward, hurry those too.
- **A hurried read may pass an earlier write to its blocks,** and see the old data. Any read may, but hurrying makes it likely, so name the write in `after` if that matters.

## Swapping images
The new image may have another build of this library. Each build has a layout number, the constant `drain_layout_number`, which fits in 32 bits and is never 0. Builds with the same number can take over each other's tables. It changes with `capacity`, and with the table's bytes or their meaning, but not with an ordinary update.

1. **Before it freezes,** the running image compares the number in the update's header with its own, and turns the update down if they differ.
2. **Carry the table across the swap:** all `sizeof(drain_Queue)` bytes of it, as the old image counts them, along with their address and that size. The number is in the table, so nothing else has to travel. Keep it in memory that the new image's startup code doesn't clear or load over. It may be moved with memcpy, to any address that suits a `drain_Queue`.
3. **The new image tests the size itself.** If it's larger than the memory that's set aside for the table, that counts as a no, and it skips the next step. **The check crashes on a size of 2^48 or more,** such as an erased word, and this keeps those from reaching it.
4. **Before any other call,** even `new`, the new image passes that address and size to `drain_can_take_over`. That says whether a build with the same number set the table up, and says no to an address that's 1 to 63 bytes off its start, or a size that's less than a whole table. A larger size is fine, such as that of the memory that's set aside for the table. It changes nothing, and after step 3 it's safe whatever the table's memory or the size holds. The address does have to be one that can be read.
5. **After a yes,** the new image uses the table, and calls `resume`. **After a no,** it leaves the memory alone, and the firmware goes back to the old image. That finds its table as it left it, and calls `resume`, and not `new`.

Setting up a table overwrites the number of any earlier one at that address. A table from before there were layout numbers gets a no. There are two limits:
- **Nothing converts a table** from one layout to another. To change the layout, stop the hosts, let every command finish, and have the new image start with `new`.
- **The check isn't a checksum.** It only reads the first 72 bytes, so it may say yes to an old copy of a table, or to one that's damaged or partly copied but is handed over at its full size.

## What's proved
The proofs are about one build of the library, and a table that `new` set up and that only the library's calls have changed. They cover freezing and resuming. **Carrying the table to another image is only tested.**

These hold after any sequence of calls:
- No command is lost. Each one that's accepted stays in the table, unchanged, until it completes or is collected. None comes back twice, or in both ways.
- No command is issued twice, and each is issued just as it was accepted. None completes twice, or without being issued.
- No command is issued before all that it depends on have completed or ended. None is accepted that names a ticket newer than the last one given out, or a command that's waiting to be collected.
- A cancelled or dropped command is never issued.
- A command is only dropped if one that it named ends, or if it's a flush and a write that it's waiting for fails or is dropped.
- A command is never issued if one that it named has ended, **unless that one was collected before this one arrived.**
- A flush is only issued once each earlier write has completed or been cancelled, **apart from writes that failed or were dropped before the flush arrived.**
- The writes to a block that are issued go in the order they arrived, and one at a time, whatever freezes and resumes come between.
- A freeze lasts until `resume`, and a command that arrives during it isn't issued before then.
- A command is urgent exactly when its own ticket has been hurried, so urgency never passes to a later command in the same slot. The rules above hold for urgent commands too.

These are proved of each call:
- A command with a good range, and only real tickets in `after`, none of them waiting to be collected, is accepted whenever there's a free slot, until the tickets run out after about 2^64 / `capacity` commands.
- `issue_next` returns the oldest urgent command that may start, or else the oldest of any that may, and none only if no command may. A command may start if it isn't parked or already issued, and has nothing left to wait for.
- A completion or a failure is accepted exactly when it names a command that's issued and hasn't completed or ended. A cancel or a hurry is accepted exactly when it names one that's waiting or parked.
- `hurry` makes that command urgent, and changes nothing else. If it's urgent already, nothing changes at all.
- `fail` and `cancel` end that command, drop all that can no longer go ahead, and end no other. The cause of each is the ticket that was passed.
- `collect` returns the earliest accepted command that has ended and hasn't been collected, with its end and cause, and frees its slot. It returns none only if there's no such command.
- A refusal gives a true reason, and changes nothing. A command that names one that's waiting to be collected is never refused as `full`.
- The queue says `drained` exactly when it's frozen and nothing is in flight, and it then stays drained until `resume`.
- There's no deadlock: after `issue_next`, if anything is in flight then the device has a command to finish.
- Past the deadline, `next_stuck` names every command in flight and no others.
- `can_take_over` says yes exactly when the size is at least `table_size` (layout.stet), and the memory begins with this build's *stamp*, which is its layout number and a fixed mark, eight times over, and then with a word that could be slot 0's ticket. So it says no to cleared or erased memory, and to another number. A yes says nothing about the rest of the table.
- It says no to every address that's 1 to 63 bytes before or after such a beginning, whatever else the memory holds.
- No call panics or loops forever, if the sizes that it's given are true. The compiler also checks that none allocates or frees.

It's also proved that a table always has its own build's stamp and such a ticket, and that the formula for layout numbers never gives 0, or the same number for two capacities or layout versions. That a build puts its own capacity and version into the formula is only tested.

drain.h lists the claims above each type and function, and test/header.sh fails if it lists any as not proved. Many of them speak of a history of all that has happened since `new` (history.stet), which isn't in the built library.

## Where the proofs stop
- **They're about the Stet source.** The compiler and the generated C are trusted.
- **The firmware has to do its part,** as listed under Use. The library can't tell whether it gives the device each command that `issue_next` returns, or only completes or fails what the device has really let go of, or ever collects. Calling `new` again forgets every command and gives out the same tickets again, so reset the device first.
- **A call that's added to the library could use the others without telling the firmware.** The first list above binds new code too, but wouldn't notice it replacing the whole queue, or calling `resume`, `issue_next`, `complete`, `fail`, `cancel` or `collect`. So each new call that edits a queue has to claim that it does none of those, and test/header.sh checks that it has those claims. Nothing stops one from submitting or hurrying a command, or from freezing the queue.

## What's only tested
- The C interface. hosts/c/stress.c runs 200,000 commands from several threads through hurries, failures, cancels, swaps and aborts, and checks the rules against its own records. hosts/c/edges.c tries the widest values, long lists of dependencies and the refusals.
- That the table can be moved with memcpy.
- That the compiler puts the stamp and slot 0's ticket at the start of the table, so that a table gets a yes from its own build, and an address near it gets a no (hosts/c/take_over.c).
- That `table_size` is `sizeof(drain_Queue)`, so that a size gets a no just when it's less than a whole table. Stet can't ask for a type's size, so it's added up by hand, and hosts/c/take_over.c tries every size up to past a whole table. Run test/hosts.sh after changing `capacity` or the compiler, which may pad the table differently.
- That the steps under Swapping images never crash, whatever size was carried. hosts/c/carried_size.c calls the first example's code with sizes of every width.
- That a new image carries on as the old one would have. test/swap.sh hands tables between separately built images, with parked, urgent and uncollected commands.
- That the layout number changes when it should. `layout_version` in layout.stet is set by hand, and test/layout.sh fails if the layout has changed without it. That looks at the fields' types, and at the table's bytes and the answers over a fixed series of calls, so it can miss a change of meaning that those calls don't reach.
- Which reason a refusal gives when several are true, apart from the rule for `full` above.
- That no call needs more than 2 KB of stack with 256 slots, by the compiler's count.
- That other table sizes build. A release proves the claims for its own size. test/capacity.sh tries 192, and slow/capacities.sh every size up to 1,024.

A call's time is measured, but no test or proof limits it. No rule is left to a check at run time. The generated code does stop the program if `after` points into the queue itself, or if the size of `after` or of the memory that's given to `can_take_over` is 2^48 or more.
