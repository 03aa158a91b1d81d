# drain
A storage controller's command queue, for C firmware that has to swap in a new image while hosts keep sending commands. The firmware freezes the queue, lets the commands in flight drain, swaps, and resumes the commands that were parked meanwhile. The queue is one 18 KB struct with room for 256 commands, and needs no heap or C library.

## Build and run
```sh
stet release --lib c --freestanding drain.stet -o dist
cc -O2 -iquote dist hosts/c/demo.c dist/drain_rt.c dist/libdrain.a -o dist/demo
dist/demo
```
The demo runs one update that drains and one that stalls. test/hosts.sh builds and runs all the C callers in hosts/c/. To change the table's size, set `capacity` in slots.stet to another multiple of 64.

## Use
```c
#include <assert.h>
#include "drain.h"

static drain_Queue queue;

int main(void) {
  drain_U64Slice no_dependencies = {0};
  drain_Queue_new(&queue);

  // A host's command 7 writes 8 blocks, from block 100.
  drain_U64OrRefusal write = drain_Queue_submit_write(&queue, 7, 100, 8, no_dependencies);
  if (write.kind != drain_U64OrRefusal_ok) return 1;

  drain_Queue_freeze(&queue, 500);  // The deadline is on the firmware's own clock.
  drain_U64OrRefusal parked = drain_Queue_submit_read(&queue, 8, 0, 1, no_dependencies);
  if (parked.kind != drain_U64OrRefusal_ok) return 1;

  drain_JobOrNone job = drain_Queue_issue_next(&queue);  // This is the write, for the device.
  drain_Queue_complete(&queue, job.value.ticket);        // The device has finished it.
  assert(drain_Queue_status(&queue, 20) == drain_Status_drained);

  drain_Queue_resume(&queue);  // This comes after the swap.
  job = drain_Queue_issue_next(&queue);
  assert(job.is_some && job.value.command.tag == 8);
}
```

| `drain_Queue_…` | What it does |
|-|-|
| `new` | Sets up the table, at boot. |
| `submit_read`, `submit_write`, `submit_flush` | Accepts a command and returns its ticket, or refuses it, as when the table is full. `after` lists the tickets of any commands that it depends on. |
| `issue_next` | Returns the oldest command that may start. After each submit, completion or resume, call it until it returns none or the device is busy. |
| `complete` | Reports that the device has finished a ticket, and returns its command. |
| `freeze` | Parks new commands from now on, and sets the drain's deadline. |
| `status` | Says `running`, `draining`, `stalled` or `drained`. Only swap on `drained`. |
| `next_stuck` | Lists a stalled drain's commands, oldest first, and says which of them the device has. |
| `resume` | Releases the parked commands, after the swap or to abort the update. |

Besides those in its `after`, a write depends on every earlier write to any of its blocks, and a flush on every earlier write. **A read isn't ordered with writes** unless one names the other. A command is *in flight* from when it's accepted, or released from parking, until it completes.

The firmware has to:
- **Make one call at a time.** The queue has no lock, so mask interrupts, and take a spinlock if several cores call.
- **Save vector registers** in a handler that calls the library. It uses them, and on x86-64 that includes AVX2 if the processor has it.
- **Leave enough stack.** `drain_stet_finishes_…` in drain.h gives each call's need, which is at most about 1.2 KB on x86-64.
- **Keep the table across the swap.** It may be moved with memcpy, but nothing checks its bytes, so both images need the same build of this library.
- **Provide** `memmove`, `memset` and `memcmp`, on a 64-bit processor.

A call's time is at most linear in `capacity` and the length of `after`. On one x86-64 machine, submitting, issuing and completing a command took about 30 ns for a read, 70 to 100 ns for a write with 32 on the device, and 1.3 µs with a full table of writes to the same blocks (hosts/c/bench.c).

## What's proved
- No command is issued before all that it depends on have completed, and the one that's issued is the oldest that may be.
- No write is issued while an earlier write to any of its blocks is unfinished, whatever freezes and resumes come between.
- A command that arrives during a freeze is parked, and isn't issued until `resume`.
- The queue says `drained` exactly when it's frozen and nothing is in flight, and it then stays drained until `resume`.
- A valid command is accepted whenever there's a free slot, until the tickets run out after 2^56 commands. It stays in the table unchanged until it completes, and is issued at most once.
- A completion is accepted exactly when it names a command that's issued and unfinished. No refused call changes anything.
- There's no deadlock: after `issue_next`, if anything is in flight then the device has a command to finish.
- Past the deadline, `next_stuck` names every command in flight and no others.
- No call allocates, frees, panics or loops forever.

## What's only tested
- Which reason a refusal gives.
- The C interface. hosts/c/stress.c runs 200,000 commands from several threads through swaps and aborts, and checks the rules against its own records.

The library can't tell whether the firmware does its part, such as only reporting what the device has really finished.
