# Reviews

## 2027-01-07, at 4efc52f
**No bug found.**

### What I tried
All of it was from C, against release builds on x86-64. No other processor was tried.
- **A model of my own,** written from the spec and the tickets, and compared with every answer: 24 million random calls each at 64, 192 and 256 slots, and shorter runs at 1,024, 2,048 and 4,096. They had full tables, chains of drops, hurries, wrong and stale tickets, up to 600 dependencies, ranges that cross 2^32 and 2^63 or end at the last block, and times at the deadline. The table began in dirty memory, was moved between calls, and switched between the AVX2 code and the older code. Short runs under valgrind and the sanitizers were clean.
- **Limits.** The last 256 tickets go in order, up to 2^64 - 1, and the next command gets `out_of_tickets` (I set the counter by hand). Time is linear in `after`, up to a million entries. Dropping a full chain in falling slot order took 33 µs.
- **Interrupts.** The deepest stack that I measured was 400 bytes. Overwriting the 128 bytes below the stack pointer after every instruction changed no answer.
- **`can_take_over`** with 0 to 19 bytes, in read-only memory that ends at an unmapped page. And 2,000 tables with a good stamp and random contents, on which no call crashed or hung.

### For the owner to decide
README.md or NOTES.md names each of these gaps, so none counts as a bug. I saw each happen, and each could hurt a user. The worst come first.

1. **`can_take_over` says yes to a table that's cut short, or to an old copy.** Freeze, park three writes, and carry only the first 16,384 of the table's 29,504 bytes into cleared memory. It says yes, though it's given that short size. The queue then says `running`, refuses `resume`, and never issues the writes. An old copy gets a yes too, and issues its writes a second time, over newer data. Should a size that's too small get a no?
2. **A flush can succeed after an earlier write was lost.** Write 1 is issued and fails. Flush 2 arrives before 1 is collected, so before its host can have been told, and is issued. Had it come just before the failure, it would have been dropped. The ticket asked for this.
3. **A command that names a failed one runs, once that's been collected.** Write 1 fails and is collected. Write 3, which names it, is accepted and issued. So a commit record can land without its data, if the host sent it before hearing of the failure. The ticket asked for this too.
4. **A read can return old data.** Freeze, park a write to blocks 0 to 7 and then a read of them, hurry the read, and resume. The read is issued first. Without a hurry, a read still passes a write that's waiting for another.
5. **An urgent command can go last, or starve.** Submit 254 reads, write 255, and write 256 to the same blocks, and hurry 256. It's issued last, though it only needs 255. And with write 1 and a hurried flush 2, a million later urgent reads were all issued ahead of both, until a freeze let them through. The ticket's own example, a write to the update log, meets this whenever an earlier write to those blocks is waiting. This is the open question in NOTES.md.
6. **Three slips by the firmware go unnoticed.**
   - A tag in `after`: after ten commands, naming a write by its tag, 512, was accepted, and the new command was issued while that write was still on the device.
   - A second `new` with a write still on the device: its late completion was taken for a new write's, which let an overlapping write start early.
   - A 32-bit clock that wraps, with a deadline past 2^32: a hung drain says `draining`, and never `stalled`.

### Also seen
With 2,048 slots, README.md's release command stopped twice out of two, because the test at tests/model.tests:272 ran out of time. README.md only warned of that at 4,096. It passes at 1,536, and at 2,048 with `--no-tests`.

## 2027-01-07, at 8e9e1c1
**No bug found.** The code is the same as in the review above, so I looked at other builds and at the handover.

### What I tried
- **arm64.** There's no such processor or emulator here, so I translated the release's machine code to C, an instruction at a time. The demo, edges.c, take_over.c and stress.c pass on that, and trace.c gives the same answers and table bytes as on x86-64. Parked, urgent and uncollected commands cross between the two in both directions. That doesn't show alignment faults or timing on real hardware.
- **Real earlier builds,** from git: layouts 1 and 2, and the last from before there were numbers. With each of those or today's setting up its table over each other's, only the build that set it up last says yes. Their stress and edge tests pass against today's library, and the two that have a trace get the same answers from it. On bench.c, a command takes about as long as in layout 2. Since layout 1, a read has gone from 21 to 27 ns, and writes by under 10%.
- **Other ways to build.** `--min`, `--thorough`, `--dev`, a plain build and a hosted one all give the same trace, as do 11 sets of gcc flags, and a table at each multiple of 8 bytes in a cache line. README.md's examples run as C++. The library runs with no C library or constructors. The demo is right with 1,024, 8,192 and 16,384 slots.
- **`after`** unaligned, or just before or after the table. One that's inside the table stops the program, as README.md says.
- **test/layout.sh** caught all 22 exchanges of two fields that hold sets of slots. As README.md warns, it can miss a change of meaning: it passed an edit that made a deadline of 0 mean never. That one couldn't hurt a drained table.

### For the owner to decide
Each needs the firmware to pass something that isn't true, so neither counts as a bug. But each happens in the call that's meant to catch a bad handover, and README.md warns of neither.

1. **`can_take_over` says yes to an address that's 8, 16 and so on up to 56 bytes into a table.** The old image freezes and parks three writes. The new image has one more `uint64_t` ahead of the queue in the memory that's kept, and passes its own `&queue`, as README.md's first example does, and not the old image's address. It gets a yes. The queue then says `running`, refuses `resume` and never issues the writes, and `collect` returns three failed commands that nobody submitted, each with ticket 2 and tag 0. An address that's 8 bytes early or 64 late gets a no, as the demo's wrong address does. Should these too?
2. **`can_take_over` traps if the size is 2^48 or more.** README.md has the firmware carry the size across the swap, and calls the check safe whatever the memory holds. If the word for the size is erased or was never written, as after a cold boot, the call can crash though the address is good. With memory that's all 0xFF, sizes of 2^48, 0xdeadbeefdeadbeef and 2^64 - 1 each ended in an illegal instruction, and 2^48 - 1 got a no. drain.h does ask for true sizes. Should it get a no, or should README.md tell the firmware to check the size first?

### Also seen
The library's own code and constants also grow with the square of `capacity`, which README.md only says of the table. They add 30 KB to each image with 256 slots, 283 KB with 1,024 and 4.2 MB with 4,096.
