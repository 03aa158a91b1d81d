# Reviews

## 2027-01-07, at 4efc52f
**No bug found.**

### What I tried
All of it was from C, against release builds on x86-64. No other processor was tried.
- **A model of my own,** written from the spec and the tickets, and compared with every answer: 24 million random calls each at 64, 192 and 256 slots, and shorter runs at 1,024, 2,048 and 4,096. They had full tables, chains of drops, hurries, wrong and stale tickets, up to 600 dependencies, ranges that cross 2^32 and 2^63 or end at the last block, and times at the deadline. The table began in dirty memory, was moved between calls, and switched between the AVX2 code and the older code. Short runs under valgrind and the sanitizers were clean.
- **Limits.** The last 256 tickets go in order, up to 2^64 - 1, and the next command gets `out_of_tickets` (I set the counter by hand). Time is linear in `after`, up to a million entries. Dropping a full chain in falling slot order took 33 µs.
- **Interrupts.** The deepest stack that I measured was 400 bytes. Overwriting the 128 bytes below the stack pointer after every instruction changed no answer.
- **`can_take_over`** with 0 to 19 bytes, in read-only memory that ends at an unmapped page. And 2,000 tables with a good stamp and random contents, on which no call crashed or hung.

### For the owner to decide
README.md or NOTES.md names each of these gaps, so none counts as a bug. I saw each happen, and each could hurt a user. The worst come first.

1. **`can_take_over` says yes to a table that's cut short, or to an old copy.** Freeze, park three writes, and carry only the first 16,384 of the table's 29,504 bytes into cleared memory. It says yes, though it's given that short size. The queue then says `running`, refuses `resume`, and never issues the writes. An old copy gets a yes too, and issues its writes a second time, over newer data. Should a size that's too small get a no?
2. **A flush can succeed after an earlier write was lost.** Write 1 is issued and fails. Flush 2 arrives before 1 is collected, so before its host can have been told, and is issued. Had it come just before the failure, it would have been dropped. The ticket asked for this.
3. **A command that names a failed one runs, once that's been collected.** Write 1 fails and is collected. Write 3, which names it, is accepted and issued. So a commit record can land without its data, if the host sent it before hearing of the failure. The ticket asked for this too.
4. **A read can return old data.** Freeze, park a write to blocks 0 to 7 and then a read of them, hurry the read, and resume. The read is issued first. Without a hurry, a read still passes a write that's waiting for another.
5. **An urgent command can go last, or starve.** Submit 254 reads, write 255, and write 256 to the same blocks, and hurry 256. It's issued last, though it only needs 255. And with write 1 and a hurried flush 2, a million later urgent reads were all issued ahead of both, until a freeze let them through. The ticket's own example, a write to the update log, meets this whenever an earlier write to those blocks is waiting. This is the open question in NOTES.md.
6. **Three slips by the firmware go unnoticed.**
   - A tag in `after`: after ten commands, naming a write by its tag, 512, was accepted, and the new command was issued while that write was still on the device.
   - A second `new` with a write still on the device: its late completion was taken for a new write's, which let an overlapping write start early.
   - A 32-bit clock that wraps, with a deadline past 2^32: a hung drain says `draining`, and never `stalled`.

### Also seen
With 2,048 slots, README.md's release command stopped twice out of two, because the test at tests/model.tests:272 ran out of time. README.md only warned of that at 4,096. It passes at 1,536, and at 2,048 with `--no-tests`.
