// Tells builds of this library apart by how they lay out the table.

import ./slots { capacity }

// Add 1 to this whenever the table's bytes or their meaning change, and at no other time.
// test/layout.sh fails if it sees such a change and this is still the same.
const layout_version = 3

// Builds with the same number can take over each other's tables. It's never 0. Put it in each
// image's header, so that the running image can turn an update down before it freezes.
export const layout_number = number_for(layout_version, capacity)

// A table's capacity is the number's last six digits. One with a million slots would take 125 GB.
const version_step = 1_000_000

type Version = Int where 1 <= it <= i32.max_value() / version_step - 1
type Capacity = Int where 0 < it < version_step

// The result fits in an int, so C gets an enum constant, which it can use in any initializer.
fn number_for(version: Version, slot_count: Capacity) -> u32 {
  claim 0 < result <= i32.max_value()

  // No two layouts share a number, since both parts can be read back from it.
  claim result / version_step == version and result % version_step == slot_count

  u32(version * version_step + slot_count)
}

// The number with a mark beside it, so that other data is unlikely to pass for it. The mark is odd
// because a table from before there were stamps begins with slot 0's ticket, which is even.
const stamp_word = u64(layout_number) * 0x1_0000_0000 + 0xd7a1_5eb3

// The compiler moves fields whose size is a multiple of 64 bytes ahead of the rest, so a shorter
// stamp wouldn't stay first.
const stamp_word_count = 8

// What a table begins with. It has to be at the very start in every build, so that setting up a
// table always overwrites an earlier image's stamp.
pub type Stamp { words: [u64; stamp_word_count] }
  // No code can give a table another build's stamp, or spoil its own.
  claim every word in @words { word == stamp_word }

pub inline fn Stamp.new() -> Stamp { Stamp { words: [stamp_word; stamp_word_count] } }

// These sizes are in bytes.
const word_size = 8
const stamp_size = stamp_word_count * word_size
const job_size = 5 * word_size  // Its ticket, and a word for each of its command's four fields.
const end_size = 1
const set_size = capacity / 8  // A bit for each slot.
const proof_only_size = 1

// Stet can't ask for a type's size, so this has each of Queue's fields, in the order of queue.stet.
const field_sizes = [
  stamp_size,                  // stamp
  capacity * job_size,         // jobs
  set_size,                    // ended
  capacity * end_size,         // ends
  capacity * word_size,        // causes
  set_size,                    // pending
  set_size,                    // writes
  capacity * set_size,         // blockers
  capacity * set_size,         // named_blockers
  set_size,                    // blocked
  set_size,                    // issued
  set_size,                    // parked
  set_size,                    // urgent
  2 * word_size,               // deadline, and whether there is one
  word_size,                   // accepted_count
  capacity * proof_only_size,  // named
  word_size,                   // history, with its padding
]

// With 512 slots a SlotSet takes exactly 64 bytes, and the compiler then pads the table to a
// multiple of 64. No other capacity is known to get more padding than the list has.
const is_padded = capacity == 512

// This is C's `sizeof(drain_Queue)`, which hosts/c/take_over.c tests.
const table_size = if is_padded { field_sizes.sum().round_up(64) } else { field_sizes.sum() }

// Says whether a table that a build with this one's layout number set up begins here, and fits in
// this size. The new image asks after the swap, before any other call. The memory may hold
// anything, which is why it's passed as bytes. Only the first 72 are read, so this may not notice a
// table that's damaged, partly copied or old.
//
// A size of 2^48 or more stops the program before this runs. So if the size was carried across the
// swap, first count one that's larger than the memory that's set aside for the table as a no.
export fn can_take_over(table: [u8]) -> Bool {
  claim never allocates
  claim never frees

  // A yes needs a whole table's size, so the new image never uses bytes that weren't handed over.
  claim result == (table.size >= table_size and begins_a_table(table))

  // Memory that's been cleared or erased never passes for a table.
  claim if result {
    any byte in table { byte != table[0] }
  }

  // Nor does one that begins with a ticket from slot 0, or with another build's number.
  claim if result {
    table.load_le64(0) % 64 != 0 and table.load_le32(4) == layout_number
  }

  if table.size < table_size { return false }

  // An address inside the stamp finds too few of its words.
  for word in 0..stamp_word_count {
    if table.load_le64(word * word_size) != stamp_word { return false }
  }

  // One in what's left of an earlier table's stamp finds too many, where slot 0's ticket should be.
  table.load_le64(stamp_size) % capacity == 0
}

// Whether this is how a table's bytes begin, in any state: the stamp, and then slot 0's ticket.
// hosts/c/take_over.c tests that the compiler lays them out so.
spec fn begins_a_table(memory: [u8]) -> Bool {
  memory.size >= 72
    and (every word in 0..8 { memory.load_le64(8 * word) == stamp_word })
    and memory.load_le64(64) % capacity == 0
}

// An address that's 1 to 63 bytes off a table's start gets a no, with any size, and whatever the
// rest of the table and the memory around it hold.
pub proof fn near_misses_get_a_no(memory: [u8], start: Int, address: Int, size: Int) {
  require 0 <= start <= memory.size, begins_a_table(memory[start..])
  require 0 <= address, 0 <= size, address + size <= memory.size

  claim if 1 <= (address - start).abs() <= 63 { not can_take_over(memory[address..address + size]) }
}
