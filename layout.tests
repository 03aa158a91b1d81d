expect number_for(1, 192) == 1_000_192
expect number_for(1, 256) == 1_000_256
expect number_for(1, 320) == 1_000_320
expect number_for(2, 256) == 2_000_256
expect layout_number % version_step == capacity

// The bytes of a whole table whose stamp is made of `word`, and whose slot 0 has this ticket.
fn table_with(word: u64 = stamp_word, ticket: u64 = 0) -> List<u8> {
  var table = List<u8>()
  for _ in 0..stamp_word_count { table.put_le64(word) }
  table.put_le64(ticket)
  table.grow_to(table_size, 0)
  table
}

test "only the stamp at the start counts" (count: u32, rest: List<u8>) {
  table = table_with(ticket: u64(count) * capacity)
  expect can_take_over(concat([table, rest]))
  expect not can_take_over(concat([[u8(0); 8], table, rest]))
}

test "a table that's cut short gets a no" {
  table = table_with()
  for size in 0..table_size { expect not can_take_over(table[..size]) }
}

test "a stamp that's wrong in any bit gets a no" {
  var table = table_with()
  table[each(0..stamp_size)] ^= u8(1) << each(0..8)
  expect not can_take_over(table)
}

test "a stamp that goes on too long gets a no" {
  expect not can_take_over(table_with(ticket: stamp_word))
}

test "a table from before commands could end, or be hurried, gets a no" {
  old_word = u64(number_for(each(1, 2), capacity)) * 0x1_0000_0000 + 0xd7a1_5eb3
  expect not can_take_over(table_with(old_word))
}
