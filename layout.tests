expect number_for(1, 192) == 1_000_192
expect number_for(1, 256) == 1_000_256
expect number_for(1, 320) == 1_000_320
expect number_for(2, 256) == 2_000_256
expect layout_number % version_step == capacity

const stamp_bytes = stamp_word.le_bytes()

test "only the stamp at the start counts" (rest: List<u8>) {
  expect can_take_over(concat([stamp_bytes, rest]))
  expect not can_take_over(concat([[u8(0); 8], stamp_bytes, rest]))
}

test "a stamp that's cut short, or wrong in any bit, gets a no" {
  expect not can_take_over(stamp_bytes[..each(0..8)])
  expect not can_take_over((stamp_word ^ (u64(1) << each(0..64))).le_bytes())
}

test "a table from before commands could end, or be hurried, gets a no" {
  old_word = u64(number_for(each(1, 2), capacity)) * 0x1_0000_0000 + 0xd7a1_5eb3
  expect not can_take_over(old_word.le_bytes())
}
