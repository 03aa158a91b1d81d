const last_block = u64.max_value()

fn write(first_block: u64, block_count: u32) -> Command {
  Command { kind: :write, tag: 0, first_block, block_count }
}

expect Command { kind: :flush, tag: 0 }.is_valid()
expect not Command { kind: :read, tag: 0 }.is_valid()
expect not write(7, 0).is_valid()
expect write(last_block, 1).is_valid()
expect not write(last_block, 2).is_valid()
expect write(0, u32.max_value()).is_valid()

test "ranges overlap when they share a block, at either end of the device" {
  base = each(u64(0), last_block - 6)
  a = write(base + u64(each(0..4)), u32(each(1..=4)))
  b = write(base + u64(each(0..4)), u32(each(1..=4)))

  blocks_of_a = List.filled_by(Int(a.block_count), i => a.first_block + u64(i))
  blocks_of_b = List.filled_by(Int(b.block_count), i => b.first_block + u64(i))
  expect a.overlaps(b) == blocks_of_a.any(block => blocks_of_b.has(block))
}

test "the last block doesn't wrap around to the first" {
  expect not write(last_block, 1).overlaps(write(0, u32.max_value()))
  expect not write(0, u32.max_value()).overlaps(write(last_block, 1))
}
