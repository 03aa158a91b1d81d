// What a host asks of the device, and which requests touch the same blocks.

pub type Kind = read | write | flush

// A flush has no range, so its `first_block` and `block_count` are 0. The tag is the firmware's
// own, such as the host's command ID, and the queue only hands it back.
pub data Command { kind: Kind, tag: u64, first_block: u64 = 0, block_count: u32 = 0 }

// An empty range would overlap nothing, so a count from a protocol where 0 means one block would
// escape all ordering. A range that ran past the last block number could wrap around to block 0.
pub fn Command.is_valid(self) -> Bool {
  claim result == (@kind is :flush or @has_good_range())

  @kind is :flush or (@block_count > 0 and u64(@block_count - 1) <= u64.max_value() - @first_block)
}

// The answer only means something for valid reads and writes.
pub inline fn Command.overlaps(self, other: Command) -> Bool {
  claim if @has_good_range() and other.has_good_range() { result == @shares_a_block_with(other) }

  // One of them starts inside the other. A difference that wraps is larger than any valid count.
  ((other.first_block -% @first_block) < @block_count)
    | ((@first_block -% other.first_block) < other.block_count)
}

// These are for claims, whose sums are exact.

pub spec fn Command.has_good_range(self) -> Bool {
  @block_count > 0 and @first_block + @block_count - 1 <= u64.max_value()
}

pub spec fn Command.writes_to(self, block: u64) -> Bool {
  @kind is :write and @first_block <= block < @first_block + @block_count
}

pub spec fn Command.shares_a_block_with(self, other: Command) -> Bool {
  max(@first_block, other.first_block)
    < min(@first_block + @block_count, other.first_block + other.block_count)
}

// Whether this has to wait for an earlier command, even if it doesn't name it.
pub spec fn Command.must_follow(self, earlier: Command) -> Bool {
  earlier.kind is :write
    and (@kind is :flush or (@kind is :write and @shares_a_block_with(earlier)))
}
