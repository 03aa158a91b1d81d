// Tells builds of this library apart by how they lay out the table.

import ./slots { capacity }

// Add 1 to this whenever the table's bytes or their meaning change, and at no other time.
const layout_version = 1

// Builds with the same number can take over each other's tables. It's never 0. Put it in each
// image's header, so that the running image can turn an update down before it freezes.
export const layout_number = number_for(layout_version, capacity)

// A table's capacity is the number's last six digits. One with a million slots would take 125 GB.
const version_step = 1_000_000

type Version = Int where 1 <= it <= i32.max_value() / version_step - 1
type Capacity = Int where 0 < it < version_step

// The result fits in an int, so C gets an enum constant, which it can use in any initializer.
fn number_for(version: Version, slot_count: Capacity) -> u32 {
  claim 0 < result <= i32.max_value()

  // No two layouts share a number, since both parts can be read back from it.
  claim result / version_step == version and result % version_step == slot_count

  u32(version * version_step + slot_count)
}
