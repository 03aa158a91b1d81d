#!/bin/sh
# Edits copies of the library, to see that test/layout.sh asks for a new layout number when an edit
# changes the table's bytes or their meaning, and only then.
set -eu
. test/copies.sh

start() {
  cd "$work"
  rm -rf copy
  copy_project copy 256
  cd copy
}

# expect_caught FILE SED_SCRIPT
expect_caught() {
  start
  edit "$1" "$2"
  expect_failure "add 1 to layout_version" test/layout.sh
}

# Two fields, or two cases, change places.
expect_caught types.stet 's/^  | failed$/  | dropped/; t; s/^  | dropped$/  | failed/'
expect_caught queue.stet 's/^  issued: Slot/  parked: Slot/; t; s/^  parked: Slot/  issued: Slot/'
expect_caught queue.stet 's/^  writes: Slot/  blocked: Slot/; t; s/^  blocked: Slot/  writes: Slot/'
expect_caught command.stet 's/tag: u64, first_block: u64 = 0/first_block: u64 = 0, tag: u64/'
expect_caught command.stet 's/^\(pub type Kind =\) \([a-z]*\) | \([a-z]*\)/\1 \3 | \2/'

# A new number, with its fingerprint on record, mends that.
version=$(sed -n 's/^const layout_version = //p' layout.stet)
edit layout.stet "s/^const layout_version = .*/const layout_version = $((version + 1))/"
expect_failure "add this line" test/layout.sh
sed 's/.*: //' log.txt >> test/layouts.txt
test/layout.sh

# The declarations stay, and the bytes mean something else.
expect_caught slots.stet 's|(slot % 64) }|(63 - slot % 64) }|; s|trailing_zeros|leading_zeros|
  s|@word &= @word - 1|@word \&= ~bit(slot)|'
expect_caught layout.stet 's/^const stamp_word_count = .*/& * 2/'
expect_caught drain.stet 's/if now > deadline/if now >= deadline/'
expect_caught dropping.stet 's/@causes\[slot\] = cause/@causes[slot] = @jobs[slot].ticket/'
expect_caught lookups.stet 's/candidates.intersection(@urgent)/candidates.without(@urgent)/'

# The table holds something that no call uses yet, and is no larger.
expect_caught queue.stet 's/^  history: History,/&\n  is_paused: Bool = false,/'
expect_caught command.stet 's/block_count: u32 = 0 }/block_count: u32 = 0, drive: u8 = 0 }/'

start
edit command.stet 's/^pub type Kind = .*/& | trim/'
edit accepting.stet 's/^    :flush => @writes/    :flush | :trim => @writes/'
expect_failure "add 1 to layout_version" test/layout.sh

# A comment, a call that only reads and a field's new name all keep the number.
start
edit queue.stet 's|^  parked: SlotSet|  // This is a new comment: One \| two.\n\n&|'
printf '\nexport fn Queue.is_idle(self) -> Bool { @issued.is_empty() }\n' >> drain.stet
for file in $(grep -l accepted_count ./*.stet); do
  edit $file 's/accepted_count/arrival_count/g'
done

test/layout.sh
