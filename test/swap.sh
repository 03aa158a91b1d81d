#!/bin/sh
# Hands a table from one image to another, each with its own build of the library.
set -eu
. test/copies.sh

# expect ANSWER COMMAND...
expect() {
  expected=$1
  shift
  answer=$("$@")
  [ "$answer" = "$expected" ] || { echo "$* said $answer, and not $expected"; exit 1; }
}

copy_project old 256
build old image release --no-tests

copy_project same 256
copy_project smaller 192
copy_project larger 320
copy_project updated 256
edit updated/queue.stet 's|^  parked: SlotSet|  // This is a new comment.\n&|'
printf '\nexport fn Queue.is_idle(self) -> Bool { @issued.is_empty() }\n' >> updated/drain.stet
for name in same smaller larger updated; do build $name image; done

# The same source takes the table over, and so does an ordinary update, in either direction.
for name in same updated; do
  expect "$(old/image number)" $name/image number
  old/image park to_$name
  expect yes $name/image ask to_$name
  $name/image resume to_$name

  $name/image park from_$name
  expect yes old/image ask from_$name
  old/image resume from_$name

  # Commands that have ended cross the swap too.
  old/image rescue ended_$name
  $name/image collect ended_$name

  # So does a parked command's urgency.
  old/image hurry urgent_$name
  $name/image release urgent_$name
done

# This build has the number of those that are already in use. It parks the same bytes as they do and
# takes them over, so each can take over from the other.
tail -n 1 "$project/test/layouts.txt" > record.txt
read -r _ _ recorded_number recorded_checksum < record.txt
expect "$recorded_number" old/image number
old/image park released
expect "$recorded_checksum" checksum released
expect yes old/image ask released
old/image resume released

# Each capacity has its own number, which isn't 0.
for name in smaller old larger; do $name/image number; done | sort -u > numbers.txt
expect 3 grep -c -v -x 0 numbers.txt

# Each knows how large its own table is. So does one with 512 slots, which the compiler pads.
copy_project padded 512
for name in smaller larger padded; do
  build $name take_over
  $name/take_over
done

# The other capacities say no, and the old image then finds its table as it left it.
old/image park memory
cp memory before
expect no smaller/image ask memory
expect no larger/image ask memory
cmp before memory
expect yes old/image ask memory
old/image resume memory

# A table that an earlier image left at the same address doesn't count, whichever was larger.
for name in larger smaller; do
  $name/image park after_$name
  expect yes $name/image ask after_$name
  old/image park after_$name
  expect no $name/image ask after_$name
done

# test/layout.sh skips the proofs and firmware doesn't, so the two have to write the same bytes.
build old trace release --no-tests
build same trace
expect "$(old/trace)" same/trace
