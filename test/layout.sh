#!/bin/sh
# Fails if the table's bytes or their meaning have changed and the layout number hasn't. It takes a
# fingerprint of the layout, which has to be the one that test/layouts.txt has for this version.
set -eu
. test/copies.sh

# The compiler orders the fields differently when a set of slots takes 24, 32 or 64 bytes.
for capacity in 192 256 512; do
  copy_project $capacity $capacity
  build $capacity trace
  $capacity/trace
done > layout.txt

# The trace can't see a case or a field that only a new call uses, which may fit in the padding. So
# this adds the number of kinds and ends, and each field's type. It leaves out the fields' names.
for type in Kind End; do grep -c "^  drain_${type}_" 256/dist/drain.h; done >> layout.txt
for type in Queue Stamp Job Command SlotSet; do
  sed 's|//.*||' 256/*.stet |
    awk -v start="^(pub )?(type|data) $type " '/^[^ ]|^  claim / { inside = $0 ~ start } inside' |
    grep -o ': [[A-Za-z][^=,}]*' | tr -d ' '
done >> layout.txt

version=$(sed -n 's/^const layout_version = //p' 256/layout.stet)
found=$(checksum layout.txt)
recorded=$(awk -v version=$version '$1 == version { print $2 }' "$project/test/layouts.txt")
if [ -z "$recorded" ]; then
  build 256 image
  256/image park parked
  line="$version $found $(256/image number) $(checksum parked)"
  echo "layout version $version is new, so add this line to test/layouts.txt: $line"
  exit 1
elif [ "$found" != "$recorded" ]; then
  echo "the table's layout has changed, so add 1 to layout_version in layout.stet"
  echo "(this found $found, and not $recorded: see test/layouts.txt)"
  exit 1
fi
