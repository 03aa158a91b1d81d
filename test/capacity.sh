#!/bin/sh
# README.md lets the firmware choose any multiple of 64 for the table's size. This builds a copy of
# the library with the size that's given, or one that isn't a power of two, and runs the C callers.
set -eu

capacity=${1:-192}

copy=$(mktemp -d)
trap 'rm -rf "$copy"' EXIT
cp -r ./*.stet ./*.tests README.md hosts proofs tests "$copy"
project=$PWD
cd "$copy"

sed "s/^export const capacity = .*/export const capacity = $capacity/" "$project/slots.stet" \
  > slots.stet
"$project/test/hosts.sh"
grep -q "drain_capacity = $capacity " tmp/hosts/drain.h
