#!/bin/sh
# README.md lets the firmware choose any multiple of 64 for the table's size. This builds a copy of
# the library with the size that's given, or one that isn't a power of two, and runs the C callers.
set -eu
. test/copies.sh

capacity=${1:-192}

copy_project copy $capacity
cd copy
test/hosts.sh
grep -q "drain_capacity = $capacity " tmp/hosts/drain.h
