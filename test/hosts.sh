#!/bin/sh
# Builds the library as firmware would, with no C library, and runs its C callers.
set -eu

out=tmp/hosts
stet release --lib c --freestanding drain.stet -o $out
cc -O2 -ffreestanding -c $out/drain_rt.c -o $out/drain_rt.o

# The library may only need these from the firmware, so it has no way to reach a heap.
ld -r $out/drain_rt.o $out/libdrain.a -o $out/linked.o
nm -u $out/linked.o > $out/imports.txt
if grep -v -w -e memmove -e memset -e memcmp $out/imports.txt; then exit 1; fi

build() {
  cc -O2 -Wall -Wextra -Werror -iquote $out $1 $out/drain_rt.o $out/libdrain.a -pthread \
    -o $out/$(basename $1 .c)
}

# Prints README.md's block of code in this language.
readme_block() { awk -v fence="\`\`\`$1" '/^```/ { inside = $0 == fence; next } inside' README.md; }

readme_block c > $out/update.c
build $out/update.c
$out/update > $out/update.txt
readme_block text | diff - $out/update.txt

build hosts/c/rescue.c
$out/rescue

build hosts/c/hurry.c
$out/hurry

build hosts/c/demo.c
$out/demo > $out/demo.txt
diff hosts/c/demo.expected $out/demo.txt

build hosts/c/edges.c
$out/edges

build hosts/c/take_over.c
$out/take_over

build hosts/c/carried_size.c
$out/carried_size

build hosts/c/stress.c
$out/stress

build hosts/c/bench.c
$out/bench
