#!/bin/sh
# Builds the library as firmware would, with no C library, and runs its C callers.
set -eu

out=tmp/hosts
stet build --lib c --freestanding drain.stet -o $out
cc -O2 -ffreestanding -c $out/drain_rt.c -o $out/drain_rt.o

build() {
  cc -O2 -Wall -Wextra -Werror -iquote $out hosts/c/$1.c $out/drain_rt.o $out/libdrain.a \
    -pthread -o $out/$1
}

build demo
$out/demo > $out/demo.txt
diff hosts/c/demo.expected $out/demo.txt

build stress
$out/stress

build bench
$out/bench
