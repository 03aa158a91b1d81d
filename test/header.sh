#!/bin/sh
# Checks what drain.h tells the firmware about each export, including any that's added later.
set -eu

out=tmp/header
stet release --lib c --freestanding --no-tests drain.stet -o $out > /dev/null

# README.md calls the rules proved, so the header mustn't say otherwise.
if grep -A 3 '^// Claims .*not proved' $out/drain.h; then exit 1; fi

# Every call runs in an interrupt. It has to return, with no heap, trap or endless loop, and to fit
# a small stack, which a copy of the table wouldn't.
max_stack=2048
calls=$(sed -n '/^\/\/ ---- Exports/,/^\/\/ Each of these frees/p' $out/drain.h |
  sed -n 's/^static inline [^(]*drain_\([A-Za-z0-9_]*\)(.*/\1/p')
[ -n "$calls" ]
for call in $calls; do
  stack=$(awk -v name=drain_stet_finishes_$call '$2 == name { print $3 }' $out/drain.h)
  if [ -z "$stack" ]; then
    echo "$call may use the heap, or not finish"
    exit 1
  elif [ "$stack" -gt $max_stack ]; then
    echo "$call needs $stack bytes of stack"
    exit 1
  fi
done

# An export's claims are listed above it. If it can edit a queue, its pointer isn't const.
awk '
  function need(term) {
    if (claims !~ "\n// - `(@|[a-z_]+\\.)" term "\\(old [a-z_]+\\)`") {
      print name " has to claim " term
      failed = 1
    }
  }

  /^\/\/ ---- Exports/ { in_exports = 1 }
  /^\/\/ Each of these frees/ { in_exports = 0 }
  /^$/ { claims = "" }
  /^\/\/ - `/ { claims = claims "\n" $0 }

  in_exports && /^static inline .*(\(|, )drain_Queue \*/ {
    name = $0
    sub(/\(.*/, "", name)
    sub(/.* /, "", name)
    if (name == "drain_Queue_new") next

    editors++
    need("continues")
    if (name != "drain_Queue_resume") need("keeps_freeze")
    if (name !~ /^drain_Queue_(issue_next|complete)$/) need("leaves_device_alone")
    if (name !~ /^drain_Queue_(fail|cancel|collect)$/) need("leaves_ends_alone")
  }

  END {
    if (editors == 0) print "found no export that edits a queue"
    exit failed || editors == 0
  }
' $out/drain.h
