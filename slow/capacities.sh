#!/bin/sh
# Proves, tests and runs the library at every table size up to 1,024. Run it from the project's top.
set -u

mkdir -p tmp
status=0
for capacity in $(seq 64 64 1024); do
  log=tmp/capacity_$capacity.txt
  if test/capacity.sh $capacity > $log 2>&1; then
    echo "$capacity passed"
  else
    echo "$capacity failed: see $log"
    status=1
  fi
done

exit $status
