#!/bin/sh
# Builds and runs the programs in tests/full_size/, which need optimizing to finish in seconds.
set -e
mkdir -p tmp
program=tmp/full_size

for name in queries updates halving speed memory; do
  stet build "tests/full_size/$name.stet" -o $program
  $program
done

# The depot's day, in memory and through a file. The counts are those that the package gave before
# it was tuned, so a change to any answer is very likely to show.
expected='At 0.01, 547907 of 50000000 labels were possibly present.
At 0.0001, 55006 of 50000000 labels were possibly present.'
stet build bench/day.stet -o $program
test "$($program 1)" = "$expected"
test "$($program 1 file)" = "$expected"
