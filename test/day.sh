#!/bin/sh
# Runs the depot's day, in memory and through a file. The counts are those that the package gave
# before it was tuned, so a change to any answer is very likely to show.
set -e
mkdir -p tmp
stet build bench/day.stet -o tmp/day
expected='At 0.01, 547907 of 50000000 labels were possibly present.
At 0.0001, 55006 of 50000000 labels were possibly present.'
test "$(tmp/day 1)" = "$expected"
test "$(tmp/day 1 file)" = "$expected"
