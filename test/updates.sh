#!/bin/sh
# Runs stamps, merges, updates and halving at full size, as an optimized program that checks its own
# answers.
set -e
mkdir -p tmp
stet build bench/updates.stet -o tmp/updates
tmp/updates
