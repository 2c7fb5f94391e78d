#!/bin/sh
# Runs the benchmark, which checks its own answers, as an optimized program.
set -e
mkdir -p tmp
stet build bench/main.stet -o tmp/bench
tmp/bench
