#!/bin/sh
# Checks the promises about memory at full size, as an optimized program.
set -e
mkdir -p tmp
stet build bench/memory.stet -o tmp/memory
tmp/memory
