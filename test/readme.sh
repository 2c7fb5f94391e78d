#!/bin/sh
# Runs README.md's examples as they're written, in a project that adds this package as a user would.
# Each has to print what the comments on its prints say. The office and the sorter then get the
# tests in test/readme/.
set -e
package=$PWD
project=$(mktemp -d)
trap 'rm -rf "$project"' EXIT
cd "$project"
cp "$package/package.stet" .
stet add "$package" parcels/bloom

awk '/^```/ { file = /^```stet/ ? "example_" ++count ".stet" : ""; next }
     file { print > file }' "$package/README.md"

for example in example_*.stet; do
  sed -n 's|.*Console\.print(.*  // ||p' "$example" > expected
  stet run "$example" > printed
  diff expected printed
done

sorter=$(grep -l '^type Sorter' example_*.stet)
cp "$package/test/readme/sorter.tests.in" "${sorter%.stet}.tests"
stet test --thorough "$sorter"
