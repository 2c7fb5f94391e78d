#!/bin/sh
# Runs README.md's examples as they're written, and the demo that it says to copy, in a project that
# adds this package as a user would. Each has to print what the comments on its prints say.
set -e
package=$PWD
project=$(mktemp -d)
trap 'rm -rf "$project"' EXIT
cd "$project"
cp "$package/package.stet" .
stet add "$package" parcels/bloom

awk '/^```/ { file = /^```stet/ ? "example_" ++count ".stet" : ""; next }
     file { print > file }' "$package/README.md"

for file in main.stet office.stet sorter.stet; do
  sed 's|^import bloom|import parcels/bloom|' "$package/demo/$file" > "$file"
done

for example in example_*.stet main.stet; do
  sed -n 's|.*Console\.print(.*  // ||p' "$example" > expected
  stet run "$example" > printed
  diff expected printed
done
