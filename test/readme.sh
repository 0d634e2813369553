#!/bin/sh
# Runs each whole program in README.md as an importer, and checks that it prints the text below it.
set -eu

package=$PWD
scratch=$(mktemp -d)
trap 'rm -rf "$scratch"' EXIT

stet new "$scratch/user" tool empty
cd "$scratch/user"
stet add "$package" vast/scatter

# Writes each block of Stet to N.example, and any block of text that follows it to N.expected.
awk '
  /^```stet$/ { file = ++number ".example"; next }
  /^```text$/ { file = number ".expected"; next }
  /^```$/ { file = ""; next }
  file != "" { print > file }
' "$package/README.md"

for expected in *.expected; do
  cp "${expected%.expected}.example" src/main.stet
  stet build --dev -o example
  ./example | diff "$expected" -
done
