#!/bin/sh
# Builds each example in README.md as a user would, and checks that it prints what's shown.
set -e

package=$PWD
program=$(mktemp -d)
trap 'rm -rf "$program"' EXIT
cd "$program"
stet new . tool empty
rm -f src/*.tests
stet add "$package" local/vegas

awk '
  /^```stet$/ { file = "example" ++count ".txt"; next }
  /^```output$/ { file = "output" count ".txt"; next }
  /^```/ { file = "" }
  file { print > file }
' "$package/README.md"

for example in example*.txt; do
  cp "$example" src/main.stet
  stet run src/main.stet > printed.txt
  diff "output${example#example}" printed.txt
done
