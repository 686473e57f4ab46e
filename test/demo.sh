#!/bin/sh
# Checks that the demo prints what README.md shows.
set -e

stet build demo/main.stet -o tmp/demo
tmp/demo > tmp/demo.txt
sed -n '/^The exact integral/,/^axis 5/p' README.md | diff - tmp/demo.txt
