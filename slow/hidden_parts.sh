#!/bin/sh
# Runs the trials of parts that are easily missed with seeds 1 to 100. It takes a few minutes.
set -e

stet build bench/hidden_parts.stet -o tmp/hidden_parts
tmp/hidden_parts 100 ridges
tmp/hidden_parts 100 others
