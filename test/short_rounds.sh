#!/bin/sh
# Counts the short runs that agree on a wrong answer. It's built first, since it makes over 15,000
# runs.
set -e

stet build bench/short_rounds.stet -o tmp/short_rounds
tmp/short_rounds
