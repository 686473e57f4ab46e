#!/bin/sh
# Counts the runs that agree on a wrong answer. It's built first, since it makes over 200 million
# evaluations.
set -e

stet build bench/honesty.stet -o tmp/honesty
tmp/honesty
