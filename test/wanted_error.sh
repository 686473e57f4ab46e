#!/bin/sh
# Counts the runs that meet a wanted error. It's built first, since it makes over 100 million
# evaluations.
set -e

stet build bench/wanted_error.stet -o tmp/wanted_error
tmp/wanted_error
