#!/bin/sh
# Runs the trials of named peaks with seeds 1 to 100. It takes about two minutes on four cores.
set -e

stet build bench/peaks.stet -o tmp/peaks
tmp/peaks 100
