#!/bin/sh
# Runs the trials of named peaks with 20 seeds. slow/peaks.sh runs all 100.
set -e

stet build bench/peaks.stet -o tmp/peaks
tmp/peaks 20
