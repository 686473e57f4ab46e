#!/bin/sh
# Runs the trials of named ridges with 20 seeds. slow/ridges.sh runs all 100.
set -e

stet build bench/ridges.stet -o tmp/ridges
tmp/ridges 20
