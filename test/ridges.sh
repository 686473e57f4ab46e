#!/bin/sh
# Runs the trials of named ridges with 20 seeds. slow/hidden_parts.sh runs all 100.
set -e

stet build bench/hidden_parts.stet -o tmp/ridges
tmp/ridges 20 ridges
