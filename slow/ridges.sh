#!/bin/sh
# Runs the trials of named ridges with seeds 1 to 100. It takes a few minutes.
set -e

stet build bench/ridges.stet -o tmp/ridges
tmp/ridges 100
