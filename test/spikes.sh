#!/bin/sh
# Runs the trials of named spikes with 20 seeds. slow/spikes.sh runs all 100.
set -e

stet build bench/spikes.stet -o tmp/spikes
tmp/spikes 20
