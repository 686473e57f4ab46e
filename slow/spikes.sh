#!/bin/sh
# Runs the trials of named spikes with seeds 1 to 100. It takes about two minutes on four cores.
set -e

stet build bench/spikes.stet -o tmp/spikes
tmp/spikes 100
