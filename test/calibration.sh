#!/bin/sh
# Checks the standard errors against exact answers. It's built first, since it makes 120 million
# evaluations.
set -e

stet build bench/calibration.stet -o tmp/calibration
tmp/calibration
