#!/bin/sh
# Runs the trials of backgrounds, corners and steps with 20 seeds. slow/hidden_parts.sh runs all 100.
set -e

stet build bench/hidden_parts.stet -o tmp/hidden_parts
tmp/hidden_parts 20
