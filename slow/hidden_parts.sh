#!/bin/sh
# Runs the trials of backgrounds, corners and steps with seeds 1 to 100. It takes a minute or two.
set -e

stet build bench/hidden_parts.stet -o tmp/hidden_parts
tmp/hidden_parts 100
