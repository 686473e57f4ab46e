#!/bin/sh
# Runs large budgets and many dimensions through a built program.
set -e

stet build bench/speed.stet -o tmp/speed
tmp/speed
