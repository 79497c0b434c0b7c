#!/bin/sh
# Runs the checks in timing/, one at a time, so that they don't slow each other down.
set -eu

run() {
  name=$1
  shift
  stet build "timing/$name.stet" "$@" -o "tmp/$name"
  "tmp/$name"
}

run scopes --dev
run bursts --dev

# The limits of these only mean something in an optimized build.
run part_costs
run many_parts
run crowded_allocation
