#!/bin/sh
# The limit is for an optimized build.
set -eu

stet build bench/crowded_allocation.stet -o tmp/crowded_allocation
tmp/crowded_allocation
