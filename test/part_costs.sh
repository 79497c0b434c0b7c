#!/bin/sh
# The check of a host's loops only means something in an optimized build.
set -eu

stet build bench/part_costs.stet -o tmp/part_costs
tmp/part_costs
