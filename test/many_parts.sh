#!/bin/sh
# The limits are for an optimized build.
set -eu

stet build bench/many_parts.stet -o tmp/many_parts
tmp/many_parts
