#!/bin/sh
# Runs the photo desk's batch at full size. The expected digests, of addresses, sizes and bytes, are
# those of the first version of the heap, which kept everything in one block and slid all of it.
set -eu

stet build bench/desk.stet -o tmp/desk

check() {
  expected=$1
  shift
  found=$(tmp/desk once "$@")
  if [ "$found" != "$expected" ]; then
    echo "desk once $*: expected '$expected', and found '$found'" >&2
    exit 1
  fi
}

check "56 collections, 9 queued, digest 04a3864c6a3bcc6f"
check "56 collections, 9 queued, digest cff6565ac675de6f" painted
check "59 collections, 9 queued, digest 85c767ba246d8d37" linked
