#!/bin/sh
# Gives the built program lessons with many cards and a high limit, and some seconds of the
# processor's time for each. The checksums are from before these were made quick.
set -eu

# Each takes up to a quarter of its seconds. That's with `stet test --thorough`. Without it, the
# build is up to twenty times slower.
expect_within() {
  seconds=$1
  expected=$2
  shift 2
  printed=$( (ulimit -t "$seconds"; exec "$PROGRAM" "$@") | cksum)
  [ "$printed" = "$expected" ] ||
    { echo "$*: expected $expected within $seconds s, but got $printed"; failed=1; }
}

failed=0

expect_within 30 "1586704767 12497491" solve 1-10 --limit 100000

exit "$failed"
