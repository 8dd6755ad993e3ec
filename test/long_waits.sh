#!/bin/sh
# Gives the built program lessons with many cards and a high limit, and some seconds of the
# processor's time for each. The checksums are from before these were made quick.
set -eu

# Each takes up to about a quarter of its seconds. That's with `stet test --thorough`. Without it, the
# build is up to twenty times slower.
expect_within() {
  seconds=$1
  expected=$2
  shift 2
  printed=$( (ulimit -t "$seconds"; exec "$PROGRAM" "$@") | cksum)
  [ "$printed" = "$expected" ] ||
    { echo "$*: expected $expected within $seconds s, but got $printed"; failed=1; }
}

failed=0

expect_within 30 "1586704767 12497491" solve 1-10 --limit 100000

# Answers come quickly whatever the operations, and whether the totals are dense or far apart.
expect_within 10 "4140549297 11358503" solve 1-9 --limit 100000
expect_within 20 "3753359828 12826786" solve 1-10 --limit 100000 --ops add,multiply
expect_within 10 "1928126893 11193502" solve 2-10 --limit 100000 --ops subtract,multiply,divide
expect_within 6 "3418160842 11865438" solve 2 3 5 7 11 13 17 19 --limit 100000
expect_within 35 "2814213016 1460919" solve 1 10 100 1000 10000 100000 1000000 --limit 10000000

expect_within 6 "1048137987 2620" worksheet 1-20 --hand 12 --limit 1000000 --grade easy --seed 1

exit "$failed"
