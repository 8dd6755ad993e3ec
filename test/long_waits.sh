#!/bin/sh
# Gives the built program lessons with many cards and a high limit, and some seconds of the
# processor's time for each. The checksums are from before these were made quick.
set -eu

# Each takes up to about a quarter of its seconds. That's with `stet test --thorough`. Without it, the
# build is up to twenty times slower.
expect_within() {
  seconds=$1
  expected=$2
  shift 2
  printed=$( (ulimit -t "$seconds"; exec "$PROGRAM" "$@") | cksum)
  [ "$printed" = "$expected" ] ||
    { echo "$*: expected $expected within $seconds s, but got $printed"; failed=1; }
}

failed=0

expect_within 30 "1586704767 12497491" solve 1-10 --limit 100000

# Answers come quickly whatever the operations, and whether the totals are dense or far apart.
expect_within 10 "4140549297 11358503" solve 1-9 --limit 100000
expect_within 20 "3753359828 12826786" solve 1-10 --limit 100000 --ops add,multiply
expect_within 10 "1928126893 11193502" solve 2-10 --limit 100000 --ops subtract,multiply,divide
expect_within 6 "3418160842 11865438" solve 2 3 5 7 11 13 17 19 --limit 100000
expect_within 35 "2814213016 1460919" solve 1 10 100 1000 10000 100000 1000000 --limit 10000000

expect_within 6 "1048137987 2620" worksheet 1-20 --hand 12 --limit 1000000 --grade easy --seed 1

# A sheet doesn't wait for answers that are longer than its grade's, whatever it teaches.
expect_sheet() {
  expected=$1
  shift
  expect_within 10 "$expected" worksheet "$@" --seed 1
}

high="1-20 --limit 1000000"
expect_sheet "2395506580 2775" $high --hand 11 --grade medium
expect_sheet "2070539105 2749" $high --hand 12 --grade easy --teach multiply
expect_sheet "1221442776 2781" $high --hand 11 --grade medium --teach multiply --sentences
expect_sheet "2787367128 2509" $high --hand 10 --grade easy --targets 300-1000000 --keep-looking
expect_sheet "2554891053 2719" 100-999 --limit 1000000 --hand 9 --grade easy
expect_sheet "1319557144 2316" 1-100 --limit 100000000 --hand 7 --grade easy

exit "$failed"
