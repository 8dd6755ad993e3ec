#!/bin/sh
# Gives the built program lessons with many cards and a high limit, and some seconds of the
# processor's time for each. The checksums are from before these were made quick.
. "$(dirname "$0")/helpers.sh"

# prints_within SECONDS CHECKSUM ARGUMENT...
# Each takes up to about a quarter of its seconds.
prints_within() {
  allowed=$1
  expected=$2
  shift 2
  run_within "$allowed" "$@"
  expect_checksum "$expected"
}

prints_within 30 "1586704767 12497491" solve 1-10 --limit 100000

# Answers come quickly whatever the operations, and whether the totals are dense or far apart.
prints_within 10 "4140549297 11358503" solve 1-9 --limit 100000
prints_within 20 "3753359828 12826786" solve 1-10 --limit 100000 --ops add,multiply
prints_within 10 "1928126893 11193502" solve 2-10 --limit 100000 --ops subtract,multiply,divide
prints_within 6 "3418160842 11865438" solve 2 3 5 7 11 13 17 19 --limit 100000
prints_within 35 "2814213016 1460919" solve 1 10 100 1000 10000 100000 1000000 --limit 10000000

prints_within 6 "1048137987 2620" worksheet 1-20 --hand 12 --limit 1000000 --grade easy --seed 1

# A sheet doesn't wait for answers that are longer than its grade's, whatever it teaches.
high="worksheet 1-20 --limit 1000000 --seed 1"
prints_within 10 "2395506580 2775" $high --hand 11 --grade medium
prints_within 10 "2070539105 2749" $high --hand 12 --grade easy --teach multiply
prints_within 10 "1221442776 2781" $high --hand 11 --grade medium --teach multiply --sentences
prints_within 10 "2787367128 2509" $high --hand 10 --grade easy --targets 300-1000000 --keep-looking
prints_within 10 "2554891053 2719" worksheet 100-999 --limit 1000000 --hand 9 --grade easy --seed 1
prints_within 10 "1319557144 2316" worksheet 1-100 --limit 100000000 --hand 7 --grade easy --seed 1

exit "$failed"
