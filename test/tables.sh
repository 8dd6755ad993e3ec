#!/bin/sh
# Gives the built program a second for each lesson with times tables on the cards 1 to 20.
set -eu

# The slowest takes about a sixth of that, counting every core's time. That's with
# `stet test --thorough`. Without it, the build is up to twenty times slower.
expect_in_a_second() {
  expected=$1
  shift
  (ulimit -t 1; exec "$PROGRAM" "$@") > out 2>&1 || true
  grep -qE -- "$expected" out || { echo "$*: expected a line like '$expected'"; head -n 5 out; failed=1; }
}

failed=0

for tables in 2,5,7,10 2-12 "1-100 --limit 4294967295"; do
  for taught in "" "--teach divide" "--teach-table 7" "--teach multiply --teach-table 7"; do
    expect_in_a_second '^Hands of 4 cards: 4,845$' survey 1-20 --tables $tables $taught
    expect_in_a_second '^30\. Make ' worksheet 1-20 --tables $tables $taught --count 30 --seed 1
  done
done

# No card is a multiple of 23, so this has to look at every hand.
expect_in_a_second 'have no puzzles' worksheet 1-20 --tables 1-100 --teach divide --teach-table 23 \
  --grade easy --count 30 --keep-looking

exit "$failed"
