#!/bin/sh
# Gives the built program a second for each lesson with times tables on the cards 1 to 20. The
# slowest takes about a sixth of that.
. "$(dirname "$0")/helpers.sh"

for tables in 2,5,7,10 2-12 "1-100 --limit 4294967295"; do
  for taught in "" "--teach divide" "--teach-table 7" "--teach multiply --teach-table 7"; do
    run_within 1 survey 1-20 --tables $tables $taught
    expect_line '^Hands of 4 cards: 4,845$'
    run_within 1 worksheet 1-20 --tables $tables $taught --count 30 --seed 1
    expect_line '^30\. Make '
  done
done

# No card is a multiple of 23, so this has to look at every hand.
run_within 1 worksheet 1-20 --tables 1-100 --teach divide --teach-table 23 \
  --grade easy --count 30 --keep-looking
expect_shortage "no puzzles"

exit "$failed"
