#!/bin/sh
# Asks the built program for sheets that it could look for in vain for minutes or years.
. "$(dirname "$0")/helpers.sh"

# finds_none COUNT LESSON...
# The limit only stops a run that hangs, since a busy machine can triple these times, which are up
# to 12 seconds. slow/give_up_times.sh measures them.
finds_none() {
  count=$1
  shift
  run_within 45 worksheet "$@" --count "$count" --seed 1
  expect_to_give_up "0 of the $count"
}

finds_none 10 1-100 --ops add,subtract --limit 10000 --targets 1000
finds_none 10 1-100 --teach multiply --grade easy --targets 97 --limit 2000
finds_none 10 1-1000 --limit 1000 --teach divide --targets 600-1000 --grade easy

# Wherever its time would go, a lesson with no puzzles gets a prompt answer. No single step
# has to multiply for a prime, and only 1 and 17 divide to 17.
for size in 2 5 8; do
  finds_none 10 1-10000 --limit 10000 --hand $size --teach multiply --grade easy --targets 9973
done

# Here it would go to a census, of many hands or of many tables.
finds_none 10 1-220 --limit 1000 --teach multiply --grade easy --targets 7
finds_none 10 1-31 --limit 1000 --hand 8 --ops subtract,multiply,divide \
  --teach divide --grade easy --targets 17

# Here it would go to the survey that a long sheet starts with.
finds_none 10000000 1-100 --limit 1000 --hand 5 --teach multiply --grade easy --targets 97

# Here it would go to the facts of the times tables, of which 97 is none.
finds_none 10 1-100 --tables 2-12 --teach-table 7 --grade easy --targets 97

exit "$failed"
