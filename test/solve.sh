#!/bin/sh
# Checks `solve` at the highest limit and the largest hand, and its choice between equal answers.
. "$(dirname "$0")/helpers.sh"

# Tables are as long as their totals need, and not as long as the limit.
run solve 3 6 25 50 75 100 --limit 4294967295
expect_line '^168750000  hard '

# A sentence can take all twelve cards, and its brackets are chosen from ten pairs.
run solve 2 2 2 2 2 2 2 3 3 3 3 3 --limit 100000 --sentences
expect_line '^ *2231  hard .* \(\(3 \+ 2\) × \(2 \+ 2\) × \(3 \+ 2\) - 3\) × \(.*\) = 2231$'

run solve 2 4 --targets 7
expect_line "^Can't be made: 7$" 1

# The order of the search chooses between equally gentle answers, and that choice mustn't change.
for hand in 1-7 "0 1 1 2 2 3 12" "2 2 2 4 4 8 16" "3 6 25 50 75 100" "5 7 35 49 70 245"; do
  for rules in "" --ops=add,multiply --ops=subtract,divide --ops=multiply,divide --tables=2-7; do
    for limit in 250 5000; do
      run solve $hand $rules --limit $limit --targets 0-$limit
      expect_line '^Target '
      cat out >> answers
    done
  done
done
mv answers out
command_line="solve, on each hand with ties"
expect_checksum "144846189 1648660"

exit "$failed"
