#!/bin/sh
# Checks what giving up has to leave alone. The sheets and counts are from before it could give up.
. "$(dirname "$0")/helpers.sh"

has_no_puzzles() {
  run worksheet "$@" --seed 1
  expect_shortage "no puzzles"
}

# Each takes one to two seconds, by dealing, by a census or after a survey.
has_no_puzzles 1-55 --ops add,subtract --limit 10000 --targets 1000
has_no_puzzles 1-16 --hand 8 --ops add,subtract --limit 10000 --targets 1000
has_no_puzzles 1-80 --hand 5 --ops subtract --limit 1000 --targets 1000
has_no_puzzles 1-22 --hand 8 --limit 1000 --teach multiply --grade easy --targets 97
has_no_puzzles 1-90 --teach multiply --grade easy --targets 97 --count 1000000

# This takes longer than it may go without a puzzle, but keeps finding them.
run worksheet 1-100 --teach divide --limit 10000 --targets 1000 --count 600 --seed 1
expect_checksum "1097923059 132355"

# Four of the 2,024,785 hands have such a puzzle.
scarce="1-85 --limit 2000 --ops add --grade hard --targets 1-12 --count 4 --seed 1"
run worksheet $scarce --keep-looking
expect_checksum "173915105 1045"

export STET_CORES=1
run worksheet $scarce
expect_to_give_up "2 of the 4"

exit "$failed"
