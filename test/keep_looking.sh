#!/bin/sh
# Checks what giving up has to leave alone. The sheets and counts are from before it could give up.
set -eu

expect_end() {
  expected=$1
  shift
  "$PROGRAM" worksheet "$@" --seed 1 > out 2> complaint || true
  ended=$(if [ -s out ]; then cksum < out; else cut -d ' ' -f 2-9 complaint; fi)
  [ "$ended" = "$expected" ] || { echo "worksheet $*: expected $expected, but got $ended"; failed=1; }
}

failed=0

# Each takes one to two seconds, by dealing, by a census or after a survey.
none="these cards have no puzzles of that kind"
expect_end "$none" 1-55 --ops add,subtract --limit 10000 --targets 1000
expect_end "$none" 1-16 --hand 8 --ops add,subtract --limit 10000 --targets 1000
expect_end "$none" 1-80 --hand 5 --ops subtract --limit 1000 --targets 1000
expect_end "$none" 1-22 --hand 8 --limit 1000 --teach multiply --grade easy --targets 97
expect_end "$none" 1-90 --teach multiply --grade easy --targets 97 --count 1000000

# This takes longer than it may go without a puzzle, but keeps finding them.
expect_end "1097923059 132355" 1-100 --teach divide --limit 10000 --targets 1000 --count 600

# Four of the 2,024,785 hands have such a puzzle.
scarce="1-85 --limit 2000 --ops add --grade hard --targets 1-12 --count 4"
expect_end "173915105 1045" $scarce --keep-looking
export STET_CORES=1
expect_end "gave up after finding 2 of the 4" $scarce

exit "$failed"
