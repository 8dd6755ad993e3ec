#!/bin/sh
# Asks the built program for sheets that a large deck has few puzzles for, or none.
set -eu

# Each run takes a second or two of the processor's time. Rating every hand as it's dealt takes
# most of a minute.
worksheet() {
  code=0
  (ulimit -t 15; exec "$PROGRAM" worksheet "$@" --seed 1) > out 2> complaint || code=$?
}

expect_shortage() {
  found=$1
  shift
  worksheet "$@"
  [ "$code" = 1 ] && grep -qx "make-target: these cards have $found of that kind" complaint ||
    { echo "worksheet $*: expected $found, but it exited with $code"; cat complaint; failed=1; }
}

expect_sheet() {
  worksheet "$@"
  [ "$code" = 0 ] && [ "$(grep -c '[0-9]\. Make ' out)" = 10 ] ||
    { echo "worksheet $*: expected a sheet, but it exited with $code"; cat complaint; failed=1; }
}

failed=0

# 97 is prime.
expect_shortage "no puzzles" 1-100 --teach multiply --grade easy --targets 97

# Twelve of the 3,921,225 hands have such a puzzle.
expect_sheet 1-100 --ops add --grade hard --targets 1-14

# Three cards never take three steps.
expect_shortage "no puzzles" 1-10000 --limit 10000 --hand 3 --grade hard

exit "$failed"
