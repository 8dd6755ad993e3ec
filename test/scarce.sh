#!/bin/sh
# Asks the built program for sheets that a large deck has few puzzles for, or none.
set -eu

# Each run takes up to a second of the processor's time, where rating every hand takes 15 to 75.
# That's with `stet test --thorough`. Without it, the build is up to twenty times slower.
worksheet() {
  code=0
  (ulimit -t 15; exec "$PROGRAM" worksheet "$@" --seed 1) > out 2> complaint || code=$?
}

expect_shortage() {
  found=$1
  shift
  worksheet "$@"
  [ "$code" = 1 ] && grep -qx "make-target: these cards have $found of that kind" complaint ||
    { echo "worksheet $*: expected $found, but it exited with $code"; cat complaint; failed=1; }
}

expect_sheet() {
  worksheet "$@"
  [ "$code" = 0 ] && [ "$(grep -c '[0-9]\. Make ' out)" = 10 ] ||
    { echo "worksheet $*: expected a sheet, but it exited with $code"; cat complaint; failed=1; }
}

failed=0

# 97 is prime.
expect_shortage "no puzzles" 1-100 --teach multiply --grade easy --targets 97

# Twelve of the 3,921,225 hands have such a puzzle.
expect_sheet 1-100 --ops add --grade hard --targets 1-14

# Three cards never take three steps.
expect_shortage "no puzzles" 1-10000 --limit 10000 --hand 3 --grade hard

# Whatever a lesson asks for, it promptly gets a sheet if the survey counts enough puzzles, and
# otherwise that count.
for rules in "--ops add" "--ops multiply" "--ops divide" "--ops add,subtract --teach add" \
  "--teach multiply" "--teach divide"; do
  for targets in 0 1-3 11 97; do
    set -- $("$PROGRAM" survey 1-100 $rules --targets $targets --top 0 | tail -n 1 | tr -d ,)
    shift 3  # This leaves the count for each grade.
    for grade in easy medium hard; do
      lesson="1-100 $rules --targets $targets --grade $grade"
      case $1 in
        0) expect_shortage "no puzzles" $lesson ;;
        1) expect_shortage "only 1 puzzle" $lesson ;;
        [2-9]) expect_shortage "only $1 puzzles" $lesson ;;
        *) expect_sheet $lesson ;;
      esac
      shift
    done
  done
done

exit "$failed"
