#!/bin/sh
# Asks the built program for sheets that a large deck has few puzzles for, or none.
. "$(dirname "$0")/helpers.sh"

# Each run takes up to a second, where rating every hand takes 15 to 75.
worksheet() { run_within 15 worksheet "$@" --seed 1; }

expect_ten_questions() { expect_line_count 10 '[0-9]\. Make '; }

# 97 is prime.
worksheet 1-100 --teach multiply --grade easy --targets 97
expect_shortage "no puzzles"

# Twelve of the 3,921,225 hands have such a puzzle.
worksheet 1-100 --ops add --grade hard --targets 1-14
expect_ten_questions

# Three cards never take three steps.
worksheet 1-10000 --limit 10000 --hand 3 --grade hard
expect_shortage "no puzzles"

# Whatever a lesson asks for, it promptly gets a sheet if the survey counts enough puzzles, and
# otherwise that count.
for rules in "--ops add" "--ops multiply" "--ops divide" "--ops add,subtract --teach add" \
  "--teach multiply" "--teach divide"; do
  for targets in 0 1-3 11 97; do
    run survey 1-100 $rules --targets $targets --top 0
    expect_line '^All hands '
    set -- $(tail -n 1 out | tr -d ,)
    shift 3  # This leaves the count for each grade.
    for grade in easy medium hard; do
      worksheet 1-100 $rules --targets $targets --grade $grade
      case $1 in
        0) expect_shortage "no puzzles" ;;
        1) expect_shortage "only 1 puzzle" ;;
        [2-9]) expect_shortage "only $1 puzzles" ;;
        *) expect_ten_questions ;;
      esac
      shift
    done
  done
done

exit "$failed"
