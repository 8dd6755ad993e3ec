#!/bin/sh
# Gives the built program more cards than it takes, in each way that they can be written.
. "$(dirname "$0")/helpers.sh"

# is_refused BOUND ARGUMENT...
is_refused() {
  bound=$1
  shift
  run_within 2 "$@" --limit 4294967295
  [ "$code" = 2 ] && [ ! -s out ] && grep -qw "$bound" complaint ||
    report_fault "a refusal that gives $bound"
}

# The last would take 32 GB just to list.
for cards in 1-13 0-12 "1-6 1-7" "1 1 1 1 1 1 1 1 1 1 1 1 1" 1-1000 0-4294967295; do
  is_refused 12 solve $cards
done

for command in survey worksheet; do
  for size in 13 20 9223372036854775807; do is_refused 12 $command 1-20 --hand $size; done
done

# For each size of hand, this is the shortest deck of different cards that has too many hands.
size=2
for highest in 14143 845 223 106 68 51 42 37 34 32 31; do
  for cards in 1-$highest "1-$highest 1-$highest" "2-$highest 1" 0-4294967295; do
    is_refused 100,000,000 survey $cards --hand $size
  done
  size=$((size + 1))
done

exit "$failed"
