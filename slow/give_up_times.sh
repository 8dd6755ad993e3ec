#!/bin/sh
# Times the built program, $PROGRAM, to the point of giving up, for whoever changes the speed of the
# tables or the weights in src/work.stet. On four idle cores, each should take two to about five
# seconds. They include the quickest and the slowest of 128 random lessons, and of 36 with tables.
set -eu

easy_product="--teach multiply --grade easy"
while read -r lesson; do
  start=$(date +%s%N)
  "$PROGRAM" worksheet $lesson --seed 1 2>&1 | grep -q "gave up after finding 0" ||
    { echo "worksheet $lesson: expected it to give up"; exit 1; }
  echo "$((($(date +%s%N) - start) / 1000000)) ms: $lesson"
done <<END
1-100 --ops add,subtract --limit 10000 --targets 1000
2168-10000 --hand 2 --limit 10000 $easy_product --targets 4999
1-2000 --hand 3 --limit 2000 --ops add,multiply --teach add --grade easy --targets 1
2440-2739 --hand 5 --limit 10000 $easy_product --targets 9973
1-50 --hand 6 --limit 10000 --teach divide --grade easy --targets 26-10000
1-1000 --hand 7 --limit 10000 --ops subtract --targets 10000
614-643 --hand 8 --limit 10000 $easy_product --targets 9973
1-100 --hand 8 --limit 1100 $easy_product --targets 37
7-39 --hand 8 --limit 40 $easy_product --targets 37
1-200 --limit 200 --ops add --grade hard --targets 1-10 --count 1
1-170 --limit 300 $easy_product --targets 293 --count 20000000
1-1000 --hand 5 --limit 1000 --ops multiply,divide --tables 2-12 --teach-table 2 --grade easy --targets 89
1-100 --hand 8 --tables 2,5,10 --teach-table 2 $easy_product --targets 23
END
