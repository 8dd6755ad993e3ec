#!/bin/sh
# Runs the built program, $PROGRAM, at real sizes. It starts in an empty folder.
set -eu

television_deck="1-10 1-10 25 50 75 100"

expect_line() {
  grep -qE -- "$1" out || { echo "expected a line like '$1', but got:"; head -n 20 out; exit 1; }
}

# The numbers round of Countdown is known to have 10,871,986 games that can be solved, with targets
# from 100 to 999. In 3,982 of them the target is the card 100, which is no puzzle.
"$PROGRAM" survey $television_deck --hand 6 --targets 100-999 --limit 100000 > out
expect_line '^Hands of 6 cards: 13,243$'
expect_line '^All hands +10,868,004 '

"$PROGRAM" survey 1-100 > out
expect_line '^Hands of 4 cards: 3,921,225$'

# These figures and the sheet below are from the general tables, before the faster ones were written.
"$PROGRAM" survey 1-20 1-20 25 50 75 100 --hand 6 --limit 1000 --teach divide > out
expect_line '^12 13 25 50 75 100 +732 +3 +29 +700$'
expect_line '^All hands +11,137,188 +25,477 +172,902 +10,938,809$'

"$PROGRAM" survey 1-100 --teach divide > out
expect_line '^5 10 45 90 +54 +3 +23 +28$'
expect_line '^All hands +21,224,540 +917,903 +7,058,223 +13,248,414$'

"$PROGRAM" survey 1-50 --hand 5 --ops add,subtract --teach subtract > out
expect_line '^28 36 39 41 48 +74 +10 +30 +34$'
expect_line '^All hands +91,505,600 +16,900,362 +36,086,425 +38,518,813$'

"$PROGRAM" worksheet $television_deck --hand 6 --limit 1000 --teach divide --count 12000 --seed 1 |
  cksum > out
expect_line '^1316053462 3092097$'

# Every one of these answers is checked before it's printed.
"$PROGRAM" worksheet $television_deck --hand 6 --limit 1000 --teach divide --count 2000 --seed 1 > out
[ "$(grep -c 'needs ÷)$' out)" = 2000 ]
[ "$(grep -c '÷ [0-9]* = ' out)" = 2000 ]

# Tables are as long as their totals need, and not as long as the limit.
"$PROGRAM" solve 3 6 25 50 75 100 --limit 4294967295 > out
expect_line '^168750000  hard '

# A sentence can take all twelve cards, and its brackets are chosen from ten pairs.
"$PROGRAM" solve 2 2 2 2 2 2 2 3 3 3 3 3 --limit 100000 --sentences > out
expect_line '^ *2231  hard .* \(\(3 \+ 2\) × \(2 \+ 2\) × \(3 \+ 2\) - 3\) × \(.*\) = 2231$'

# The order of the search chooses between equally gentle answers, and that choice mustn't change.
for hand in 1-7 "0 1 1 2 2 3 12" "2 2 2 4 4 8 16" "3 6 25 50 75 100" "5 7 35 49 70 245"; do
  for rules in "" --ops=add,multiply --ops=subtract,divide --ops=multiply,divide --tables=2-7; do
    for limit in 250 5000; do "$PROGRAM" solve $hand $rules --limit $limit --targets 0-$limit; done
  done
done | cksum > out
expect_line '^144846189 1648660$'

code=0
"$PROGRAM" solve 2 4 --targets 7 > out || code=$?
[ "$code" = 1 ]
expect_line "^Can't be made: 7$"
