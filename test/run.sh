#!/bin/sh
# Runs the built program, $PROGRAM, at real sizes. It starts in an empty folder.
set -eu

television_deck="1-10 1-10 25 50 75 100"

expect_line() {
  grep -qE -- "$1" out || { echo "expected a line like '$1', but got:"; head -n 20 out; exit 1; }
}

# The numbers round of Countdown is known to have 10,871,986 games that can be solved, with targets
# from 100 to 999. In 3,982 of them the target is the card 100, which is no puzzle.
"$PROGRAM" survey $television_deck --hand 6 --targets 100-999 --limit 100000 > out
expect_line '^Hands of 6 cards: 13,243$'
expect_line '^All hands +10,868,004 '

"$PROGRAM" survey 1-100 > out
expect_line '^Hands of 4 cards: 3,921,225$'

# Every one of these answers is checked before it's printed.
"$PROGRAM" worksheet $television_deck --hand 6 --limit 1000 --teach divide --count 2000 --seed 1 > out
[ "$(grep -c 'needs ÷)$' out)" = 2000 ]
[ "$(grep -c '÷ [0-9]* = ' out)" = 2000 ]

# Tables are as long as their totals need, and not as long as the limit.
"$PROGRAM" solve 3 6 25 50 75 100 --limit 4294967295 > out
expect_line '^168750000  hard '

code=0
"$PROGRAM" solve 2 4 --targets 7 > out || code=$?
[ "$code" = 1 ]
expect_line "^Can't be made: 7$"
