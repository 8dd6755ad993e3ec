#!/bin/sh
# Checks surveys and long sheets of real decks against figures that came from somewhere else.
. "$(dirname "$0")/helpers.sh"

television_deck="1-10 1-10 25 50 75 100"

# The numbers round of Countdown is known to have 10,871,986 games that can be solved, with targets
# from 100 to 999. In 3,982 of them the target is the card 100, which is no puzzle.
run survey $television_deck --hand 6 --targets 100-999 --limit 100000
expect_line '^Hands of 6 cards: 13,243$'
expect_line '^All hands +10,868,004 '

run survey 1-100
expect_line '^Hands of 4 cards: 3,921,225$'

# These figures and the sheet below are from the general tables, before the faster ones were written.
run survey 1-20 1-20 25 50 75 100 --hand 6 --limit 1000 --teach divide
expect_line '^12 13 25 50 75 100 +732 +3 +29 +700$'
expect_line '^All hands +11,137,188 +25,477 +172,902 +10,938,809$'

run survey 1-100 --teach divide
expect_line '^5 10 45 90 +54 +3 +23 +28$'
expect_line '^All hands +21,224,540 +917,903 +7,058,223 +13,248,414$'

run survey 1-50 --hand 5 --ops add,subtract --teach subtract
expect_line '^28 36 39 41 48 +74 +10 +30 +34$'
expect_line '^All hands +91,505,600 +16,900,362 +36,086,425 +38,518,813$'

division="$television_deck --hand 6 --limit 1000 --teach divide --seed 1"
run worksheet $division --count 12000
expect_checksum "1316053462 3092097"

# Every question is labeled, and every answer divides.
run worksheet $division --count 2000
expect_line_count 2000 'needs ÷\)$'
expect_line_count 2000 '÷ [0-9]* = '

exit "$failed"
