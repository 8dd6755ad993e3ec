#!/bin/sh
# Asks the built program for sheets that it could look for in vain for minutes or years.
set -eu

# Five seconds on four cores are 20 of the processor's. That's with `stet test --thorough`. Without
# it, the build is up to twenty times slower.
worksheet() {
  code=0
  (ulimit -t 20; exec "$PROGRAM" worksheet "$@" --seed 1) > out 2> complaint || code=$?
}

expect_to_give_up() {
  found=$1
  shift
  worksheet "$@"
  advice="there may be more (widen the lesson, or see --keep-looking)"
  [ "$code" = 1 ] && [ ! -s out ] &&
    [ "$(cat complaint)" = "make-target: gave up after finding $found puzzles; $advice" ] ||
    { echo "worksheet $*: expected $found, but it exited with $code"; cat complaint; failed=1; }
}

failed=0

expect_to_give_up "0 of the 10" 1-100 --ops add,subtract --limit 10000 --targets 1000
expect_to_give_up "0 of the 10" 1-100 --teach multiply --grade easy --targets 97 --limit 2000
expect_to_give_up "0 of the 10" 1-1000 --limit 1000 --teach divide --targets 600-1000 --grade easy

exit "$failed"
