# What the scripts here share. Each runs the built program, $PROGRAM, and then says what it expects
# of that run. A fault is reported and the script goes on, so it has to end with `exit "$failed"`.
#
# Time limits are in seconds of the processor's time, counting every core's. They're for
# `stet test --thorough --scripts`. Without --thorough, the build is up to twenty times slower.
set -eu

failed=0

# run ARGUMENT...
# Leaves the exit code in $code, the output in the file out, and any message in the file complaint.
run() { run_within "$(ulimit -t)" "$@"; }

# run_within SECONDS ARGUMENT...
run_within() {
  seconds=$1
  shift
  command_line="$*"
  code=0
  (ulimit -t "$seconds"; exec "$PROGRAM" "$@") > out 2> complaint || code=$?
}

# report_fault WHAT_WAS_EXPECTED
report_fault() {
  echo "$command_line: expected $1"
  echo "It exited with $code (time limit: $seconds), and began:"
  head -n 10 out complaint
  failed=1
}

# expect_line PATTERN [EXIT_CODE]
expect_line() {
  [ "$code" = "${2:-0}" ] && grep -qE -- "$1" out ||
    report_fault "exit code ${2:-0} and a line like '$1'"
}

# expect_line_count COUNT PATTERN
expect_line_count() {
  matched=$(grep -cE -- "$2" out || true)
  [ "$code" = 0 ] && [ "$matched" = "$1" ] || report_fault "$1 lines like '$2', and got $matched"
}

# expect_checksum "CHECKSUM SIZE"
expect_checksum() {
  printed=$(cksum < out)
  [ "$code" = 0 ] && [ "$printed" = "$1" ] || report_fault "the checksum $1, and got $printed"
}

# expect_complaint EXIT_CODE MESSAGE
expect_complaint() {
  [ "$code" = "$1" ] && [ ! -s out ] && [ "$(cat complaint)" = "make-target: $2" ] ||
    report_fault "exit code $1, no output and the message '$2'"
}

# expect_shortage "only 3 puzzles"
expect_shortage() { expect_complaint 1 "these cards have $1 of that kind"; }

# expect_to_give_up "0 of the 10"
expect_to_give_up() {
  advice="there may be more (widen the lesson, or see --keep-looking)"
  expect_complaint 1 "gave up after finding $1 puzzles; $advice"
}
