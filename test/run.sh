#!/bin/sh
# Tests the output and exit codes of the built program, $PROGRAM. It runs in an empty folder.
set -eu

# Runs the program, saves what it prints in the files out and err, and checks its exit code.
expect_exit() {
  expected_code=$1
  shift
  code=0
  "$PROGRAM" "$@" > out 2> err || code=$?
  if [ "$code" != "$expected_code" ]; then
    echo "$*: expected exit code $expected_code, but got $code: $(cat err)"
    exit 1
  fi
}

expect_text() {
  grep -qF -- "$2" "$1" || { echo "expected '$2' in $1, but got: $(cat "$1")"; exit 1; }
}

expect_exit 2 check missing
expect_text err 'no such file or folder'

expect_exit 0 --help
expect_text out usage

cat > plant.layout <<'END'
participant governor width 4
participant gauge width 2
field power at 2 size 4 writer governor
field level at 6 size 2 writer gauge
END

expect_exit 1 check plant.layout
expect_text out 'Torn read: gauge can get old and new bytes of power together.'
expect_text out "Lost update: governor can undo gauge's update to level."

expect_exit 0 fix - < plant.layout
expect_text err 'Guard power with power_seq'
mv out fixed.layout
expect_exit 0 check fixed.layout
expect_text out 'power_seq repeats after 32,768 updates.'

if [ -c /dev/full ]; then
  code=0
  "$PROGRAM" fix plant.layout > /dev/full 2> err || code=$?
  [ "$code" = 3 ] || { echo "expected exit code 3 for lost output, but got $code"; exit 1; }
fi
