#!/bin/sh
# Tests the output and exit codes of the built program, $PROGRAM. It runs in an empty folder.
set -eu

orbits=$(dirname "$0")/../orbits

# Runs a command, saves what it prints in the files out and err, and checks its exit code.
expect_exit() {
  expected_code=$1
  shift
  code=0
  "$@" > out 2> err || code=$?
  if [ "$code" != "$expected_code" ]; then
    echo "$*: expected exit code $expected_code, but got $code: $(cat err)"
    exit 1
  fi
}

expect_line() {
  grep -qE -- "$2" "$1" || { echo "expected '$2' in $1, but got: $(cat "$1")"; exit 1; }
}

expect_exit 0 "$PROGRAM" "$orbits/planets.txt" "$orbits/parents.txt"
expect_line out '^1P/Halley +Earth +0\.06'

echo 'comet 2I/Borisov q=2.007 e=3.357 i=44.05 node=308.15 peri=209.12' > open
expect_exit 1 "$PROGRAM" "$orbits/planets.txt" open
expect_line err 'open, line 1: .* ellipse'

# A pipe and a redirected file are read in different ways.
printf 'comet Cut q=0.5 e=0.9 i=10 node=20 peri=3' > cut
expect_exit 0 "$PROGRAM" "$orbits/planets.txt" - < cut
expect_line err 'standard input, line 1: .* cut short'
cat "$orbits/planets.txt" cut | expect_exit 0 "$PROGRAM"
expect_line err 'standard input, line 10: .* cut short'

expect_exit 2 "$PROGRAM" missing
expect_line err 'no such file or folder'

expect_exit 0 "$PROGRAM" --help
expect_line out usage
