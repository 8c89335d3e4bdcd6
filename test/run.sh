#!/bin/sh
# Tests the output and exit codes of the built program, $PROGRAM. It runs in an empty folder.
set -eu

# Runs a command, saves what it prints in the files out and err, and checks its exit code.
expect_exit() {
  expected_code=$1
  shift
  code=0
  "$@" > out 2> err || code=$?
  if [ "$code" != "$expected_code" ]; then
    echo "$*: expected exit code $expected_code, but got $code: $(cat err)"
    exit 1
  fi
}

expect_text() {
  grep -qF -- "$2" "$1" || { echo "expected '$2' in $1, but got: $(cat "$1")"; exit 1; }
}

echo '{"pegs": {}, "wires": {}}' > board.json
: > empty.mbox
expect_exit 0 "$PROGRAM" board.json empty.mbox --out new
expect_text new/cut-sheet.csv routed_mm

# Results never replace a folder that has anything in it, least of all the one with the inputs.
expect_exit 3 "$PROGRAM" board.json empty.mbox --out new
expect_exit 3 "$PROGRAM" board.json empty.mbox --out "$PWD"
expect_text board.json pegs

mkdir empty
expect_exit 0 "$PROGRAM" board.json empty.mbox --out empty/
expect_text empty/rejected.csv length_mm

if [ -w /dev/full ]; then
  expect_exit 3 sh -c '"$PROGRAM" board.json empty.mbox --out unseen > /dev/full'
  expect_text err 'the results are saved, but the summary was lost'
  expect_text unseen/board.json pegs
fi

expect_exit 2 "$PROGRAM" missing empty.mbox --out other
expect_text err 'no such file or folder'

expect_exit 0 "$PROGRAM" --help
expect_text out usage
