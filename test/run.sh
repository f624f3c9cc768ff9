#!/bin/sh
# Tests the output and exit codes of the built program, $PROGRAM. It runs in an empty folder.
set -eu

# Runs a command, saves what it prints in the files out and err, and checks its exit code.
expect_exit() {
  expected_code=$1
  shift
  code=0
  "$@" > out 2> err || code=$?
  if [ "$code" != "$expected_code" ]; then
    echo "$*: expected exit code $expected_code, but got $code: $(cat err)"
    exit 1
  fi
}

expect_text() {
  grep -qF -- "$2" "$1" || { echo "expected '$2' in $1, but got: $(cat "$1")"; exit 1; }
}

printf 'machine,shift,result\nM1,night,fail\nM1,day,pass\nM2,night,pass\n' > parts.csv
expect_exit 0 "$PROGRAM" --min-parts 1 --min-failures 1 parts.csv
expect_text out '1. machine=M1 + shift=night'

# A named pipe can only be opened once, and a redirected file has no name to be opened by.
mv out from_file
mkfifo pipe
cat parts.csv > pipe &
expect_exit 0 "$PROGRAM" --min-parts 1 --min-failures 1 pipe
cmp out from_file
expect_exit 0 "$PROGRAM" --min-parts 1 --min-failures 1 < parts.csv
cmp out from_file

if [ -w /dev/full ]; then
  expect_exit 3 sh -c '"$PROGRAM" parts.csv > /dev/full'
  expect_text err 'the output is incomplete'
fi

printf 'machine,result\nM\377,fail\n' > latin1.csv
expect_exit 1 "$PROGRAM" latin1.csv
expect_text err "isn't UTF-8"

expect_exit 2 "$PROGRAM" missing
expect_text err 'no such file or folder'

expect_exit 0 "$PROGRAM" --help
expect_text out usage
expect_text out '--not-missing WORD'
expect_text out '#DIV/0!'
expect_text out 'badparts --causes --top 3'
expect_text out '--only COLUMN=VALUE'
expect_text out 'badparts --only machine=M03'
