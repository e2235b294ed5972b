#!/bin/sh
# Tests the output and exit codes of the built program, $PROGRAM. It runs in an empty folder.
set -eu

# Runs a command, saves what it prints in the files out and err, and checks its exit code.
expect_exit() {
  expected_code=$1
  shift
  code=0
  "$@" > out 2> err || code=$?
  if [ "$code" != "$expected_code" ]; then
    echo "$*: expected exit code $expected_code, but got $code: $(cat err)"
    exit 1
  fi
}

expect_text() {
  grep -qF -- "$2" "$1" || { echo "expected '$2' in $1, but got: $(cat "$1")"; exit 1; }
}

printf 'id,title,price\na,Spaghetti No. 5 500g,1.50\n' > in
expect_exit 0 "$PROGRAM" labels in
expect_text out '$3.00/kg'

printf 'id,title,price\na,Rice 1kg,-1\n' > negative
expect_exit 1 "$PROGRAM" labels negative
expect_text err "can't be negative"

expect_exit 2 "$PROGRAM" labels missing
expect_text err 'no such file or folder'

expect_exit 0 "$PROGRAM" --help
expect_text out usage
