#!/bin/sh
# Tests the output and exit codes of the built program, $PROGRAM. It runs in an empty folder.
set -eu

# Runs a command, saves what it prints in the files out and err, and checks its exit code.
expect_exit() {
  expected_code=$1
  shift
  code=0
  "$@" > out 2> err || code=$?
  if [ "$code" != "$expected_code" ]; then
    echo "$*: expected exit code $expected_code, but got $code: $(cat err)"
    exit 1
  fi
}

expect_text() {
  grep -qF -- "$2" "$1" || { echo "expected '$2' in $1, but got: $(cat "$1")"; exit 1; }
}

expect_exit 0 "$PROGRAM" --help
expect_text out usage

expect_exit 0 "$PROGRAM" layouts
expect_text out 'LOAD continuation'

printf 'JOINT\t1\nLOAD     1      500\n' > in
printf 'JOINT    1\nLOAD     1       500\n' > expected
expect_exit 1 "$PROGRAM" check in
expect_text out 'fx=5000 '
expect_exit 0 "$PROGRAM" repair in repaired
cmp expected repaired

printf 'JOINT\t 7\t\t 6.0\t   3.5\n' > tabbed
expect_exit 0 "$PROGRAM" repair --tabs 4 tabbed untabbed
expect_text untabbed 'JOINT    7       6.0       3.5'

ln -s in link
expect_exit 2 "$PROGRAM" repair in link
expect_text err 'would replace the original'

expect_exit 2 "$PROGRAM" check missing
expect_text err 'no such file or folder'
