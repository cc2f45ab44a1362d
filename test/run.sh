#!/bin/sh
# Tests the output and exit codes of the built program, $PROGRAM. It runs in an empty folder.
set -eu
. "$(dirname "$0")/helpers.sh"

# Runs a command, saves what it prints in the files out and err, and checks its exit code.
expect_exit() {
  expected_code=$1
  shift
  code=0
  "$@" > out 2> err || code=$?
  [ "$code" = "$expected_code" ] ||
    fail "$*: expected exit code $expected_code, but got $code: $(cat err)"
}

expect_text() {
  grep -qF -- "$2" "$1" || fail "expected '$2' in $1, but got: $(cat "$1")"
}

printf 'WINGRAW1' > cut.raw
expect_exit 1 "$PROGRAM" develop cut.raw picture.ppm
expect_text err "it's truncated"
test ! -e picture.ppm

expect_exit 2 "$PROGRAM" develop missing picture.ppm
expect_text err 'no such file or folder'

expect_exit 0 "$PROGRAM" --help
expect_text out usage
