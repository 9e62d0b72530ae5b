#!/bin/sh
set -eu
# Tries the built program, $PROGRAM, on real files and streams. It runs in an empty folder.

expect_exit() {
  expected_code=$1
  shift
  code=0
  "$@" 2> err || code=$?
  if [ "$code" != "$expected_code" ]; then
    echo "$*: expected exit code $expected_code, but got $code: $(cat err)" >&2
    exit 1
  fi
}

expect_text() {
  grep -qF -- "$2" "$1" || { echo "expected '$2' in $1, but got: $(cat "$1")"; exit 1; }
}

printf 'From ann Mon Jan  4 10:00:00 2027\nFrom: ann@example.org\n\nFrom here, no.\n' > unix.mbox
awk '{ printf "%s\r\n", $0 }' unix.mbox | expect_exit 0 "$PROGRAM" unix.mbox - > out
expect_text out 'From here, no.'
expect_text err '2 read, 1 merged'

expect_exit 2 "$PROGRAM" missing
expect_text err 'no such file or folder'

if [ -w /dev/full ]; then
  expect_exit 3 "$PROGRAM" unix.mbox > /dev/full
fi
