#!/bin/sh
# Tests the output and exit codes of the built program, $PROGRAM. It runs in an empty folder.
set -eu

# Runs a command, saves what it prints in the files out and err, and checks its exit code.
expect_exit() {
  expected_code=$1
  shift
  code=0
  "$@" > out 2> err || code=$?
  if [ "$code" != "$expected_code" ]; then
    echo "$*: expected exit code $expected_code, but got $code: $(cat err)"
    exit 1
  fi
}

expect_text() {
  grep -qF -- "$2" "$1" || { echo "expected '$2' in $1, but got: $(cat "$1")"; exit 1; }
}

printf 'grid\n o..\nrepeat\n rule walk: once\n  o. -> .o\n' > walk
echo ..o > expected
expect_exit 0 "$PROGRAM" run walk --last
diff expected out

# A program that never ends prints its frames as it goes, and stops when nobody is reading.
printf 'grid\n o..\nrepeat\n rule wander: once, rotate\n  o. -> .o\n' > endless
"$PROGRAM" run endless | head -n 100 > out
expect_text out 'Frame 20: wander'

expect_exit 2 "$PROGRAM" run missing
expect_text err 'no such file or folder'

# Writing to this device fails as it does on a full disk.
if [ -c /dev/full ]; then
  expect_exit 101 sh -c '"$PROGRAM" run walk > /dev/full'
  expect_text err "couldn't write"
fi

expect_exit 0 "$PROGRAM" --help
expect_text out usage
