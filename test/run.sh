#!/bin/sh
# Tests the output and exit codes of the built program, $PROGRAM. It runs in an empty folder.
set -eu

# Runs a command, saves what it prints in the files out and err, and checks its exit code.
expect_exit() {
  expected_code=$1
  shift
  code=0
  "$@" > out 2> err || code=$?
  if [ "$code" != "$expected_code" ]; then
    echo "$*: expected exit code $expected_code, but got $code: $(cat err)"
    exit 1
  fi
}

expect_text() {
  grep -qF -- "$2" "$1" || { echo "expected '$2' in $1, but got: $(cat "$1")"; exit 1; }
}

# The example in README.md.
example=$(dirname "$0")/../example/pilot.otio
expect_exit 0 "$PROGRAM" "$example" lists --handles 8
expect_text out '312 frames at 24 fps, 6 events, 2 effects to rebuild, 5 ranges to fetch'
expect_text lists/cuts.edl '002  A002C004 V     D    024 11:00:09:12 11:00:12:00 01:00:03:12 01:00:06:00'
expect_text lists/pulls.csv 'A001C001.mxf,24,10:00:00:00,10:00:05:00,0,120,4,8'
expect_text lists/effects.csv 'FX002,01:00:11:00,01:00:13:00,V1,Running,speed 50%'

# README.md shows lines from each of the lists.
grep -E '^    (00[0-9]  |\* |effect,|FX0|reel,|A00)' "$(dirname "$0")/../README.md" | cut -c5- > shown
cat lists/* > all
[ -s shown ]
if grep -vxFf all shown; then exit 1; fi

# One of these is under the flashback, and the other is disabled.
if grep -E 'A002C005|B001C001' lists/*; then exit 1; fi

expect_exit 3 "$PROGRAM" "$example" lists
expect_text err "weren't saved"

expect_exit 2 "$PROGRAM" missing lists
expect_text err 'no such file or folder'

expect_exit 0 "$PROGRAM" --help
expect_text out usage
