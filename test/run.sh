#!/bin/sh
# Tests the output and exit codes of the built program, $PROGRAM. It runs in an empty folder.
set -eu

# Runs a command, saves what it prints in the files out and err, and checks its exit code.
expect_exit() {
  expected_code=$1
  shift
  code=0
  "$@" > out 2> err || code=$?
  if [ "$code" != "$expected_code" ]; then
    echo "$*: expected exit code $expected_code, but got $code: $(cat err)"
    exit 1
  fi
}

expect_text() {
  grep -qF -- "$2" "$1" || { echo "expected '$2' in $1, but got: $(cat "$1")"; exit 1; }
}

cat > empty.otio <<'END'
{"OTIO_SCHEMA": "Timeline.1", "name": "Empty", "global_start_time": {"value": 0, "rate": 25},
 "tracks": {"OTIO_SCHEMA": "Stack.1"}}
END
expect_exit 0 "$PROGRAM" empty.otio lists
expect_text lists/cuts.edl 'TITLE: Empty'

expect_exit 3 "$PROGRAM" empty.otio lists
expect_text err "weren't saved"

expect_exit 2 "$PROGRAM" missing lists
expect_text err 'no such file or folder'

expect_exit 0 "$PROGRAM" --help
expect_text out usage
