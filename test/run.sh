#!/bin/sh
# Tests the output and exit codes of the built program, $PROGRAM. It runs in an empty folder.
set -eu

# Runs a command, saves what it prints in the files out and err, and checks its exit code.
expect_exit() {
  expected_code=$1
  shift
  code=0
  "$@" > out 2> err || code=$?
  if [ "$code" != "$expected_code" ]; then
    echo "$*: expected exit code $expected_code, but got $code: $(cat err)"
    exit 1
  fi
}

expect_text() {
  grep -qF -- "$2" "$1" || { echo "expected '$2' in $1, but got: $(cat "$1")"; exit 1; }
}

cat > leeds.plan <<PLAN
clearance spacing 300 kHz
clearance pair 100 kHz
clearance triple 50 kHz
mic a 600.000 MHz
mic b 601.000 MHz
mic c 603.000 MHz
mic d 604.000 MHz
PLAN

expect_exit 1 "$PROGRAM" check leeds.plan
expect_text out '601.000 (b) + 603.000 (c) - 600.000 (a) = 604.000 MHz'

expect_exit 0 "$PROGRAM" check leeds.plan --without d
expect_text out 'Clean'

expect_exit 1 "$PROGRAM" compare leeds.plan
expect_text out 'The old check wrongly called 1 of 1 plan clean: leeds.plan'

expect_exit 2 "$PROGRAM" check missing.plan
expect_text err 'no such file or folder'

expect_exit 0 "$PROGRAM" --help
expect_text out usage
