#!/bin/sh
# Tests the output and exit codes of the built program.
set -eu
. "$(dirname "$0")/helpers.sh"

expect_text() {
  grep -qF -- "$2" "$1" || { echo "expected '$2' in $1, but got: $(cat "$1")"; exit 1; }
}

clearances > leeds.plan
cat >> leeds.plan <<PLAN
mic a 600.000 MHz
mic b 601.000 MHz
mic c 603.000 MHz
mic d 604.000 MHz
PLAN

expect_exit 1 check leeds.plan > out
expect_text out '601.000 (b) + 603.000 (c) - 600.000 (a) = 604.000 MHz'

expect_exit 0 check leeds.plan --without d > out
expect_text out 'Clean'

expect_exit 1 compare leeds.plan > out
expect_text out 'The old check wrongly called 1 of 1 plan clean: leeds.plan'

expect_exit 2 check missing.plan > out
expect_text err 'no such file or folder'

expect_exit 0 --help > out
expect_text out usage
