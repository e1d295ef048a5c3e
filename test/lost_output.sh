#!/bin/sh
# Runs the built program with a standard output that can't be written.
set -eu
. "$(dirname "$0")/helpers.sh"

[ -w /dev/full ] || { echo "there's no /dev/full" > "$SKIP_FILE"; exit 0; }

{ clearances; echo "mic a 600 MHz"; } > clean.plan
{ cat clean.plan; echo "mic b 600.1 MHz"; } > clash.plan

# Runs the program, which has to say once that its output was lost.
expect_lost() {
  echo "$*" >&2
  expect_exit 101 "$@"
  [ "$(grep -cxF "The program couldn't write its standard output." err)" = 1 ]
}

for command in check compare retune; do
  expect_lost "$command" clean.plan > /dev/full
  expect_lost "$command" clash.plan > /dev/full
  expect_lost "$command" clash.plan >&-
done

expect_lost compare missing.plan clash.plan > /dev/full
grep -qF 'missing.plan: no such file' err

# A plan that was saved stays saved.
expect_lost retune clash.plan --save new.plan > /dev/full
cmp clash.plan new.plan

# A refusal has no report to lose.
expect_exit 2 check missing.plan > /dev/full

# Runs the program, which has to stop quietly. A failure on the left of a pipe doesn't stop this
# script, so a pass leaves the file passed, for the caller to remove.
expect_closed_pipe() {
  expect_exit 141 "$@"
  [ ! -s err ] && touch passed
}

# This report is longer than a pipe holds, so it's still being written when the pipe is closed.
{ clearances; seq 30 | awk '{ print "mic m" $1, 600 + $1, "MHz" }'; } > long.plan
for command in check retune; do
  expect_closed_pipe "$command" long.plan | head -n 1 > first
  rm passed
done

# It's the same for a short report, if SIGPIPE is ignored as it is under some service managers.
(
  trap '' PIPE
  while echo filler 2> /dev/null; do :; done
  expect_closed_pipe check clash.plan
) | true
rm passed

# The disk may also fill up at any point of a report. The limit is in blocks of 512 bytes.
expect_exit 1 check long.plan > whole
last_block=$((($(wc -c < whole) - 1) / 512))
for blocks in 1 16 128 $((last_block / 2)) "$last_block"; do
  for command in check retune; do
    (ulimit -f "$blocks"; expect_lost "$command" long.plan > part 2> log) || { cat log; exit 1; }
  done
done
