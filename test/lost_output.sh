#!/bin/sh
# Runs the built program with a standard output that can't be written.
set -eu

[ -w /dev/full ] || { echo "there's no /dev/full" > "$SKIP_FILE"; exit 0; }

clearances='clearance spacing 300 kHz
clearance pair 100 kHz
clearance triple 50 kHz'
printf '%s\nmic a 600 MHz\n' "$clearances" > clean.plan
printf '%s\nmic a 600 MHz\nmic b 600.1 MHz\n' "$clearances" > clash.plan

# The last run has to have exited with $1.
expect_code() {
  [ "$code" = "$1" ] || { echo "expected exit code $1, but got $code: $(cat err)" >&2; exit 1; }
}

# Runs the program, which has to say once that its output was lost.
expect_lost() {
  echo "$*" >&2
  code=0
  "$PROGRAM" "$@" 2> err || code=$?
  expect_code 101
  [ "$(grep -cxF "The program couldn't write its standard output." err)" = 1 ]
}

for command in check compare retune; do
  expect_lost "$command" clean.plan > /dev/full
  expect_lost "$command" clash.plan > /dev/full
  expect_lost "$command" clash.plan >&-
done

expect_lost compare missing.plan clash.plan > /dev/full
grep -qF 'missing.plan: no such file' err

# A plan that was saved stays saved.
expect_lost retune clash.plan --save new.plan > /dev/full
cmp clash.plan new.plan

# A refusal has no report to lose.
code=0
"$PROGRAM" check missing.plan > /dev/full 2> err || code=$?
expect_code 2

# This report is longer than a pipe holds, so it's still being written when the pipe is closed.
{ echo "$clearances"; seq 30 | awk '{ print "mic m" $1, 600 + $1, "MHz" }'; } > long.plan
for command in check retune; do
  { "$PROGRAM" "$command" long.plan 2> err || echo $? > code; } | head -n 1 > first
  code=$(cat code)
  expect_code 141
  [ ! -s err ]
done

# It's the same for a short report, if SIGPIPE is ignored as it is under some service managers.
(
  trap '' PIPE
  while echo filler 2> /dev/null; do :; done
  "$PROGRAM" check clash.plan 2> err || echo $? > short_code
) | true
code=$(cat short_code)
expect_code 141
[ ! -s err ]

# The disk may also fill up at any point of a report. The limit is in blocks of 512 bytes.
"$PROGRAM" check long.plan > whole || [ $? = 1 ]
last_block=$((($(wc -c < whole) - 1) / 512))
for blocks in 1 16 128 $((last_block / 2)) "$last_block"; do
  for command in check retune; do
    (ulimit -f "$blocks"; expect_lost "$command" long.plan > part 2> log) || { cat log; exit 1; }
  done
done
