#!/bin/sh
# Runs the built program on a tour of 600 microphones, whose 60 acts take turns on ten channels.
set -eu

# It needs under a second of processor time. Trying mixes that are never on together takes minutes.
ulimit -t 20

awk 'BEGIN {
  print "clearance spacing 300 kHz\nclearance pair 100 kHz\nclearance triple 50 kHz"
  split("0 1 6 10 23 26 34 41 53 55", channel)
  for (act = 0; act < 60; act++) {
    acts = acts " act" act
    for (i = 1; i <= 10; i++) print "mic m" act "-" i, 606000 + 400 * channel[i], "kHz", "act" act
  }
  print "never-together" acts
}' > tour.plan

"$PROGRAM" check tour.plan > listed
[ "$(cat listed)" = "Clean: no clashes among 600 microphones." ]
