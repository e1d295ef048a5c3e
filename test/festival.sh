#!/bin/sh
# Runs the built program on a festival of 200 microphones, which has about 100,000 clashes.
set -eu
. "$(dirname "$0")/helpers.sh"

{
  clearances
  echo "never-together act0 act1"
  awk -v seed=1 "$plan_functions"'BEGIN {
    for (i = 0; i < 200; i++) {
      print "mic act" i % 5 "-" i, 470000 + 5 * random_below(45000), "kHz", "act" i % 5
    }
  }'
} > festival.plan

expect_exit 1 check festival.plan > listed
total=$(count_clashes listed)
[ "$total" -gt 50000 ]

# Every sum adds up. Without its decimal points, a line is in whole kilohertz.
tr -d . < listed | awk '/^(pair|triple): / {
  sum = 0; factor = 1
  for (i = 2; $i != "="; i++) {
    if ($i == "+") factor = 1
    else if ($i == "-") factor = -1
    else if ($(i + 1) == "x") factor *= $i
    else if ($i ~ /^[0-9]+$/) sum += factor * $i
  }
  if (sum != $(i + 1)) { print "wrong: " $0; exit 1 }
}'

# The two acts that are never on together are never in one clash.
[ "$(grep act0- listed | grep -c act1-)" = 0 ]

# The order of the plan's lines changes nothing in the report.
sort -r festival.plan > reordered.plan
expect_exit 1 check reordered.plan > reordered
cmp listed reordered

# The best removal clears as many as it says, and leaves just the clashes that it had no part in.
best=$(tail -n 1 listed | grep -o 'act[0-9]-[0-9]*' | head -n 1)
clears=$(tail -n 1 listed | sed 's/.* clears \(.*\) of .*/\1/' | tr -d ,)
expect_exit 1 check festival.plan --without "$best" > fewer
[ "$(count_clashes fewer)" = $((total - clears)) ]
grep needs listed | grep -vw -- "$best" > expected
grep needs fewer | cmp - expected

expect_exit 1 compare festival.plan > compared
grep -q 'not clean, as the old check said' compared
