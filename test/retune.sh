#!/bin/sh
# Retunes plans in the built program, and checks its moves against what `check` says before and
# after. Most have forty scattered microphones with 5,000 frequencies each, and the last is a tour
# of 600 with spares.
set -eu
. "$(dirname "$0")/helpers.sh"

# Each run has to take under ten seconds.
ulimit -t 10

# Prints a plan whose pair and triple clearances are $1 kHz. The first $2 microphones are under so
# many bands that they always have the most clashes and no room, so every move tries them first.
# The rest then start under one band, so each of them has to move.
scattered() {
  clearances "$1" "$1"
  awk -v stuck="$2" -v seed=1 "$plan_functions"'BEGIN {
    print "never-together m38 m39\nnever-together m37 act0"
    for (i = 0; i < stuck * 5; i++) print "blocked tv" i, "470 MHz to 595 MHz"
    if (stuck > 0) print "blocked house 596 MHz to 659 MHz"
    for (i = 0; i < 40; i++) {
      is_mover = stuck > 0 && i >= stuck
      low = is_mover ? 596000 : 470000
      print "mic m" i, low + 25 * random_below(is_mover ? 2500 : 5000), "kHz", "act" i % 5
      print "tuning m" i, low, "kHz to", low + 25 * 4999, "kHz step 25 kHz"
    }
  }'
}

# Gives each microphone of the plan on standard input a spare, with the same group and tuning.
with_spares() {
  awk '{ print }
    $1 == "mic" { print "never-together", $2, $2 "-spare" }
    $1 == "mic" || $1 == "tuning" { $2 = $2 "-spare"; print }'
}

# Retunes old.plan, and checks the moves and the saved plan. It has to exit with $1, make at least
# $2 moves, and split just $3 pairs, or none if that's left out.
expect_sound_retuning() {
  rm -f new.plan
  expect_exit 1 check old.plan > before
  expect_exit "$1" retune old.plan --save new.plan > retuned
  moves=$(count_lines '^move ' retuned)
  echo "$moves moves, from $(count_clashes before) clashes to $(count_clashes retuned)"
  [ "$moves" -ge "$2" ]
  [ "$(count_lines '^Split pair: ' retuned)" = "${3:-0}" ]

  expect_exit "$1" check new.plan > checked
  grep -vE '^(move|Split pair:|No room for) ' retuned | cmp - checked

  # The moves clear as many as they say, create none, and change one line each.
  cleared=$(tr -d , < retuned | awk '/^move / { sum += $NF } END { print sum + 0 }')
  [ "$(count_clashes checked)" = $(($(count_clashes before) - cleared)) ]
  [ "$(grep needs checked | grep -cvxFf before)" = 0 ]
  [ "$(diff old.plan new.plan | grep -c '^>')" = "$moves" ]

  sort -r old.plan > reordered.plan
  expect_exit "$1" retune reordered.plan > reordered
  cmp reordered retuned
}

scattered 25 0 > old.plan
expect_sound_retuning 0 10

scattered 100 0 > old.plan
expect_sound_retuning 1 0

scattered 25 20 > old.plan
expect_sound_retuning 1 20

# Each microphone that's picked takes its spare, so no pair is split.
scattered 25 0 | grep -v never-together | with_spares > old.plan
expect_sound_retuning 0 20
[ $((2 * $(grep -c '^move .* with ' retuned))) = "$moves" ]
[ -z "$(awk '$1 == "mic" { sub(/-spare/, ""); print }' new.plan | sort | uniq -u)" ]

# If the first spare to go is locked instead, that pair is split.
echo "locked $(awk '/^move .* with / { print $2; exit }' retuned)" >> old.plan
expect_sound_retuning 0 20 1

# Sixty acts share ten channels, whose microphones are also listed by name. Only one act has any
# clashes, so nearly every move is a spare's that clears none, and mustn't cost a whole check.
clearances 25 25 > old.plan
awk "$plan_functions"'BEGIN {
  for (channel = 1; channel <= 10; channel++) {
    khz = 470000 + 1000 * clean_offset(channel - 1)
    if (channel <= 3) print "mic guest" channel, khz + 100, "kHz act0"
    names = ""
    for (act = 0; act < 60; act++) {
      print "mic a" act "m" channel, khz, "kHz act" act
      names = names " a" act "m" channel
    }
    print "never-together" names
  }
  for (act = 0; act < 60; act++) print "tuning act" act, "470 MHz to 595 MHz step 25 kHz"
}' >> old.plan
never_together line $(act_names 60) >> old.plan
expect_sound_retuning 0 180
