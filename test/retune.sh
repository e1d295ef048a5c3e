#!/bin/sh
# Retunes forty scattered microphones with 5,000 frequencies each, in the built program.
set -eu

# Each run has to take under ten seconds.
ulimit -t 10

# Prints a plan whose pair and triple clearances are $1 kHz. The first $2 microphones are under so
# many bands that they always have the most clashes and no room, so every move tries them first.
# The rest then start under one band, so each of them has to move.
scattered() {
  awk -v clearance="$1" -v stuck="$2" 'BEGIN {
    print "clearance spacing 300 kHz"
    print "clearance pair", clearance, "kHz\nclearance triple", clearance, "kHz"
    print "never-together m38 m39\nnever-together m37 act0"
    for (i = 0; i < stuck * 5; i++) print "blocked tv" i, "470 MHz to 595 MHz"
    if (stuck > 0) print "blocked house 596 MHz to 659 MHz"
    seed = 1
    for (i = 0; i < 40; i++) {
      seed = (seed * 75 + 74) % 65537
      is_mover = stuck > 0 && i >= stuck
      low = is_mover ? 596000 : 470000
      print "mic m" i, low + 25 * (seed % (is_mover ? 2500 : 5000)), "kHz", "act" i % 5
      print "tuning m" i, low, "kHz to", low + 25 * 4999, "kHz step 25 kHz"
    }
  }'
}

# Gives each microphone of the plan on standard input a spare, with the same group and tuning.
with_spares() {
  awk '{ print }
    $1 == "mic" { print "never-together", $2, $2 "-spare" }
    $1 == "mic" || $1 == "tuning" { $2 = $2 "-spare"; print }'
}

count_clashes() { grep -c needs "$1" || true; }

# Retunes a plan, which has to take at least $1 moves, and checks the moves and the saved plan.
retune() {
  rm -f new.plan
  "$PROGRAM" check old.plan > before || [ $? = 1 ]
  code=0
  "$PROGRAM" retune old.plan --save new.plan > retuned || code=$?
  moves=$(grep -c '^move ' retuned || true)
  echo "$moves moves, from $(count_clashes before) clashes to $(count_clashes retuned)"
  [ "$moves" -ge "$1" ]

  checked_code=0
  "$PROGRAM" check new.plan > checked || checked_code=$?
  [ "$code" = "$checked_code" ]
  grep -vE '^(move|No room for) ' retuned | cmp - checked

  # The moves clear as many as they say, create none, and change one line each.
  cleared=$(tr -d , < retuned | awk '/^move / { sum += $NF } END { print sum + 0 }')
  [ "$(count_clashes checked)" = $(($(count_clashes before) - cleared)) ]
  [ "$(grep needs checked | grep -cvxFf before)" = 0 ]
  [ "$(diff old.plan new.plan | grep -c '^>')" = "$moves" ]

  sort -r old.plan > reordered.plan
  { "$PROGRAM" retune reordered.plan || true; } | cmp - retuned
}

scattered 25 0 > old.plan
retune 10

scattered 100 0 > old.plan
retune 0

scattered 25 20 > old.plan
retune 20

# Each microphone that's picked takes its spare, so no pair is split.
scattered 25 0 | grep -v never-together | with_spares > old.plan
retune 20
[ $((2 * $(grep -c '^move .* with ' retuned))) = "$moves" ]
[ -z "$(awk '$1 == "mic" { sub(/-spare/, ""); print }' new.plan | sort | uniq -u)" ]

# Sixty acts share ten channels, whose microphones are also listed by name. Only one act has any
# clashes, so nearly every move is a spare's that clears none, and mustn't cost a whole check.
awk 'BEGIN {
  print "clearance spacing 300 kHz\nclearance pair 25 kHz\nclearance triple 25 kHz"
  split("0 1 6 10 23 26 34 41 53 55", offsets)
  for (channel = 1; channel <= 10; channel++) {
    khz = 470000 + 1000 * offsets[channel]
    if (channel <= 3) print "mic guest" channel, khz + 100, "kHz act0"
    names = ""
    for (act = 0; act < 60; act++) {
      print "mic a" act "m" channel, khz, "kHz act" act
      names = names " a" act "m" channel
    }
    print "never-together" names
  }
  for (act = 0; act < 60; act++) {
    print "tuning act" act, "470 MHz to 595 MHz step 25 kHz"
    acts = acts " act" act
  }
  print "never-together" acts
}' > old.plan
retune 180
