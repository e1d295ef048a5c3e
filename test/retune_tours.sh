#!/bin/sh
# Retunes tours whose acts are never on together, in the built program.
set -eu

# Each run needs about a second. Going over the whole tour for each move would take minutes.
ulimit -t 15

# Prints a plan of $1 acts with $2 microphones each, all of which TV has pushed off their channels.
tour() {
  awk -v acts="$1" -v size="$2" 'BEGIN {
    print "clearance spacing 300 kHz\nclearance pair 100 kHz\nclearance triple 50 kHz"
    print "blocked tv 470 MHz to 494 MHz"
    for (a = 0; a < acts; a++) {
      for (m = 0; m < size; m++) {
        seed = (seed * 75 + 74) % 65537
        print "mic a" a "m" m, 470000 + 25 * (seed % 960), "kHz act" a
      }
      print "tuning act" a, "470 MHz to 530 MHz step 25 kHz"
      all = all " act" a
    }
    print "never-together" all
  }'
}

# Retunes tour.plan into the file retuned. The exit code has to be $1.
retune() {
  code=0
  "$PROGRAM" retune tour.plan > retuned || code=$?
  [ "$code" = "$1" ] || { echo "expected exit code $1, but got $code"; exit 1; }
}

echo "60 acts of 10"
tour 60 10 > tour.plan
retune 0
[ "$(head -n 1 retuned)" = "move a12m5 from 481.500 to 494.550 MHz, which clears 21" ]
[ "$(grep -c '^move ' retuned)" = 600 ]
[ "$(cksum < retuned)" = "2517346684 32961" ]
