#!/bin/sh
# Retunes tours whose acts are never on together, in the built program.
set -eu
. "$(dirname "$0")/helpers.sh"

# Each run needs about a second. Going over the whole tour for each move would take minutes.
ulimit -t 15

# Prints a plan of $1 acts with $2 microphones each, all of which TV has pushed off their channels.
# $3 is how they're kept apart, as for never_together. There may also be a cast of $4, which is
# scattered above the TV and is kept apart from the acts in the same way.
displaced_tour() {
  clearances
  echo "blocked tv 470 MHz to 494 MHz"
  awk -v acts="$1" -v size="$2" -v cast="${4:-0}" -v seed=0 "$plan_functions"'BEGIN {
    for (m = 0; m < cast; m++) print "mic cast" m, 502000 + 25 * random_below(7680), "kHz cast"
    if (cast > 0) print "tuning cast 502 MHz to 694 MHz step 25 kHz"
    for (a = 0; a < acts; a++) {
      for (m = 0; m < size; m++) print "mic a" a "m" m, 470000 + 25 * random_below(960), "kHz act" a
      print "tuning act" a, "470 MHz to 530 MHz step 25 kHz"
    }
  }'
  never_together "$3" ${4:+cast} $(act_names "$1")
}

# Each of the first $1 acts has to have got just the moves that it gets in a plan of its own.
expect_own_moves() {
  grep -v '^never-together' tour.plan > unlisted.plan
  for act in $(seq 0 $(($1 - 1))); do
    grep -E "^(clearance|blocked|mic host) | act$act( |\$)" unlisted.plan > act.plan
    expect_exit '[01]' retune act.plan > alone
    grep '^move ' alone > expected
    grep "^move a${act}m" retuned | cmp - expected
  done
}

# The two checksums are those of the whole outputs that the owner gave for these plans, so they
# don't come from this program. They're cases 7 and 8 in `git show f17bebc:ticket.jsonl`.
echo "60 acts of 10"
displaced_tour 60 10 line > tour.plan
expect_exit 0 retune tour.plan > retuned
[ "$(head -n 1 retuned)" = "move a12m5 from 481.500 to 494.550 MHz, which clears 21" ]
[ "$(grep -c '^move ' retuned)" = 600 ]
[ "$(cksum < retuned)" = "2517346684 32961" ]

echo "10 acts of 8, and a cast of 44 in which one has room"
displaced_tour 10 8 line 44 > tour.plan
expect_exit 1 retune tour.plan > retuned
[ "$(head -n 1 retuned)" = "move cast26 from 670.500 to 691.700 MHz, which clears 16" ]
[ "$(cksum < retuned)" = "3122608143 59261" ]

echo "10 acts of 8, and a cast of 80 with no room"
{ displaced_tour 10 8 line 80; echo "locked cast"; } > tour.plan
expect_exit 1 retune tour.plan > locked
displaced_tour 10 8 line 80 > tour.plan
expect_exit 1 retune tour.plan > retuned
[ "$(grep -c '^move ' retuned)" = 80 ]
grep -v '^No room for cast0, cast1, ' retuned | cmp - locked

# However a tour is divided and written down, its acts don't hold each other up. Nor does a host who
# is on with all of them.
for size in 10 4 1; do
  acts=$((600 / size))
  for apart in line pairs; do
    echo "$acts acts of $size and a host, kept apart by $apart"
    { displaced_tour "$acts" "$size" "$apart"; echo "mic host 495 MHz"; } > tour.plan
    expect_exit 0 retune tour.plan > retuned
    expect_own_moves "$acts"
  done
done

# Nor do any that have no room, whatever the reason and however many moves the others make.
for reason in crowding tv; do
  for apart in line pairs; do
    echo "60 acts of 10, a host and a cast with no room for $reason, kept apart by $apart"
    case $reason in
      crowding) displaced_tour 60 10 "$apart" 80 ;;
      tv) displaced_tour 60 10 "$apart" 40; echo "blocked tv2 502 MHz to 694 MHz" ;;
    esac > tour.plan
    echo "mic host 495 MHz" >> tour.plan
    expect_exit 1 retune tour.plan > retuned
    grep -q '^No room for ' retuned
    expect_own_moves 60
  done
done
