#!/bin/sh
# Runs the built program on tours of 600 microphones, whose acts take turns on the same channels.
set -eu

# Each run needs about a second. Trying the mixes that are never on together would take minutes.
ulimit -t 20

# Prints a plan of $1 acts with $2 microphones each. $3 is how they're kept apart: by one line, by a
# line for each two acts, or by a line for each two microphones.
tour() {
  awk -v acts="$1" -v size="$2" -v apart="$3" 'BEGIN {
    print "clearance spacing 300 kHz\nclearance pair 100 kHz\nclearance triple 50 kHz"
    split("0 1 6 10 23 26 34 41 53 55", channel)
    for (i = 0; i < acts * size; i++) {
      print "mic m" i, 606000 + 400 * channel[i % size + 1], "kHz", "act" int(i / size)
      for (j = 0; apart == "mics" && j < i - i % size; j++) print "never-together m" i, "m" j
    }
    for (i = 0; i < acts; i++) {
      all = all " act" i
      for (j = 0; apart == "acts" && j < i; j++) print "never-together act" i, "act" j
    }
    if (apart == "line") print "never-together" all
  }'
}

# Checks a plan that has to have clashes, and prints how many.
count_clashes() {
  code=0
  "$PROGRAM" check "$1" > listed || code=$?
  [ "$code" = 1 ] && grep -c needs listed
}

host='mic host 606.050 MHz'
for size in 10 4 1; do
  acts=$((600 / size))
  { tour 1 "$size" acts; echo "$host"; } > act.plan
  each=$(count_clashes act.plan)

  for apart in line acts mics; do
    echo "$acts acts of $size, kept apart by $apart"
    tour "$acts" "$size" "$apart" > tour.plan
    "$PROGRAM" check tour.plan > listed
    [ "$(cat listed)" = "Clean: no clashes among 600 microphones." ]

    # A host who is always on has the same clashes with every act.
    echo "$host" >> tour.plan
    [ "$(count_clashes tour.plan)" = $((acts * each)) ]
  done
done
