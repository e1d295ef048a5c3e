#!/bin/sh
# Runs the built program on tours of 600 microphones, whose acts take turns on the same channels.
set -eu
. "$(dirname "$0")/helpers.sh"

# Each run needs about a second. Trying the mixes that are never on together would take minutes.
ulimit -t 20

# Prints a clean plan of $1 acts with $2 microphones each. $3 is how they're kept apart: by one
# line, by a line for each two acts ("pairs"), or by a line for each two microphones ("mics").
sharing_tour() {
  clearances
  awk -v acts="$1" -v size="$2" -v apart="$3" "$plan_functions"'BEGIN {
    for (i = 0; i < acts * size; i++) {
      print "mic m" i, 606000 + 400 * clean_offset(i % size), "kHz", "act" int(i / size)
      for (j = 0; apart == "mics" && j < i - i % size; j++) print "never-together m" i, "m" j
    }
  }'
  [ "$3" = mics ] || never_together "$3" $(act_names "$1")
}

host='mic host 606.050 MHz'
for size in 10 4 1; do
  acts=$((600 / size))
  { sharing_tour 1 "$size" pairs; echo "$host"; } > act.plan
  expect_exit 1 check act.plan > listed
  each=$(count_clashes listed)
  [ "$each" -gt 0 ]

  for apart in line pairs mics; do
    echo "$acts acts of $size, kept apart by $apart"
    sharing_tour "$acts" "$size" "$apart" > tour.plan
    expect_exit 0 check tour.plan > listed
    [ "$(cat listed)" = "Clean: no clashes among 600 microphones." ]

    # A host who is always on has the same clashes with every act.
    echo "$host" >> tour.plan
    expect_exit 1 check tour.plan > listed
    [ "$(count_clashes listed)" = $((acts * each)) ]
  done
done
