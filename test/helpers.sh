# What the scripts in this folder share. Each of them starts in an empty folder, with the built
# program in $PROGRAM. This file has no #! line, so that it isn't run as a test itself.

# Runs the program with the arguments after $1. Its exit code has to match the pattern $1, such as
# 0 or '[01]'. What it says on standard error goes to the file err.
expect_exit() {
  expected_code=$1
  shift
  code=0
  "$PROGRAM" "$@" 2> err || code=$?
  case $code in
    $expected_code) ;;
    *) echo "$*: expected exit code $expected_code, but got $code: $(cat err)" >&2; exit 1 ;;
  esac
}

# Prints how many lines of the file $2 match the pattern $1, which may be none.
count_lines() { grep -cE -- "$1" "$2" || [ $? = 1 ]; }

# Prints how many clashes the report in the file $1 lists.
count_clashes() { count_lines '^(spacing|pair|triple|blocked): ' "$1"; }

# Prints a plan's clearances. $1 and $2 may give other pair and triple clearances, in kHz.
clearances() {
  printf 'clearance %s %s kHz\n' spacing 300 pair "${1:-100}" triple "${2:-50}"
}

# Prints the names of $1 acts, from act0 up.
act_names() { seq -f 'act%.0f' 0 $(($1 - 1)); }

# Prints the lines that keep the names after $1 apart: one for all of them if $1 is "line", or one
# for each two if it's "pairs".
never_together() {
  how=$1
  shift
  case $how in
    line) echo "never-together $*" ;;
    pairs) echo "$*" | awk '{
      for (i = 2; i <= NF; i++) for (j = 1; j < i; j++) print "never-together", $i, $j
    }' ;;
  esac
}

# Functions for the awk programs that print plans.
plan_functions='
  # The same seed gives the same numbers in every awk, which rand() does not.
  function random_below(limit) {
    seed = (seed * 75 + 74) % 65537
    return seed % limit
  }

  # Where channel 0 to 9 is, in steps above the first. These are the marks of a Golomb ruler: no two
  # pairs of them are the same distance apart, so no 2A - B or A + B - C lands on another.
  function clean_offset(channel,    marks) {
    split("0 1 6 10 23 26 34 41 53 55", marks)
    return marks[channel + 1]
  }
'
