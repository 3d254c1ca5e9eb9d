#!/bin/sh
# The time that the built program, $PROGRAM, takes has to grow about in step with its practice list.
set -eu

printf '%s\n' 'cue 1900 620' 'red 2950 1010' 'red2 2600 950' 'blue 2380 850' 'pink 2790 860' > cloth
{ echo 'table 3569 1778' && cat cloth; } > table

# Prints the program's own processor time for each position that's listed, in nanoseconds. A busy
# machine changes that much less than the time on the clock.
time_per_position() {
  runs=$1
  shift
  (for _ in $(seq "$runs"); do "$PROGRAM" "$@" || exit; done > out && times > spent) || return
  awk -F '[ms ]+' -v positions="$(grep -c '^    cue ' out)" \
    'NR == 2 { printf "%d\n", (60 * $1 + $2) * 1e9 / positions }' spent
}

# The second list is 16 times as long as the first, and a position may take up to 3 times as long.
expect_steady() {
  count=$1
  shift
  short=$(time_per_position 16 "$@" --step 20 --count "$((count / 16))")
  long=$(time_per_position 1 "$@" --step 5 --count "$count")
  echo "$*: $short ns for each position in a short list, and $long ns in a long one"
  [ "$long" -le "$((3 * short))" ]
}

expect_steady 1000000 table red --within 5000
expect_steady 1000000 table red --within 5000 --any --round 4
expect_steady 1000000 cloth red --within 1400 --svg shot.svg

# Here the count cuts a list short, while the search goes on for the others.
expect_steady 128000 table red --within 5000
