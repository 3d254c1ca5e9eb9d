#!/bin/sh
# Runs the built program, $PROGRAM, in an empty folder.
set -eu

expect_exit() {
  expected_code=$1
  shift
  code=0
  "$@" > out 2> err || code=$?
  if [ "$code" != "$expected_code" ]; then
    echo "$*: expected exit code $expected_code, but got $code: $(cat err)"
    exit 1
  fi
}

expect_text() {
  grep -qF -- "$2" "$1" || { echo "expected '$2' in $1, but got: $(head -c 2000 "$1")"; exit 1; }
}

expect_places() {
  places=$(awk '/^    cue / { print $2, $3 }' out | sort -u | wc -l)
  [ "$places" -eq "$1" ] || { echo "expected $1 different practice positions, but got $places"; exit 1; }
}

# Pastes each practice position in `out` into the file `break`, and runs the program again with this
# target and any --any. It has to give the access and the most open ball that were listed. Leaves
# the positions in `spots`, each after its access.
paste_positions_back() {
  awk '/access\)$/ { access = substr($2, 2) } /^    cue / { print access, $2, $3, $7 }' out > spots
  while read -r access x y most_open; do
    sed "s/^cue .*/cue $x $y/" break > moved
    expect_exit 0 "$PROGRAM" - "$@" < moved
    if [ "${2-}" = --any ]; then
      expect_text out "any $1: $access access"
      expect_text out "Most open:   $most_open"
    else
      expect_text out "$1: $access access"
    fi
  done < spots
}

expect_one_of_each_access() {
  listed=$(cut -d ' ' -f 1 spots | paste -s -d ' ' -)
  [ "$listed" = 'full partial no' ] || { echo "expected a position of each access, but got: $listed"; exit 1; }
}

# At the break in snooker, the brown, the blue and the pink are all in line with the first red.
{
  echo 'table 3569 1778'
  printf '%s\n' 'cue 600 889' 'yellow 737 597' 'green 737 1181' 'brown 737 889' 'blue 1784 889'
  printf '%s\n' 'pink 2676 889' 'black 3245 889'
  awk 'BEGIN {
    for (row = 0; row < 5; row++)
      for (i = 0; i <= row; i++) print "red" ++n, 2730 + 46 * row, 889 + 27 * (2 * i - row)
  }'
} > break
expect_exit 0 "$PROGRAM" break red1 --svg break.svg
expect_text out 'red1: no access'
expect_text out 'Blockers:    brown, blue, pink'
expect_text break.svg '</svg>'

# The whole table is searched, since nowhere has a view of a red in the middle of the pack.
expect_exit 0 "$PROGRAM" break red5 --within 5000 --step 10
[ "$(grep -c 'none found' out)" = 2 ]

# A practice position can be pasted into the file, and then has the access that it was listed with.
expect_exit 0 "$PROGRAM" break blue --count 1
paste_positions_back blue
expect_one_of_each_access

# The same goes for any red, and the ball that was named is the most open from there.
expect_exit 0 "$PROGRAM" break red --any --count 1
[ "$(grep -c '^  red[0-9]*: ' out)" = 15 ]
paste_positions_back red --any
expect_one_of_each_access

# The same goes for rounded positions. Two of these would change their access, so they stay put.
expect_exit 0 "$PROGRAM" break blue --count 12 --step 45
found=$(grep -c '^    cue ' out)
expect_exit 0 "$PROGRAM" break blue --count 12 --step 45 --round 40
expect_places "$found"
expect_text out 'cue 510 979 '
expect_text out 'cue 600 619 '
paste_positions_back blue

# Every place on the table is listed, and rounding neither loses one nor makes two the same.
expect_exit 0 "$PROGRAM" break blue --within 5000 --step 11 --count 1000000
found=$(grep -c '^    cue ' out)
expect_exit 0 "$PROGRAM" break blue --within 5000 --step 11 --count 1000000 --round 11
expect_places "$found"

expect_exit 1 "$PROGRAM" break '' --any
expect_text err 'empty word'

# The picture never replaces the positions that it's drawn from, by any route.
cp break kept
ln -s kept link
expect_exit 2 "$PROGRAM" - blue --svg kept < kept
cat kept | expect_exit 2 "$PROGRAM" - blue --svg kept
expect_exit 2 "$PROGRAM" kept blue --svg link
expect_exit 2 "$PROGRAM" link blue --svg kept
cmp break kept

# Nor does it replace another record, even one that's saved while the search is running.
printf 'cue 0 0\nred 100 0\n' > other
cp other kept
expect_exit 2 "$PROGRAM" break blue --svg link
expect_text err "isn't a picture"
cmp other kept
(sleep 0.2 && cp other late) &
expect_exit 2 "$PROGRAM" break red5 --within 5000 --step 5 --svg late
wait
cmp other late

# Standard output can take the picture, whatever has been written to it already.
for picture in /dev/stdout /dev/fd/1; do
  { echo '<html>' && "$PROGRAM" break blue --svg "$picture"; } > page
  expect_text page '<html>'
  expect_text page '</svg>'
done

# A picture that can't be saved exits with 3, wherever the trouble is found.
mkdir folder
ln -s loop loop
for picture in missing/shot.svg break/shot.svg folder loop "$(printf '%0300d' 0)"; do
  expect_exit 3 "$PROGRAM" break blue --svg "$picture"
  expect_text err "couldn't write"
done

# Ten thousand balls, at the ends of the range.
{
  printf '%s\n' 'cue -1000000 -1000000' 'red 1000000 1000000'
  awk 'BEGIN { for (i = 0; i < 10000; i++) print "b" i, 60 * int(i / 100), 60 * (i % 100) }'
} > crowd
expect_exit 0 "$PROGRAM" crowd red --svg crowd.svg
expect_text out 'red: no access'

# All ten thousand can be on.
expect_exit 0 "$PROGRAM" crowd b --any --svg crowd.svg
expect_text out 'any b: full access'
[ "$(grep -c '^  b[0-9]*: 100% open' out)" = 10000 ]
[ "$(grep -c '<polygon' crowd.svg)" = 20000 ]

# The largest balls, from one corner of the largest table to the other.
printf '%s\n' 'table 1000000 1000000' 'diameter 1000' 'cue 500 500' 'red 999500 999500' > corners
expect_exit 0 "$PROGRAM" corners red
expect_text out 'red: full access'
expect_text out '71% of the target, because of a cushion'
expect_text out 'Table:       1000000 by 1000000 mm, with 1000 mm balls'

# With the largest unit, only the place that's clear of both cushions can be rounded.
sed 's/^cue .*/cue 2600 500/' corners > moved
expect_exit 0 "$PROGRAM" moved red --within 5000 --step 5000 --round 5000
expect_text out 'cue 5000 5000 '
expect_text out 'cue 7600 500 '

printf 'cue 0 0\nred 52 0\n' > overlap
expect_exit 1 "$PROGRAM" overlap red
expect_text err 'cue overlaps red'

expect_exit 2 "$PROGRAM" missing red
expect_text err 'no such file or folder'
