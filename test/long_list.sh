#!/bin/sh
# Times the built program, $PROGRAM, on long lists of practice positions.
set -eu

printf '%s\n' 'table 3569 1778' 'cue 1900 620' 'red 2950 1010' 'blue 2380 850' 'pink 2790 860' \
  'black 3245 889' 'brown 737 889' > frame

# This takes seconds. The limit is on processor time, so that a busy machine doesn't trip it.
(ulimit -t 60 && exec "$PROGRAM" frame red --within 5000 --count 1000000 --step 3 > out) ||
  { echo "the list at --step 3 failed, or took over a minute"; exit 1; }
[ "$(grep -c '^    cue ' out)" = 669070 ]
