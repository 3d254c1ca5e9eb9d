# Is the Ball Snookered

Decides which straight shots can reach a target ball before they touch any other. It reports full,
partial or no access, names the blockers, draws the open lane, and lists nearby cue ball positions
for practice.

## Running it
Build it with `stet build -o snookered`. Then give it a file of positions, or `-` for standard
input, and the name of the target.

```
$ ./snookered examples/frame.txt red --count 1
red: partial access, snookered

Left edge:   blocked by blue
Right edge:  blocked by pink
Blockers:    blue, pink
Open lane:   0.435° right to 2.020° right, 29% of the target

                                    B
                                   BBB                     ..........
                                   BB .............................
      CC         .................................................  TT
      CC==========================================================  TT
      CC         ....=============================================  TT
                                      ..........===================
                                                           ..........
                                                         BB
                                                         BB
                                                         BB

  C cue ball   T target   B blocker   o other   = open lane   . blocked

Practice positions within 300 mm, on a 25 mm grid:
  Easy (full access)
    cue 1900 870    250 mm away, 100% open
  Medium (partial access)
    cue 1875 620     25 mm away, 22% open, blocked by blue, pink
  Hard (no access)
    cue 1900 670     50 mm away, 0% open, blocked by blue, pink
```

| Access | Meaning | Practice |
|-|-|-|
| full | Both edges of the target can be struck, and so can everything between them. | easy |
| partial | Some shot reaches the target first, but at least one edge is blocked. | medium |
| none | Every shot at the target touches another ball no later than the target. | hard |

A graze is a touch. Left and right are the player's, and angles are measured from a shot straight at
the target's center. The percentage is the open part of the angle between its edges. The drawings
show the paths of the cue ball's *center*, so a lane keeps half a ball clear of each blocker.

| Option | Default | |
|-|-|-|
| `--count N` | 3 | Practice positions for each difficulty. 0 leaves them out. |
| `--within MM` | 300 | How far from the cue ball to look for them, up to 5000. |
| `--step MM` | 25 | The spacing of the grid that they're on. Try a finer one after "none found". A whole table at 1 mm takes minutes. |
| `--svg FILE` | | Also draws the whole position to scale, with the practice positions. |

It exits with 0 for any verdict, 1 if the position is refused, 2 for a wrong command line or a file
that can't be read, and 3 if it can't write.

## The file
```
table 3569 1778   # optional: the area inside the cushions, with a corner at 0 0
diameter 52.5     # optional: of every ball, to two decimal places. This is the default.
cue  1900  620
red  2950 1010
blue 2380  850
```
Each ball has a one-word name of its own, such as `red1`, and the x and y of its center in whole
millimeters, up to a million either way. Seen from above, x runs right and y runs up. One ball is
named `cue`. Balls may touch each other or a cushion, but overlaps are refused.

## What's proved and what's tested
Proved:
- No accepted position has balls that overlap or are in a cushion, and no ball is refused a place
  that has room for it. Reading the file is only tested.
- Each practice position is within the given distance, has room for the cue ball, and is listed
  under the access that the program gives from there. That they're the nearest is only tested.
- The check of one ball against the target finds it in the way if it's no farther off than the
  target and some shot's line touches both. It never does if the ball is a full diameter or more
  behind the target. Gathering those answers into the list of blockers is only tested.
- The sign of a + b·√k, on which the comparison of two directions is built, is exact. The rest of
  that comparison is only tested.

Only tested: the bounds of the lane, the edges, the access and all other cases of blocking. They're
compared with two independent models that play single shots, on small grids full of exact grazes
and on random positions. The report and the drawings are tested by examples. Floats are used only
for the angles, percentages, distances and drawings that are shown.

Checked at run time: integer overflow, which would stop the program. The ranges are chosen to leave
room, and their ends are tested.
