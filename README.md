# Is the Ball Snookered

This is a command for a snooker or pool coach who wants to settle what a player can hit. The coach
writes down where the balls are, in whole millimeters, and names a target. The command says whether
a straight shot can reach all of that ball, part of it or none of it before touching any other. It
names the balls that are in the way, draws the open lane, and lists nearby places for the cue ball
to practice from.

## Ruling on a shot
Build the command, write the position in a file, and give it that file and the target's name.

```sh
stet build -o snookered

cat > frame.txt <<'END'
table 3569 1778
cue  1900  620
red  2950 1010
blue 2380  850
pink 2790  860
END

./snookered frame.txt red --count 1
```

It prints this report. The blue hides the red's left edge and the pink hides its right, but a lane
between them reaches 29% of it. `--count 1` asks for one practice position at each difficulty.

```
red: partial access, snookered

Left edge:   blocked by blue
Right edge:  blocked by pink
Blockers:    blue, pink
Open lane:   0.435° right to 2.020° right, 29% of the target
Table:       3569 by 1778 mm, with 52.5 mm balls

                                    B
                                   BBB                     ..........
                                   BB .............................
      CC         .................................................  TT
      CC==========================================================  TT
      CC         ....=============================================  TT
                                      ..........===================
                                                           ..........
                                                         BB
                                                         BB
                                                         BB

  C cue ball   T target   B blocker   o other   = open lane   . blocked

Practice positions within 300 mm, on a 25 mm grid:
  Easy (full access)
    cue 1900 870    250 mm away, 100% open
  Medium (partial access)
    cue 1875 620     25 mm away, 22% open, blocked by blue, pink
  Hard (no access)
    cue 1900 670     50 mm away, 0% open, blocked by blue, pink
```

To read the position from standard input, give `-` in place of the file. The command exits with 0
for any verdict, and with 1 if the position or the target is refused. It exits with 2 for a wrong
command line, a file that can't be read or an `--svg` file that isn't a picture, and with 3 if it
can't write.

## The file
Each ball has a line with a one-word name of its own, such as `red1`, and the x and y of its center
in whole millimeters, up to a million either way. Seen from above, x runs right and y runs up. One
ball is named `cue`. Balls may touch each other or a cushion, but overlaps are refused.

Two other lines are optional:
- `table 3569 1778` gives the area inside the cushions, with a corner at 0 0. The balls and the
  practice positions have to fit inside it. Without it, there are no cushions, and the cloth has no
  end.
- `diameter 57.15` gives the size of every ball, to two decimal places. The default is 52.5.

A misspelled `table` is taken for a ball's name, so check the report's `Table:` line, which says
what was used.

A `#` starts a comment. But a line such as `#8 1000 900` is refused, since it may be meant as a pool
ball. That's any line whose first word is `#` joined to digits, followed by just two whole numbers
and perhaps a comment. Write `8` for a ball, or `# 8` for a comment. `#blue 1200 900` and
`#1 shot today` are comments.

A name can be in any alphabet. It's refused if it has a Unicode space, or a character that Unicode
ignores by default, such as U+00A0 or U+200B in pasted text. **Capitals and look-alike letters still
make another name.** So with `--any`, `red` doesn't put on `Red1`, or a `red1` with a Cyrillic e,
and either of those can block.

## Reading the report
The first line gives the player's access to the target. A practice position's difficulty is the
access that it gives.

| Access | Meaning | Practice |
|-|-|-|
| full | Both edges of the target can be struck, and so can everything between them. | easy |
| partial | Some shot reaches the target first, but at least one edge is blocked. | medium |
| none | Every shot at the target touches another ball no later than the target. | hard |

A graze is a touch, and a ball or a cushion that's reached at the same instant as the target stops
the shot. Every other ball can block, even another red, unless you use `--any`. Blockers are listed
nearest first, and one is named even if it's behind another.

Left and right are the player's, and angles are measured from a shot straight at the target's
center. A percentage is the lane's part of the angle between the target's edges. The drawings show
the paths of the cue ball's *center*, so a lane keeps half a ball clear of each blocker. With less
than a ball's width between the cue ball and the target, those paths are too short to see, so the
drawings add a close-up: a bar from the target's left edge to its right, with the lane marked.

Only balls snooker, so a cushion never changes the access, the open lane or the drawings. But an
open shot is *playable* only if the cue ball reaches the target before it touches a cushion. When
any open shot isn't, the verdict gains a line, and a practice position gives its playable share:

```
Open lane:   3.009° left to 3.009° right, 100% of the target
Playable:    3.009° left to 0.045° right, 51% of the target, because of a cushion

    cue 400 27      100 mm away, 26% open, 0% playable, blocked by blue
```

The four cushions are unbroken, with no pockets, so a shot across a pocket's mouth may be called
unplayable when it isn't. Shots off a cushion aren't considered.

## Options
| Option | Default | What it does |
|-|-|-|
| `--any` | | Rules on several balls at once, such as any red. See [Several balls on](#several-balls-on). |
| `--count N` | 3 | Lists this many practice positions for each difficulty, nearest first. 0 leaves them out. |
| `--within MM` | 300 | Looks for them this far from the cue ball, up to 5000. |
| `--step MM` | 25 | Sets the spacing of the grid that they're on. Try a finer one after "none found". A whole table at 1 mm takes minutes, and each ball on adds to the time. |
| `--round MM` | | Rounds them to multiples of MM, which is from 1 up to the step. See [Round numbers](#round-numbers). |
| `--svg FILE` | | Also draws the whole position to scale, with the practice positions and [the balls' names](#names-in-the-picture). It replaces FILE only if that's empty or begins with `<svg`, and never if it holds the input. |

### Several balls on
A ball is *on* if the player may hit it first. With `--any`, the TARGET on the command line is one
or more words with commas between them. A word puts on the ball with that name. Unless it ends in a
digit, it also puts on each ball whose name is the word followed only by digits. So `red` gives red,
red1 and red07, but not reds, and `1,2` doesn't give 10. An empty word, `cue`, or a word that puts
no ball on is refused.

```
$ ./snookered examples/reds.txt red --any --count 1
any red: partial access, snookered

Balls on:
  red1: 29% open, blocked by blue, pink, screened by red2
  red3: 4% open, blocked by pink, screened by red1
  red2: 0% open, blocked by blue

Most open:   red1
Left edge:   blocked by blue
Right edge:  blocked by pink
Blockers:    blue, pink
Open lane:   0.435° right to 2.020° right, 29% of the target
Table:       3569 by 1778 mm, with 52.5 mm balls

                                                 t
                                    B           ttt
                                   BBB           tt        ..........
                                   BB .............................
      CC         .................................................  TT
      CC==========================================================  TT
      CC         ....=============================================  TT
                                      ..........===================
                                                           ..........
                                                         BB
                                                         BB
                                                         BB

  C cue ball   T target   B blocker   o other   = open lane   . blocked
  t another ball on

Practice positions within 300 mm, on a 25 mm grid:
  Easy (full access)
    cue 1900 870    250 mm away, red1 100% open
  Medium (partial access)
    cue 1875 620     25 mm away, red1 22% open, blocked by blue, pink
  Hard (no access)
    cue 1900 670     50 mm away, red2 0% open, blocked by blue
```

Each ball on is judged as if the other balls on were off the table, so a red never snookers another.
They're ranked by open share as it's shown, then nearest first, and then in the file's order.
Cushions never change that. The first is the *most open*: its access is the player's, and the lines
from `Left edge:` on and the text drawing are about it.

"screened by" warns that you may hit a different ball on first. It names those that would be
blockers if this one were the only target. A practice position names the most open ball from there,
and balls on still take up room. `--svg` draws every ball on as a target, with its own lanes.

### Round numbers
With `--round MM`, the practice positions are chosen as usual, and then each one's x and y go to the
nearest multiple of MM. A half goes to the larger number, and a position may end up a little beyond
`--within`. Its line, its place in the list and its mark in the picture go by the rounded place. The
recorded balls are never rounded, so the rest of the report stays the same.

```
$ ./snookered examples/frame.txt red --count 2 --round 20 | tail
Practice positions within 300 mm, on a 25 mm grid, rounded to 20 mm:
  Easy (full access)
    cue 1900 880    260 mm away, 100% open
    cue 1880 880    261 mm away, 100% open
  Medium (partial access)
    cue 1880 620     20 mm away, 24% open, blocked by blue, pink
    cue 1900 600     20 mm away, 45% open, blocked by blue, pink
  Hard (no access)
    cue 1850 645     56 mm away, 0% open, blocked by blue, pink
    cue 1900 680     60 mm away, 0% open, blocked by blue, pink
```

A position is left unrounded if the rounded place has no room for the cue ball, or gives another
access. That's why 1850 645 is here: from 1860 640, part of the red can be hit.

### Names in the picture
Every ball's name is whole in the `--svg` picture, which grows if it has to. A name is white with a
dark outline. It stands beside its own ball and nearest to it, or else a thin line ties it to a dot
on that ball. With up to 22 balls, counting the cue ball, and names of up to eight characters, no
name overlaps another, a ball, the key or the close-up. A more crowded position still gets every
name, but they may overlap. The viewer picks the font, and there's room for one as wide as
DejaVu Sans.

## What's proved and what's tested
The geometry is proved. For every position that's accepted, the program finds exactly which shots
are open, which balls block and which shots a cushion stops, and so what access the player has. It's
also proved that each practice position has room for the cue ball, and gives the access that it's
listed under.

Reading the file is only tested, and so is turning the answer into words, angles, percentages and
drawings. The proofs cover every shot whose direction can be given in whole numbers, so the shot
exactly along an edge of the target or of the lane is only tested too.

### What's proved
These hold for every position that's accepted. With `--any`, the first four hold for each ball on,
as if the other balls on were off the table.
- **The lane.** A shot is inside the open lane, or along an edge that's reported as open, exactly
  when it reaches the target before it touches any other ball. A graze is a touch, and a ball that's
  reached at the same instant as the target stops the shot.
- **The blockers.** A ball is named exactly when some shot at the target meets it no later than the
  target, and they're named nearest first. It's said to hide an edge exactly when it stops some shot
  and every one from there out to that edge.
- **The access.** It's full exactly when no ball hides an edge, and then every shot at the target is
  open. It's none exactly when no shot is open.
- **Cushions.** A shot is called playable exactly when it reaches the target before it touches any
  other ball or any cushion. The cushions are blamed exactly when they take some open shot, and
  nothing is playable exactly when they take them all. No cushion changes the lane, the blockers or
  the access.
- **Several balls on.** A shot is in the open lane of some ball on exactly when it touches a ball on
  before any ball that isn't, and the player is fully snookered exactly when there's no such shot. A
  ball on is never a blocker, and the player isn't snookered exactly when some ball on has both
  edges clear. Rounding a share never changes any of that.
- **The ranking.** Each ball on is listed once, and the first has the best access that any has.
  Balls with the same share go nearest first, and then in the file's order. Among balls with partial
  access, it's only tested that the shares are right and that the larger comes first.
- **Screens.** A ball on is said to screen another exactly when it would be a blocker if that other
  were the only target. They're named nearest first.
- **Exact verdicts.** A gap is open exactly when a shot fits through it, however thin it is, and the
  arithmetic of a verdict never overflows.
- **Practice positions.** Before any rounding, each difficulty gets the nearest places on the grid,
  within the given distance, that have room for the cue ball and give that access. It has as many as
  were asked for, or all that there are. None is listed twice, and none is the cue ball's own. With
  `--any`, that access is the player's, and the ball that's named is ranked first from there.
- **Round numbers.** Rounding moves a practice position to the nearest multiples exactly when the
  cue ball can be put there and has the same access, and otherwise leaves it. Its lane, blockers and
  most open ball are those from where it ends up. None is lost or added, and each list is still
  nearest first, with no place twice and never the cue ball's own.
- **Overlaps.** No balls overlap or are in a cushion, and no ball is refused a place that has room
  for it.

### Where the proofs stop
- They start after the file is read, and end before the answer is put into words or drawn.
- A shot is any direction (x, y) in whole numbers of any size, as src/shot.stet defines it. Those
  come as near as you like to every direction, but an edge or a bound of the lane is seldom one of
  them. So the shot exactly along such an edge is only tested.
- They rely on the claims of Stet's library of big integers. Its multiplication is recursive, and
  isn't proved to stay within the stack.

### What's only tested
- Reading the file and finding the balls on are tested by examples and on generated files. Every
  character beyond ASCII is tried in a name. The command line and the exit codes are tested by
  examples.
- All that's shown is only tested: left and right, the angles, the percentages, the distances, the
  table and both drawings. Floats are used only here, and the ranking goes by the percentages. On
  generated positions, with and without `--any` and `--round`, the real command's output is read
  back and checked against a referee that plays single shots and shares no code with the program
  (src/referee.tests). The verdicts are checked against it too, on small grids full of exact grazes
  and at the ends of the ranges. So are the playable shots, on tables that barely hold the balls.
- Tests check that no blocker or screen is named twice.
- Tests check that the command rounds just when it's asked to, and that it refuses a `--round`
  that's more than the step, which could make two positions the same. They also check that the
  picture marks the positions as they're listed, and that `--round` changes nothing above them in
  the report.
- The names in the picture are measured in DejaVu Sans, on generated packs and scattered positions,
  to check that they're whole, clear and tied to the right balls (src/read_names.tests).
- The check that lets `--svg` replace only an empty file or a picture is tested on generated files.
  It's proved that no file is saved without passing that check.
- A script checks that the time grows about in step with the length of the practice list
  (test/growth.sh).

As it runs, the program checks for integer overflow outside the verdict, and that a percentage is a
number. Either fault would stop it. Each name is checked for unseen characters as it's read, and its
type lets no ball be made without that check.

To run the proofs and the tests, use `stet prove --thorough` and `stet test --thorough --scripts`.
A module's tests are beside it, and those of the whole command are in src/command/, by subject.
