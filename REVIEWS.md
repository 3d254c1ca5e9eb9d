# Reviews

## 2027-01-09, of 20d7899
Two bugs, neither in the geometry. In the inputs below, `/` starts a new line.

### What was tried
- 99,000 generated positions against a separate model in 70-digit arithmetic, which plays the exact
  edges too. They had touching balls, grazes, tight tables and diameters from 0.01 to 1000 mm, half
  with `--any`. Every verdict, angle, share, blocker, screen and ranking agreed. So did 11,800
  practice lists, two thirds of them with `--round`.
- 130,000 more for the drawings. The text one showed the target, a blocker if there was one, and an
  open lane just when there was one. Every picture was well-formed XML. None was looked at.
- Odd names, numbers, encodings and option values, a file given twice or cut short, and the program
  piped into itself. `--svg` through links, pipes and descriptors, and onto the input. A full disk.
  No record was lost, and nothing panicked.
- Searches of a whole table, down to 1 mm, with small and large counts.

### Bugs
**1. With `--any`, an unseen character turns a red into a blocker, and the ruling is wrong.**

    printf 'cue 500 900\nred1\302\240 1000 900\nred2 1500 900\n' | snookered - red --any --count 0

The file reads `cue 500 900 / red1 1000 900 / red2 1500 900`, but has a no-break space after `red1`,
as pasted text may. The right answer is "full access, not snookered", which the same file gets
without that space, since a red never snookers another. Refusing the line would do too, as it is
when such a character is beside `table`. The program exits with 0 and no warning, and prints:

    any red: no access, fully snookered

    Balls on:
      red2: 0% open, blocked by red1

Nothing that the coach can see, in the file or the report, explains it. The same happens with
U+200B, U+2060, U+00AD, U+FE0F or U+3000 before or after the name. It also happens when `cat` joins
two files, and the second begins with a byte order mark and then `red1`.

**2. A long practice list takes minutes where seconds would do.** This one is minor, since it takes
a list of several hundred thousand positions.

    snookered examples/frame.txt red --within 5000 --count 1000000 --step 3

It should take about 10 s, going by the time for each position at `--step 10`. A search of that
whole 3 mm grid with 21 object balls and the default count takes 5 s. README.md warns of minutes
only at 1 mm. It took 2 minutes, and the time grows about as the square of the list's length:

| `--step` | Positions listed | Time |
|-|-|-|
| 10 | 60,456 | 0.8 s |
| 5 | 240,788 | 12 s |
| 3 | 669,070 | 120 s |
| 2 | | stopped after 280 s |

### For the owner to decide
1. **`--round` leaves some positions unrounded, with no mark, under a heading that says "rounded".**
   This is NOTES.md's open question. `examples/frame.txt red --count 2 --round 20` lists
   `cue 1850 645`. In 600 frames of 22 scattered balls, with `blue --round 10`, 6% of the positions
   stayed, and a third of the reports had one. A coach who rounds one by hand gets a place with no
   room or another access.
2. **`--round` can take a position's last playable shot,** since it keeps only the access. For
   `table 3569 1778 / cue 425 75 / red 2000 27 / blue 1500 94`, `red --count 1` gives `cue 400 75`,
   2% playable. With `--round 10` it gives `cue 400 80`, 0% playable. The line does say so.
3. **One capital makes a red a blocker,** since names are case-sensitive. For
   `cue 500 900 / Red1 1000 900 / red2 1500 900`, `red --any` says "fully snookered", blocked by Red1.
4. **A pool ball that's written `#8` is a comment, and is dropped with no warning.** For
   `cue 500 900 / #8 1000 900 / 9 1500 900`, the 9 has "full access", straight through the 8.

Earlier tickets settled these, and each still happens as README.md says:
- `tabel 3569 1778 / cue 100 30 / red 1500 300` lists `cue 100 5`, in the cushion. Only the `Table:`
  line shows it.
- `--svg` replaces any file that begins with `<svg`, even a drawing that this program didn't make.
- With no pockets, `table 3569 1778 / cue 1500 27 / red 1900 27` is 51% playable, though the shots
  pass the middle pocket.
- The most open ball can be 0% playable while another ball on can be played, as in
  `table 3569 1778 / cue 500 27 / red1 2000 27 / blue 1500 62 / red2 500 1500 / pink 532 1000`.

### What's called proved
README.md said that the ranking by share is proved, apart from working out a share. But the claim
orders the shares by `Share.level`, as the code does. In a copy where that put 4% above 29%, all the
claims of `ranked` were still proved, and five tests failed. README.md now says that this order is
only tested. The other rules match their claims.

## 2027-01-09, a second review, of 91eb3ff
Two small bugs, both in the names on the `--svg` picture. No verdict was wrong. The code hasn't
changed since the review above, so its two bugs stand. Again, `/` starts a new line.

### What was tried
- Looking at eleven pictures: the break, close shots, thin lanes, balls on a cushion, an upright
  table and no table. There's no browser here, so a small renderer written for this review drew
  them, in DejaVu Sans. A narrower font would cut off a little less of a name.
- 12,000 frames of up to 22 balls, half with `--any`. Each was turned, mirrored and scaled by 7, and
  kept its access, angles, shares, blockers and ranking. Where `--round 10` listed positions, one
  was pasted back into the file, and gave the shares and blockers that it was listed with.
- The tickets' promise that nothing else changes. For those frames, the report and the picture were
  byte for byte those of a build from before `--round`, and without `--any`, of one from before that.
  A whole table at 4 mm took 3 s with all three builds.
- 18,600 text drawings of partial access, to see how much blocked lane can go unmarked.
- Closed standard streams, `--svg` onto redirected output, options given twice, UTF-16, names that
  look like options or markup, and `--any` with 15 reds at fine steps. Nothing panicked or was slow.

### Bugs
**1. The picture cuts off a name near the right cushion, so a ball can show another ball's name.**

    printf 'table 3569 1778\ncue 1900 620\nred1 2950 1010\nred12 3542 500\n' |
      snookered - red --any --count 0 --svg shot.svg

The ball on the cushion should be marked `red12`, as the report calls it. The picture shows two balls
marked `red1`, since the name starts at x = 3568.25 in letters of size 44.6, and the picture ends at
3658.2. The same goes for red10 to red15, and `yellow` there shows as `yello`. Of 1,026 scattered
frames of 22 balls, 79 had a name that lost at least half of its last letter.

**2. Some names in the picture can't be read at all.** Each should be legible, since only the name
ties a ball to its line in the report.
- In a pack, the names are printed over each other and over the balls. Take the `break` frame of
  test/run.sh, with `cue 600 700` and `red --any --svg shot.svg`. The names of pink and of red1 to
  red10 run together into one white tangle, on top of the reds.
- Over an open lane, a name is white on pale cream, and all but vanishes. For
  `table 3569 1778 / cue 600 900 / red1 3000 1000 / red2 2400 920 / red3 2700 905`, with `red --any`,
  that's the name of red2, the most open ball.

### For the owner to decide
1. **A ball that's tight on a cushion, or against another, may be refused when it's measured to the
   nearest millimeter.** A snooker ball on a cushion is 26.25 mm from it, but `red 2000 26` "isn't
   inside the cushions". Two that touch at 45° are 37.1 mm apart each way, but
   `red1 2000 900 / red2 2037 937` overlap. That follows SPEC.md, and the coach has to nudge a ball.
2. **With `--any`, a ball on that's next to the cue ball has no lane in the picture,** unless it's the
   most open, which alone gets the close-up. For
   `table 3569 1778 / cue 1900 620 / red1 1953 620 / red2 1300 620 / blue 1905 673`, red1 is 83% open,
   but only red2's lane shows. The ticket for `--any` asked for just that one close-up.
3. **The blocked "sliver" that the text drawing may leave out can be 8% of a near target.** For
   `cue 100 900 / red 218 900 / blue 159 816 / pink 143 977`, it has no `.`, and the words say 92%.
   Beyond a meter, it was never more than about 1%.
4. **`--svg out > out` loses the report, and exits with 0.** The file holds only the picture.
