# Notes

## Rules that must always hold
Without `--any`, the target is the only ball on.

1. A shot is in the open lane of a ball on exactly when it reaches that ball before it touches any
   ball that isn't on. So it's in some open lane exactly when it touches a ball on first.
2. A graze is a touch, and rounding never decides one.
3. A ball is named as a blocker of a ball on exactly when it isn't on itself, and some shot at that
   ball meets it no later than that ball. One that would only be reached afterward is never named.
4. Access to a ball on is full exactly when both its edges are clear of every ball that isn't on,
   and none exactly when no shot at it is open. The player has the best access that any ball on has.
5. Balls that overlap are refused, and balls that only touch aren't.
6. The cue ball can really be put on each practice position, and has the listed access from there,
   with the same balls on. That goes for the place as it's listed, with `--round` or without.
7. `--svg` never changes a file that holds anything but a picture, and never the input.
8. A shot is called playable exactly when it's open and reaches its ball before it touches any
   cushion, and rounding never decides that.
9. A cushion never changes the access, the edges, the blockers, the open lane or the ranking.
10. `--round` changes nothing in the report above the practice positions.
11. No ball that's accepted has a Unicode space or a default-ignorable character in its name.
12. Every ball's name is whole in the picture, in a font as wide as DejaVu Sans. With up to 22
    balls and names of up to eight characters, it's also clear of the other names, the balls, the
    key and the close-up.

## Other rules
These are the ones that neither SPEC.md nor README.md gives.

### Shots
- Every blocker hides an edge of the target, so there's at most one open lane to each ball on.
- The cue ball may start out touching a ball or a cushion. Playing away from it isn't a touch, but
  playing along the cushion, or along the two balls' common tangent, is a graze, and so it is one.
- A bound of the open lane is a blocked shot, unless it's an edge that's reported as open. So a gap
  of exactly one ball's width is shut.
- Partial access is never shown as 0% or 100%, but as "under 1%" or "over 99%". The same goes
  for a playable lane, so one that has lost just a single shot has the open lane's angles.

### Practice positions
- Positions that are equally near are listed by x and then by y.
- `--round` moves a position's x and y together or not at all, and doesn't mark one that stays. One
  stays if its rounded place has a coordinate beyond a million, since a file couldn't hold it.

### The file and TARGET
- A line, and so a comment, ends at any of Unicode's line endings, such as a bare carriage return.
- A line such as `#8 1000 900` is refused whatever the size or the sign of its numbers. As on any
  line, only spaces and tabs separate its words, so a no-break space among them leaves it a comment.
- `cue`, `table` and `diameter` can't name an object ball, and a word that differs from one only by
  capitals or hidden characters, such as `Table`, is refused.
- The refusal of a name gives the code of its first unseen character. It gives none if the name has
  a control character, or reads as one of those three words.
- With `--any`, the words of TARGET are taken just as they're typed, so a space after a comma is
  part of the next word, and a name with a comma in it can't be put on. Their order never changes
  the ranking. `cue` is refused even if there's a `cue1`. The refusal names every word that's at
  fault, once each.

### The drawings
- The drawings widen a thin lane so that it shows, and the text one marks a character as open if any
  shot through it is. So a sliver that's blocked may not show, and only the words give it.
- Where balls share a character of the text drawing, the first of `C`, `T`, `B`, `t` and `o` shows.
- A picture is 1200 pixels wide, unless it grows to hold a name. Then it gains pixels and keeps its
  scale, and the key moves down to stay below the names.
- A name keeps off the practice marks and other names' lines if there's room nearby, but may be on a
  lane. With more than 32 balls, each name just goes up and to the right of its ball.
- If an `--svg` file has something in it that can't be read, it's left alone, and that counts as a
  failure to write.
- `--svg /dev/stdout` prints the picture, wherever standard output leads, as do `/dev/fd/1` and
  `/proc/self/fd/1`. Any other name for a stream is judged by the file that it leads to.
