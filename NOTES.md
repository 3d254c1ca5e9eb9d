# Notes

## Rules that must always hold
Without `--any`, the target is the only ball on. With it, rules 1, 3, 4 and 8 hold for each ball on,
as if the other balls on were off the table.

1. A shot is called open exactly when it reaches the target before it touches any other ball.
2. A graze is a touch, and rounding never decides one.
3. A ball is named as a blocker exactly when some shot at the target meets it no later than the
   target. One that would only be reached afterward is never named.
4. Access is full exactly when both edges can be struck, and none exactly when no shot can.
5. Balls that overlap are refused, and balls that only touch aren't.
6. The cue ball can really be put on each practice position, and has the listed access from there,
   with the same balls on. That goes for the place as it's listed, with `--round` or without.
7. `--svg` never changes a file that holds anything but a picture, and never the input.
8. A shot is called playable exactly when it reaches the target before it touches any other ball or
   any cushion, and rounding never decides that.
9. A cushion never changes the access, the edges, the blockers, the open lane or the ranking.
10. A shot is in the open lane of some ball on exactly when it touches a ball on before any ball
    that isn't. So the player is fully snookered exactly when there's no such shot.
11. A ball on is never a blocker, and the player isn't snookered exactly when some ball on has both
    edges clear of every ball that isn't on.
12. `--round` changes nothing in the report above the practice positions.
13. No ball that's accepted has a Unicode space or a default-ignorable character in its name.
14. Every ball's name is whole in the picture, in a font as wide as DejaVu Sans. With up to 22
    balls and names of up to eight characters, it's also clear of the other names, the balls, the
    key and the close-up.

## Other rules
- A dead heat is blocked: a ball or a cushion that's reached at the same instant as the target stops
  the shot.
- A difficulty is a kind of access, whatever is playable: full is easy, partial is medium, and none
  is hard.
- All balls have one size. So every blocker hides an edge of the target, and a cue ball position has
  at most one open lane to each ball on.
- The cue ball may start out touching a ball or a cushion. Playing away from it isn't a touch, but
  playing along the cushion, or along the two balls' common tangent, is a graze, and so it is one.
- A `table` line limits where balls and practice positions can be, and which shots are playable.
  Without one, the cloth has no end.
- A search of a whole table at 1 mm may take minutes. With `--any`, each ball on adds to the time.
  A long list adds time about in step with its length.
- Every ball that isn't on can block. Without `--any`, that includes another red.
- With `--any`, the words of TARGET are taken just as they're typed, so a space after a comma is
  part of the next word, and a name with a comma in it can't be put on. `cue` is refused even if
  there's a `cue1`. The refusal names every word that's at fault, once each.
- Balls on are ranked by their shares as they're shown, so of two that show 29%, the nearer is first
  even if its lane is a little narrower. The order of TARGET's words never matters.
- A blocker is named even if it's behind another blocker. Blockers are listed nearest first.
- A bound of the open lane is a blocked shot, unless it's an edge that's reported as open. So a gap
  of exactly one ball's width is shut.
- Partial access is never shown as 0% or 100%, but as "under 1%" or "over 99%". The same goes
  for a playable lane, so one that has lost just a single shot has the open lane's angles.
- The drawings widen a thin lane so that it shows, and the text one marks a character as open if any
  shot through it is. So a sliver that's blocked may not show, and only the words give it.
- Where balls share a character of the text drawing, the first of `C`, `T`, `B`, `t` and `o` shows.
- Practice positions are listed nearest first, then by x and then by y, going by the places as
  they're listed. The cue ball's own position is never one of them.
- `--round` moves a position's x and y together or not at all. One that can't be rounded stays
  listed, unrounded and unmarked. So does one whose rounded place has a coordinate beyond a million,
  since a file couldn't hold it.
- A line, and so a comment, ends at any of Unicode's line endings, such as a bare carriage return.
- A line such as `#8 1000 900` is refused whatever the size or the sign of its numbers. As on any
  line, only spaces and tabs separate its words, so a no-break space among them leaves it a comment.
- `cue`, `table` and `diameter` can't name an object ball, and a word that differs from one only by
  capitals or hidden characters, such as `Table`, is refused.
- The refusal of a name gives the code of its first unseen character. It gives none if the name has
  a control character, or reads as one of those three words.
- A picture is 1200 pixels wide, unless it grows to hold a name. Then it gains pixels and keeps its
  scale, and the key moves down to stay below the names.
- A name keeps off the practice marks and other names' lines if there's room nearby, but may be on a
  lane. With more than 32 balls, each name just goes up and to the right of its ball.
- A picture is known only by its first four bytes, `<svg`. If an `--svg` file has something in it
  that can't be read, it's left alone, and that counts as a failure to write.
- `--svg /dev/stdout` prints the picture, wherever standard output leads, as do `/dev/fd/1` and
  `/proc/self/fd/1`. Any other name for a stream is judged by the file that it leads to.
