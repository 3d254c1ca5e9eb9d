import ./layout_file

fn sketch_of(text: Str) -> Text {
  position = layout_file.parse(text, :ball("red"))
  draw(position, view.of(position, position.targets[0]))
}

// Leaves out the key, which has every mark.
fn picture_of(text: Str) -> Text { sketch_of(text).cut_text("C cue ball").0 }

test "the shot runs across the page, whichever way it's played" {
  balls = each("red 400 0\nblue 200 50\npink 400 -110", "red 0 -400\nblue 50 -200\npink -110 -400")
  expect sketch_of("diameter 50\ncue 0 0\n{balls}") == """
                                      BBB
                                     BBBBB             ........
                                      BBB..................
              CCC      ...................................    TTT
             CCCCC========================================   TTTTT
              CCC      ===================================    TTT
                                       ====================
                                                       ========


                                                             ooooo
                                                             ooooo

      C cue ball   T target   B blocker   o other   = open lane   . blocked

    """
}

test "a lane is drawn if there is one, however thin" {
  expect picture_of("diameter 50\ncue 0 0\nred 1000 0\nblue 501 25").contains("=")
  expect not picture_of("diameter 50\ncue 0 0\nred 1000 0\nblue 500 25").contains("=")
}

test "no ball is squeezed out of a very long shot" {
  picture = picture_of("cue -1000000 0\nred 1000000 0\nblue 900001 97")
  expect picture.contains("C") and picture.contains("T") and picture.contains("B")
}

test "a lane is drawn when the cue ball is close to the target" {
  expect picture_of("cue 0 0\nred 60 0\nblue 30 50")
    .contains("Close up:  left edge .............=========================== right edge")
}

test "another ball on is marked t, even where it shares a character with an idle ball" {
  position =
    layout_file.parse("cue 0 0\nred1 100000 0\npink 50000 105\nred2 50053 105", :any_of("red"))

  (picture, key) = draw(position, view.of(position, position.targets[0])).cut_text("\n\n  C")
  expect picture.contains("t") and not picture.contains("o")
  expect key is some(lines)
    and "{lines}{key_to_balls_on}".ends_with(". blocked\n  t another ball on\n")
}
