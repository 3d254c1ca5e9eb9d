import ./layout_file

fn view_of_red(text: Str) -> View {
  position = layout_file.parse(text, :ball("red"))
  of(position, position.targets[0])
}

// The balls are 50 mm across, the cue ball is at (0, 0), and semicolons separate the lines.
fn view_of(balls: Str) -> View {
  view_of_red("diameter 50\ncue 0 0\n{balls.replace(";", "\n")}")
}

// Such as "partial blue:L", where L and R are the edges that a blocker hides.
fn verdict(balls: Str) -> Text {
  seen = view_of(balls)
  var text = "{seen.access().name}"
  for each_one in seen.blockers {
    text.add(" {each_one.ball.name}:")
    if each_one.hides_left_edge { text.add("L") }
    if each_one.hides_right_edge { text.add("R") }
  }

  text
}

test "full, partial and no access" {
  expect verdict("red 1000 0") == "full"
  expect verdict("red 1000 0; blue 500 50") == "partial blue:L"
  expect verdict("red 1000 0; blue 500 -50") == "partial blue:R"
  expect verdict("red 1000 0; blue 500 0") == "hidden blue:LR"
}

test "a shadow that just reaches the far edge hides it" {
  expect verdict("red 1000 50; blue 500 50") == "hidden blue:LR"
  expect verdict("red 1000 50; blue 500 51") == "partial blue:L"
}

test "a farther ball blocks if it's met at the same instant as the edge, and not if it's later" {
  expect verdict("red 1000 -50; blue 1030 40") == "partial blue:L"
  expect verdict("red 1000 -50; blue 1031 40") == "full"
}

test "a gap of exactly one ball's width is shut, and a wider one is a lane" {
  expect verdict("red 1000 0; pink 600 -50; blue 300 50") == "hidden blue:L pink:R"
  expect verdict("red 1000 0; pink 600 -51; blue 300 50") == "partial blue:L pink:R"
}

test "a blocker is named even when it's behind another" {
  expect verdict("red 1000 0; pink 600 0; blue 300 0") == "hidden blue:LR pink:LR"
}

test "a cue ball that touches the target can't be stopped by a ball that it doesn't touch" {
  expect verdict("red 50 0; blue 0 51; pink 25 -44") == "full"
}

test "a cue ball may play away from a ball that it touches, but not along it" {
  expect verdict("red 1000 0; blue -30 40") == "full"
  expect verdict("red 1000 0; blue 0 50") == "partial blue:L"
  expect verdict("red 1000 -50; blue 0 50") == "partial blue:L"
  expect verdict("red 1000 -51; blue 0 50") == "full"
  expect verdict("red 50 0; blue -50 0") == "partial blue:LR"
}

test "a graze is exact at the far corners of the range" {
  corners = "diameter 1000\ncue -1000000 -999000\nred 1000000 -1000000\nblue 999999"
  expect view_of_red("{corners} -998000").access() == :partial
  expect view_of_red("{corners} -997999").access() == :full
}
