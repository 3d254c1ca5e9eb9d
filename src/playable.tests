import ./layout_file

// The balls are 50 mm across, and semicolons separate the lines. Gives the playable lane's bounds
// in degrees to the left, each in a square bracket if its own shot is playable.
fn shots(lines: Str) -> Text {
  position = layout_file.parse("diameter 50\n{lines.replace(";", "\n")}", :ball("red"))
  match of(position, view.of(position, position.targets[0])) {
    :all => "all"
    :nothing => "nothing"
    :only(fan) => {
      (left, right) = (fan.lane.left.degrees().round(), fan.lane.right.degrees().round())
      "{if fan.has_left_edge { "[" } else { "(" }}{left}, {right}{if fan.has_right_edge { "]" } else { ")" }}"
    }
  }
}

test "a cue ball may play away from a cushion that it touches, but not along it" {
  expect shots("table 900 900; cue 100 25; red 200 25") == "[30, 0)"
  expect shots("table 900 900; cue 200 25; red 100 25") == "(0, -30]"
  expect shots("table 900 900; cue 100 25; red 100 125") == "all"
  expect shots("table 900 50; cue 100 25; red 200 25") == "nothing"
}

test "a cue ball that touches the target is stopped only by a cushion that it touches too" {
  expect shots("table 900 900; cue 100 26; red 150 26") == "all"
  expect shots("table 900 900; cue 100 25; red 150 25") == "[90, 0)"
  expect shots("table 900 900; cue 100 25; red 100 75") == "(90, -90)"
}

test "a dead heat with a cushion is a touch, and a cushion that's reached later isn't" {
  // The shot at the right edge runs along (4, -3), and ends at 500 25.
  expect shots("table 900 900; cue 420 85; red 530 65") == "[27, -27)"
  expect shots("table 900 900; cue 420 86; red 530 66") == "all"
  expect shots("table 900 900; cue 100 400; red 100 25") == "all"
}

test "a cushion takes nothing that a ball has already stopped" {
  expect shots("table 900 900; cue 100 25; red 800 25; blue 400 25") == "all"
  expect shots("table 900 900; cue 100 25; red 800 75; blue 400 25") == "all"
}

test "a ball and a cushion can share the target between them" {
  expect shots("table 900 900; cue 100 25; red 800 25; blue 400 75") == "nothing"
}

test "a dead heat is exact across the largest table" {
  expect shots("table 1000000 1000000; cue 25 25; red 999900 75") == "[0, 0)"
  expect shots("table 1000000 1000000; cue 25 25; red 999900 76") == "all"
}
