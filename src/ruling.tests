import ./layout_file

// The balls are 50 mm across, the cue ball is at (0, 0), and semicolons separate the lines.
fn any_red(balls: Str) -> Position {
  layout_file.parse("diameter 50\ncue 0 0\n{balls.replace(";", "\n")}", :any_of("red"))
}

fn ranking(balls: Str) -> List<Text> {
  ranked(any_red(balls)).map(seen => "{seen.target.name} {share.of_open_shots(seen)}")
}

test "a red never snookers another" {
  expect ranking("red1 1000 0; red2 500 0") == ["red2 100%", "red1 100%"]
  expect most_open(any_red("red1 1000 0; red2 500 0")).access() == :full
}

test "equal shares are ranked by distance, and then in the file's order" {
  expect ranking("red3 0 500; red4 0 -499; red1 300 400; red2 -500 0")
    == ["red4 100%", "red3 100%", "red1 100%", "red2 100%"]
}

// In each pair, the smaller share is the nearer ball's.
test "under 1% and over 99% rank between their neighbors" {
  expect ranking("red1 -900 0; pink -500 0; red2 1000 0; blue 501 25")
    == ["red2 under 1%", "red1 0%"]
  expect ranking("red1 1000 0; blue 501 25; red2 -2000 0; pink -1025 25")
    == ["red2 1%", "red1 under 1%"]
  expect ranking("red1 -1000 0; pink -490 74; red2 1000 -50; blue 400 50")
    == ["red2 over 99%", "red1 99%"]
  expect ranking("red1 1000 -50; blue 400 50; red2 -2000 0") == ["red2 100%", "red1 over 99%"]
}

test "shares that are shown alike are equal, though one lane is wider" {
  expect ranking("red1 -1001 0; pink -498 50; red2 1000 0; blue 500 50") == ["red2 50%", "red1 50%"]
  expect ranking("red1 -999 0; pink -498 50; red2 1000 0; blue 500 50") == ["red1 50%", "red2 50%"]
  expect ranking("red1 -1001 0; pink -502 50; red2 1000 0; blue 500 50") == ["red2 50%", "red1 50%"]
}

test "a ball on is screened by those that would block it, and not by one that's behind it" {
  position =
    any_red("red1 1000 0; red2 700 -40; red3 300 60; red4 1100 0; red5 500 200; blue 500 0")
  expect screens(position, position.targets[0]).map(ball => ball.name) == ["red3", "red2"]
}
