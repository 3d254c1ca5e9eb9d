fn ball(name: Str, x: Coordinate, y: Coordinate) -> Ball { Ball { name, center: Point { x, y } } }

test "balls may touch, but not overlap" {
  var layout = Layout(5000, none)
  layout.place(ball("red", 0, 0))
  layout.place(ball("blue", 30, 40))
  expect layout.place(ball("pink", -30, -39)) fails :overlaps("red")
  expect layout.place(ball("pink", 30, 40)) fails :overlaps("blue")
  expect layout.balls.size == 2
}

test "a hundredth of a millimeter makes an overlap" {
  var layout = Layout(5001, none)
  layout.place(ball("red", 0, 0))
  expect layout.place(ball("blue", 30, 40)) fails :overlaps("red")
}

test "a ball may touch a cushion, but not be in one" {
  layout = Layout(5000, Table { length: 2000, width: 1000 })
  expect layout.obstacle(Point { x: each(25, 1975), y: each(25, 975) }) is none
  expect layout.obstacle(Point { x: each(24, 1976), y: 500 }) == :off_table
  expect layout.obstacle(Point { x: 500, y: each(24, 976) }) == :off_table
}

test "a position keeps the balls on apart from the others, each in the layout's order" {
  (red2, blue, red1) = (ball("red2", 100, 0), ball("blue", 200, 0), ball("red1", 300, 0))
  var layout = Layout(5000, none)
  for each_one in [red2, blue, red1] { layout.place(each_one) }

  position = Position(layout, Point { x: 0, y: 0 }, Set.of(["red1", "red2"]))
  expect position.targets == [red2, red1] and position.others == [blue]
  expect position.with_cue_at(Point { x: each(100, 200, 300), y: 49 }) is none
}
