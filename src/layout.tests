fn ball(name: Str, x: Coordinate, y: Coordinate) -> Ball { Ball { name, center: Point { x, y } } }

test "balls may touch, but not overlap" {
  var layout = Layout(5000, none)
  layout.place(ball("red", 0, 0))
  layout.place(ball("blue", 30, 40))
  expect layout.place(ball("pink", -30, -39)) fails :overlaps("red")
  expect layout.place(ball("pink", 30, 40)) fails :overlaps("blue")
  expect layout.balls.size == 2
}

test "a hundredth of a millimeter makes an overlap" {
  var layout = Layout(5001, none)
  layout.place(ball("red", 0, 0))
  expect layout.place(ball("blue", 30, 40)) fails :overlaps("red")
}

test "a ball may touch a cushion, but not be in one" {
  layout = Layout(5000, Table { length: 2000, width: 1000 })
  expect layout.obstacle(Point { x: each(25, 1975), y: each(25, 975) }) is none
  expect layout.obstacle(Point { x: each(24, 1976), y: 500 }) == :off_table
  expect layout.obstacle(Point { x: 500, y: each(24, 976) }) == :off_table
}
