pub fn toward(ahead: Int, left: Int) -> Direction {
  Direction(Vector(ahead, left), Vector(0, 0), 0)
}

test "directions are in order from hard right to hard left" {
  thirty_degrees = Direction(Vector(0, 1), Vector(1, 0), 3)
  fan = [toward(0, -1), thirty_degrees.mirrored(), toward(1, 0), thirty_degrees, toward(0, 1)]
  for i, a in fan {
    expect (a.degrees() - [-90.0, -30.0, 0.0, 30.0, 90.0][i]).abs() < 1e-9
    for j, b in fan { expect a.is_left_of(b) == (i > j) }
  }
}

test "one direction that's written in two ways is on neither side of itself" {
  a = Direction(Vector(0, 1), Vector(1, 0), 2)
  b = Direction(Vector(4, 0), Vector(0, 1), 8)
  expect not a.is_left_of(b) and not b.is_left_of(a)
}

test "directions that floats can't tell apart are still in order" {
  far = 1_000_000_000_000_000_000
  expect toward(far + 1, far).is_left_of(toward(far, far - 1))
}
