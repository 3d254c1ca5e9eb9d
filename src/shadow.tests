import ./direction { toward }
import ./layout { Coordinate }

// The cue ball is at (0, 0), and the balls are 50 mm across.
fn shadow_of(
  ball: (Coordinate, Coordinate),
  target: (Coordinate, Coordinate) = (1000, 0),
) -> Shadow? {
  cast(
    Point { x: 0, y: 0 },
    Point { x: target.0, y: target.1 },
    Point { x: ball.0, y: ball.1 },
    5000,
  )
}

fn is_same(a: Direction?, b: Direction) -> Bool {
  a is some(limit) and not limit.is_left_of(b) and not b.is_left_of(limit)
}

test "a nearer ball hides the target up to the shot that grazes it" {
  on_left = shadow_of((500, 50)) else panic("it's in the way")
  expect is_same(on_left.from_left_to, toward(1, 0)) and on_left.from_right_to is none

  on_right = shadow_of((500, -50)) else panic("it's in the way")
  expect is_same(on_right.from_right_to, toward(1, 0)) and on_right.from_left_to is none
}

test "grazing a ball on the way to the target's edge is a touch" {
  // The shot along the x axis grazes both balls, on opposite sides.
  target = Point { x: 1000, y: -50 }
  edge = left_edge(Point { x: 0, y: 0 }, target, 5000)
  expect is_same(shadow_of((400, 50), (1000, -50))?.from_left_to, edge)
  expect shadow_of((400, 51), (1000, -50)) is none
}

test "grazing both at the same instant is blocked, and a millimeter later isn't" {
  expect shadow_of((1000, 50), (1000, -50)) is not none
  expect shadow_of((1001, 50), (1000, -50)) is none
}

test "a ball behind the target or the cue ball casts no shadow" {
  expect shadow_of(each((1050, 0), (1050, 20), (2000, 60), (-50, 0), (-500, 10))) is none
}

test "a ball beside the target, farther or nearer, takes the shots beyond the dead heat" {
  // The cue ball touches the target and either of these when it's at (960, 30).
  expect is_same(shadow_of(each((1000, 60), (990, 70)))?.from_left_to, toward(960, 30))
}
