// Checks views against two plain models. They play single shots, and know nothing of shadows.
import big { Integer }
import random
import ./direction { Direction, Vector }
import ./layout { Ball, Layout, Point, Position }
import ./view { View }

// How far the cue ball rolls along `aim` before it touches the ball, by the quadratic formula. The
// unit depends only on `aim`, and is fine enough that only a true dead heat comes out equal.
fn roll(position: Position, ball: Ball, aim: (Int, Int)) -> Integer? {
  x = i128(100 * (ball.center.x - position.cue.x))
  y = i128(100 * (ball.center.y - position.cue.y))
  along = x * aim.0 + y * aim.1
  aside = x * aim.1 - y * aim.0
  reach = position.layout.diameter
  slack = (i128(aim.0) * aim.0 + i128(aim.1) * aim.1) * reach * reach - aside * aside
  if along < 0 or slack < 0 { return none }
  root = Integer.from_i128(slack).magnitude.shl(400).sqrt()
  Integer.from_i128(along).shl(200).sub(root.to_integer())
}

// The balls that the shot meets no later than the target, or none if it misses the target.
fn balls_in_the_way(position: Position, aim: (Int, Int)) -> List<Ball>? {
  to_target = try roll(position, position.target(), aim)
  position.others()
    .filter(ball => roll(position, ball, aim) is some(to_ball) and to_ball.compare(to_target) <= 0)
}

// Rolls the cue ball to the target's left edge (1) or right edge (-1), in floats, and measures how
// near it comes to the ball.
fn stops_edge_shot(position: Position, ball: Ball, side: F64) -> Bool {
  reach = F64(position.layout.diameter) / 100.0
  to_target = F64(position.cue.distance_squared(position.target().center))
  length = max(to_target - reach * reach, 0.0).sqrt()
  angle = bearing(position) + side * reach.atan2(length)
  x = F64(ball.center.x - position.cue.x)
  y = F64(ball.center.y - position.cue.y)
  along = x * angle.cos() + y * angle.sin()
  nearest = min(along, length)
  along > -1e-9 and (x - nearest * angle.cos()).hypot(y - nearest * angle.sin()) < reach + 1e-9
}

fn bearing(position: Position) -> F64 {
  target = position.target().center
  F64(target.y - position.cue.y).atan2(F64(target.x - position.cue.x))
}

fn is_called_open(position: Position, seen: View, aim: (Int, Int)) -> Bool {
  x = position.target().center.x - position.cue.x
  y = position.target().center.y - position.cue.y
  ahead = x * aim.0 + y * aim.1
  shot = Direction(Vector(ahead, x * aim.1 - y * aim.0), Vector(0, 0), 0)
  lane = seen.open else return false
  if ahead < 0 or shot.is_left_of(lane.left) or lane.right.is_left_of(shot) { return false }
  (lane.left.is_left_of(shot) or not seen.blockers.any(each_one => each_one.hides_left_edge))
    and (shot.is_left_of(lane.right)
      or not seen.blockers.any(each_one => each_one.hides_right_edge))
}

// Short aims, which give exact grazes on a small grid, then a fan across the target, and then shots
// a hair to each side of the lane's bounds.
fn aims(position: Position, seen: View) -> List<(Int, Int)> {
  var found = List<(Int, Int)>(), angles = List<F64>()
  for x in -4..=4 {
    for y in -4..=4 {
      if x.gcd(y) == 1 { found.push((x, y)) }
    }
  }

  for step in -6..=6 { angles.push(seen.whole.left.degrees() * F64(step) / 6.0) }
  if seen.open is some(lane) {
    for hair in [-1e-6, 1e-6] {
      angles.extend([lane.left.degrees() + hair, lane.right.degrees() + hair])
    }
  }

  for degrees in angles {
    angle = bearing(position) + degrees.to_radians()
    found.push((nanos(angle.cos()), nanos(angle.sin())))
  }

  found
}

fn nanos(x: F64) -> Int { (x * 1e9).round().to_int() else panic("a sine is small") }

fn check_against_models(position: Position) {
  seen = view.of(position)
  for aim in aims(position, seen) {
    in_the_way = balls_in_the_way(position, aim)
    expect is_called_open(position, seen, aim) == (in_the_way is some(balls) and balls.is_empty())
    for ball in in_the_way else [] { expect seen.blockers.any(each_one => each_one.ball == ball) }
  }

  var are_both_edges_open = true
  for ball in position.others() {
    left = stops_edge_shot(position, ball, 1.0)
    right = stops_edge_shot(position, ball, -1.0)
    named = seen.blockers.first_where(each_one => each_one.ball == ball)
    expect (named is not none) == (left or right)
    if named is some(found) {
      expect (found.hides_left_edge, found.hides_right_edge) == (left, right)
    }

    if left or right { are_both_edges_open = false }
  }

  expect (seen.access() == :full) == are_both_edges_open
}

// The first center is the target's. Balls that have no room are left out.
fn position_of(diameter: Int, centers: [(Int, Int)]) -> Position? {
  var objects = Layout(diameter, none)
  for index, (x, y) in centers {
    center = Point { x, y }
    if center.distance_squared(Point { x: 0, y: 0 }) * 10_000 >= diameter * diameter
        and objects.obstacle(center) is none {
      objects.place(Ball { name: "ball{index}", center })
    } else if index == 0 {
      return none
    }
  }

  Position(objects, Point { x: 0, y: 0 }, 0)
}

// Balls 5 mm across touch and graze in many ways on a grid, since 3² + 4² = 5².
test "every place for one ball, around tiny targets near and far" {
  set_time_limit(120s)
  target = each((5, 0), (3, 4), (5, 5), (6, 0), (7, 1), (-8, 6), (10, -5), (13, 0))
  for x in -12..=22 {
    for y in -14..=14 {
      check_against_models(position_of(500, [target, (x, y)]) else panic("the target has room"))
    }
  }
}

test "crowds of tiny balls" (seed: u64) {
  var rng = random.new(seed)
  centers = List.filled_by(2 + rng.below(6), _ => (rng.below(33) - 16, rng.below(33) - 16))
  check_against_models(position_of(100 * (1 + rng.below(5)), centers) else return)
}

test "real balls, scattered along a shot and around the target" (seed: u64) {
  var rng = random.new(seed)
  (x, y) = (rng.below(4001) - 2000, rng.below(2001) - 1000)
  var centers: List<(Int, Int)> = [(x, y)]
  for _ in 0..1 + rng.below(4) {
    tenths = min(rng.below(16), 10)
    centers.push((x * tenths / 10 + rng.below(241) - 120, y * tenths / 10 + rng.below(241) - 120))
  }

  check_against_models(position_of(5000 + rng.below(1200), centers) else return)
}

test "the largest balls, from one corner of the range to the other" (seed: u64) {
  var rng = random.new(seed), objects = Layout(100_000, none)
  objects.place(Ball { name: "target", center: Point { x: 998_000, y: 998_000 } })
  center = Point { x: 996_000 + rng.below(4001), y: 996_000 + rng.below(4001) }
  if objects.obstacle(center) is none { objects.place(Ball { name: "other", center }) }
  check_against_models(Position(objects, Point { x: -1_000_000, y: -1_000_000 + rng.below(9) }, 0))
}
