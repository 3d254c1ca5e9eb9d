// Checks views against the referee's single shots. Only the parser, `view.of`, `ruling.ranked` and
// `playable.of` are called here, so the program's own comparison of directions and its list of the
// other balls are under test too.
import random
import ./direction { Direction }
import ./layout { Name }
import ./layout_file
import ./playable { Fan }
import ./referee { Disk, Scene, scene_of }
import ./ruling
import ./view { Lane, View }

// Returns 1 if the shot is left of the bound, -1 if it's right of it, or 0 if it's along it. The
// root is exact if it's a whole number, and otherwise too fine for its last place to count.
fn side_of(scene: Scene, aim: (Int, Int), bound: Direction) -> Int {
  (x, y) = (scene.target.x - scene.cue.x, scene.target.y - scene.cue.y)
  (ahead, left) = (x * aim.0 + y * aim.1, x * aim.1 - y * aim.0)
  root = referee.fixed_root(bound.radicand, 400)
  bound_ahead = bound.base.ahead.shl(400).add(bound.scaled.ahead.mul(root))
  bound_left = bound.base.left.shl(400).add(bound.scaled.left.mul(root))
  if ahead == 0 and bound_ahead.is_zero() { return (left.sign() - bound_left.sign()).sign() }
  bound_ahead.mul_int(left).compare(bound_left.mul_int(ahead))
}

fn is_called_open(scene: Scene, seen: View, aim: (Int, Int)) -> Bool {
  fan = Fan {
    lane: seen.open else return false,
    has_left_edge: not seen.blockers.any(named => named.hides_left_edge),
    has_right_edge: not seen.blockers.any(named => named.hides_right_edge),
  }

  is_in_fan(scene, fan, aim)
}

fn is_in_fan(scene: Scene, fan: Fan, aim: (Int, Int)) -> Bool {
  ahead = (scene.target.x - scene.cue.x) * aim.0 + (scene.target.y - scene.cue.y) * aim.1
  if ahead < 0 { return false }
  (to_left, to_right) = (side_of(scene, aim, fan.lane.left), side_of(scene, aim, fan.lane.right))
  (to_left < 0 or (to_left == 0 and fan.has_left_edge))
    and (to_right > 0 or (to_right == 0 and fan.has_right_edge))
}

// Short aims, which give exact grazes on a small grid, then a fan across the target, and then shots
// a hair to each side of the lane's bounds.
fn aims(scene: Scene, bounds: Lane?) -> List<(Int, Int)> {
  var found = List<(Int, Int)>()
  for x in -4..=4 {
    for y in -4..=4 {
      if x.gcd(y) == 1 { found.push((x, y)) }
    }
  }

  for step in -6..=6 {
    found.push(scene.aim(scene.edge_degrees() * F64(step) / 6.0))
  }

  if bounds is some(lane) {
    for hair in [-1e-6, 1e-6] {
      found.extend([scene.aim(lane.left.degrees() + hair), scene.aim(lane.right.degrees() + hair)])
    }
  }

  found
}

fn check_against_models(scene: Scene) {
  position = layout_file.parse(scene.file(), :ball("red"))
  seen = view.of(position, position.targets[0])
  for aim in aims(scene, seen.open) {
    expect is_called_open(scene, seen, aim) == scene.is_open(aim)
    for ball in scene.balls_in_the_way(aim) else [] {
      expect seen.blockers.any(named => named.ball.name == ball.name)
    }
  }

  var expected = List<(Name, Bool, Bool)>()
  for ball in scene.others.sorted_by(ball => ball.distance_squared(scene.cue)) {
    (left, right) = (scene.stops_edge_shot(ball, 1.0), scene.stops_edge_shot(ball, -1.0))
    if left or right { expected.push((ball.name, left, right)) }
  }

  expect seen.blockers.map(
    named => (named.ball.name, named.hides_left_edge, named.hides_right_edge)
  ) == expected
  expect (seen.access() == :full) == expected.is_empty()
}

// Balls 5 mm across touch and graze in many ways on a grid, since 3² + 4² = 5².
test "every place for one ball, around tiny targets near and far" {
  set_time_limit(120s)
  target = each((5, 0), (3, 4), (5, 5), (6, 0), (7, 1), (-8, 6), (10, -5), (13, 0))
  for x in -12..=22 {
    for y in -14..=14 {
      check_against_models(scene_of(500, [target, (x, y)]) else panic("the target has room"))
    }
  }
}

test "crowds of tiny balls" (seed: u64) { check_against_models(referee.tiny_crowd(seed)) }

test "real balls, scattered along a shot and around the target" (seed: u64) {
  check_against_models(referee.real_shot(seed))
}

test "the largest balls, from one corner of the range to the other" (seed: u64) {
  var rng = random.new(seed)
  cue = (-1_000_000, -1_000_000 + rng.below(9))
  centers: List<(Int, Int)> = [
    (998_000, 998_000),
    (996_000 + rng.below(4001), 996_000 + rng.below(4001)),
  ]
  scene = scene_of(100_000, centers.map(((x, y)) => (x - cue.0, y - cue.1)), cue)
  check_against_models(scene else panic("the target has room"))
}

fn check_cushions(scene: Scene) {
  position = layout_file.parse(scene.file(), :ball("red"))
  seen = view.of(position, position.targets[0])
  shots = playable.of(position, seen)
  expect (shots is not :all) == scene.loses_a_shot()
  for aim in aims(scene, if shots is :only(fan) { fan.lane } else { seen.open }) {
    expect scene.is_playable(aim) == match shots {
      :all => is_called_open(scene, seen, aim)
      :only(fan) => is_in_fan(scene, fan, aim)
      :nothing => false
    }
  }
}

// Balls 10 mm across can touch a cushion, and make dead heats with one, since 6² + 8² = 10².
test "every place for the target, with the cue ball at and near the cushions of a tiny table" {
  set_time_limit(120s)
  (x, y) = each((5, 5), (17, 5), (35, 14), (6, 25), (7, 8), (33, 21), (20, 15))
  cue = Disk { name: "cue", x, y }
  for target_x in 5..=35 {
    for target_y in 5..=25 {
      target = Disk { name: "red", x: target_x, y: target_y }
      if target.distance_squared(cue) < 100 { continue }
      check_cushions(Scene { diameter: 1000, cue, target, others: [], bounds: (40, 30) })
    }
  }
}

test "cushions and balls together" (seed: u64) {
  check_cushions(referee.tiny_crowd(seed).on_tight_table(seed))
  check_cushions(referee.close_shot(seed).on_tight_table(seed))
  check_cushions(referee.real_shot(seed).on_tight_table(seed))
}

test "a shot is in the lane of some red just if it touches a red before any other ball" (
  seed: u64,
) {
  drawn = each(referee.tiny_crowd(seed), referee.close_shot(seed), referee.real_shot(seed))
  scene = drawn.with_more_reds(seed)
  views = ruling.ranked(layout_file.parse(scene.file(), :any_of("red")))
  shots = scene.reds().map(red => {
    seen = views.first_where(each_one => each_one.target.name == red.name) else panic("a red is on")
    (scene.alone(red), seen)
  })

  for aim in shots.flat_map(((alone, seen)) => aims(alone, seen.open)) {
    expect shots.any(((alone, seen)) => is_called_open(alone, seen, aim))
      == scene.hits_red_first(aim)
    if views[0].access() == :hidden { expect not scene.hits_red_first(aim) }
  }

  expect (views[0].access() == :full) == shots.any(((alone, _)) => alone.blockers().is_empty())
}
