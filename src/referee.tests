// A plain model that plays single shots, and positions to try it on. It knows nothing of shadows,
// and uses none of the program's code, so that one slip can't be in both.
import big { Integer }
import random { Rng }

pub data Disk { name: Text, x: Int, y: Int }

// The diameter is in hundredths of a millimeter. `bounds` is the table's length and width.
pub data Scene {
  diameter: Int,
  cue: Disk,
  target: Disk,
  others: List<Disk>,
  bounds: (Int, Int)? = none,
}

// A coach's file, with the target in the middle of the other balls.
pub fn Scene.file(self) -> Text {
  half = @others.size / 2
  var text = "diameter {@diameter / 100}.{(@diameter % 100).zero_pad(2)}\n"
  if @bounds is some((length, width)) { text.add("table {length} {width}\n") }
  for ball in @others[..half] + [@target, @cue] + @others[half..] {
    text.add("{ball.name} {ball.x} {ball.y}\n")
  }

  text
}

// In the file's order.
fn Scene.object_balls(self) -> List<Disk> {
  half = @others.size / 2
  @others[..half] + [@target] + @others[half..]
}

// Renames about half of the other balls, so that `red` puts them on too.
pub fn Scene.with_more_reds(self, seed: u64) -> Scene {
  var rng = random.new(seed), scene = copy self
  for edit ball in scene.others {
    if rng.below(2) == 0 { ball.name = ball.name.replace("ball", "red") }
  }

  scene
}

pub fn Disk.is_red(self) -> Bool { @name.starts_with("red") }
pub fn Scene.reds(self) -> List<Disk> { @object_balls().filter(ball => ball.is_red()) }

// The shot at one red, with the other reds off the table.
pub fn Scene.alone(self, red: Disk) -> Scene {
  Scene { ..self, target: red, others: @others.filter(ball => not ball.is_red()) }
}

// The other reds that would block this one if it were the only target.
pub fn Scene.screens(self, red: Disk) -> List<Disk> {
  only = Scene { ..self, target: red, others: @object_balls().filter(ball => ball != red) }
  only.blockers().filter(ball => ball.is_red())
}

pub fn Disk.distance_squared(self, other: Disk) -> Int {
  (@x - other.x).pow(2) + (@y - other.y).pow(2)
}

// Returns √n, times 2^bits and rounded down.
pub fn fixed_root(n: Integer, bits: Size) -> Integer {
  n.magnitude.shl(2 * bits).sqrt().to_integer()
}

// How far the cue ball rolls along `aim` before it touches the ball, by the quadratic formula. The
// unit depends only on `aim`, and is fine enough that only a true dead heat comes out equal.
fn Scene.roll(self, ball: Disk, aim: (Int, Int)) -> Integer? {
  x = i128(100 * (ball.x - @cue.x))
  y = i128(100 * (ball.y - @cue.y))
  along = x * aim.0 + y * aim.1
  aside = x * aim.1 - y * aim.0
  slack = (i128(aim.0) * aim.0 + i128(aim.1) * aim.1) * @diameter * @diameter - aside * aside
  if along < 0 or slack < 0 { return none }
  Integer.from_i128(along).shl(200).sub(fixed_root(Integer.from_i128(slack), 200))
}

// The balls that the shot meets no later than the target, or none if it misses the target.
pub fn Scene.balls_in_the_way(self, aim: (Int, Int)) -> List<Disk>? {
  to_target = try @roll(@target, aim)
  @others.filter(ball => @roll(ball, aim) is some(to_ball) and to_ball.compare(to_target) <= 0)
}

pub fn Scene.is_open(self, aim: (Int, Int)) -> Bool {
  @balls_in_the_way(aim) is some(balls) and balls.is_empty()
}

// With every ball on the table, the shot touches some ball, and all that it touches first are reds.
pub fn Scene.hits_red_first(self, aim: (Int, Int)) -> Bool {
  var first = List<Disk>(), least: Integer? = none
  for ball in @object_balls() {
    to_ball = @roll(ball, aim) else continue
    order = least.map(to_first => to_ball.compare(to_first)) else -1
    if order < 0 { (first, least) = ([], to_ball) }
    if order <= 0 { first.push(ball) }
  }

  not first.is_empty() and first.all(ball => ball.is_red())
}

// The points (x, y) of a cushion have x·out_x + y·out_y = level, and the table's have less.
data Rail { out_x: Int, out_y: Int, level: Int }

fn Scene.rails(self) -> List<Rail> {
  (length, width) = @bounds else return []
  sides = [(-1, 0, 0), (1, 0, length), (0, -1, 0), (0, 1, width)]
  sides.map(((out_x, out_y, level)) => Rail { out_x, out_y, level })
}

// From the cue ball's surface to the cushion, in half hundredths of a millimeter.
fn Scene.room(self, rail: Rail) -> Int {
  200 * (rail.level - @cue.x * rail.out_x - @cue.y * rail.out_y) - @diameter
}

// The shot reaches the target, and hasn't touched the cushion by then.
fn Scene.clears(self, rail: Rail, aim: (Int, Int)) -> Bool {
  to_target = @roll(@target, aim) else return false
  closing = aim.0 * rail.out_x + aim.1 * rail.out_y
  size_squared = i128(aim.0) * aim.0 + i128(aim.1) * aim.1
  closing < 0
    or to_target.mul_int(2 * closing)
        .compare(Integer.from_i128(size_squared * @room(rail)).shl(200))
      < 0
}

pub fn Scene.is_playable(self, aim: (Int, Int)) -> Bool {
  @is_open(aim) and @rails().all(rail => @clears(rail, aim))
}

// Rolls the cue ball to the target's left edge (1) or right edge (-1), in floats, and measures how
// near it comes to the cushion.
fn Scene.rail_stops_edge_shot(self, rail: Rail, side: F64) -> Bool {
  angle = @bearing() + side * @edge_degrees().to_radians()
  closing = F64(rail.out_x) * angle.cos() + F64(rail.out_y) * angle.sin()
  closing > -1e-9 and closing * @roll_to_edge() > F64(@room(rail)) / 200.0 - 1e-9
}

// Rolls the cue ball to the target's left edge (1) or right edge (-1), in floats, and measures how
// near it comes to the ball.
pub fn Scene.stops_edge_shot(self, ball: Disk, side: F64) -> Bool {
  length = @roll_to_edge()
  angle = @bearing() + side * @edge_degrees().to_radians()
  (x, y) = (F64(ball.x - @cue.x), F64(ball.y - @cue.y))
  along = x * angle.cos() + y * angle.sin()
  nearest = min(along, length)
  along > -1e-9 and (x - nearest * angle.cos()).hypot(y - nearest * angle.sin()) < @reach() + 1e-9
}

// A diameter, in millimeters.
pub fn Scene.reach(self) -> F64 { F64(@diameter) / 100.0 }

pub fn Scene.edge_degrees(self) -> F64 { @reach().atan2(@roll_to_edge()).to_degrees() }

fn Scene.roll_to_edge(self) -> F64 {
  F64(10_000 * @cue.distance_squared(@target) - @diameter * @diameter).sqrt() / 100.0
}

pub fn Scene.bearing(self) -> F64 { F64(@target.y - @cue.y).atan2(F64(@target.x - @cue.x)) }

// The shot that's this far to the player's left of the target's center. As y runs up, left is
// counterclockwise.
pub fn Scene.aim(self, degrees: F64) -> (Int, Int) {
  angle = @bearing() + degrees.to_radians()
  (nanos(angle.cos()), nanos(angle.sin()))
}

fn nanos(x: F64) -> Int { (x * 1e9).round().to_int() else panic("a sine is small") }

// The balls that stop an edge shot on any of these sides, nearest first.
pub fn Scene.blockers(self, sides: [F64] = [1.0, -1.0]) -> List<Disk> {
  @others
    .filter(ball => sides.any(side => @stops_edge_shot(ball, side)))
    .sorted_by(ball => ball.distance_squared(@cue))
}

// In degrees to the left of the target's center, to within `blur`.
pub data Span { left: F64, right: F64 }
pub const blur = 1e-6

// Finds the open shots by playing them.
pub fn Scene.lane(self) -> Span? {
  var lane = Span { left: @edge_degrees(), right: -@edge_degrees() }
  for ball in @blockers() {
    alone = Scene { ..self, others: [ball] }
    lane = try @narrowed(lane, side => @stops_edge_shot(ball, side), aim => alone.is_open(aim))
  }

  lane
}

pub fn Scene.playable_lane(self) -> Span? {
  var lane = try @lane()
  for rail in @rails() {
    lane = try @narrowed(lane, side => @rail_stops_edge_shot(rail, side), aim => @clears(rail, aim))
  }

  lane
}

// Some open shot isn't playable, if only the one along an edge.
pub fn Scene.loses_a_shot(self) -> Bool {
  open = @lane() else return false
  playable = @playable_lane() else return true
  open.left - playable.left > blur
    or playable.right - open.right > blur
    or [1.0, -1.0].any(side => {
      @blockers([side]).is_empty() and @rails().any(rail => @rail_stops_edge_shot(rail, side))
    })
}

// What one obstacle leaves of the lane. The last shot that it stops is found by halving.
fn Scene.narrowed(
  self,
  lane: Span,
  stops_edge: fn(F64) -> Bool,
  is_clear: fn((Int, Int)) -> Bool,
) -> Span? {
  (is_on_left, is_on_right) = (stops_edge(1.0), stops_edge(-1.0))
  if not is_on_left and not is_on_right { return lane }

  // A cue ball that's pinned between it and the target loses only the two edges.
  if is_on_left and is_on_right {
    return if is_clear(@aim(0.0)) { lane } else { none }
  }

  var stopped = if is_on_left { @edge_degrees() } else { -@edge_degrees() }
  var clear = -stopped
  while (stopped - clear).abs() > blur / 4.0 {
    middle = (stopped + clear) / 2.0
    if is_clear(@aim(middle)) { clear = middle } else { stopped = middle }
  }

  rest = if is_on_left {
    Span { ..lane, left: min(lane.left, clear) }
  } else {
    Span { ..lane, right: max(lane.right, clear) }
  }

  if rest.left - rest.right > blur { rest } else { none }
}

// The first center is the target's, and all are measured from the cue ball. Other balls that have
// no room are left out.
pub fn scene_of(diameter: Int, centers: [(Int, Int)], cue: (Int, Int) = (0, 0)) -> Scene? {
  var placed: List<Disk> = [Disk { name: "cue", x: cue.0, y: cue.1 }]
  for index, (x, y) in centers {
    ball = Disk { name: if index == 0 { "red" } else { "ball{index}" }, x: cue.0 + x, y: cue.1 + y }
    if placed.all(other => 10_000 * ball.distance_squared(other) >= diameter * diameter) {
      placed.push(ball)
    } else if index == 0 {
      return none
    }
  }

  Scene { diameter, cue: placed[0], target: placed[1], others: placed[2..] }
}

// Balls of a few millimeters touch and graze in many ways on a grid.
pub fn tiny_crowd(seed: u64) -> Scene {
  var rng = random.new(seed)
  loop {
    centers = List.filled_by(2 + rng.below(6), _ => (up_to(edit rng, 16), up_to(edit rng, 16)))
    if scene_of(100 * (1 + rng.below(5)), centers) is some(scene) { return scene }
  }
}

// Real balls, scattered along a shot and around the target.
pub fn real_shot(seed: u64) -> Scene {
  var rng = random.new(seed)
  loop {
    (x, y) = (up_to(edit rng, 2000), up_to(edit rng, 1000))
    var centers: List<(Int, Int)> = [(x, y)]
    for _ in 0..1 + rng.below(4) {
      tenths = min(rng.below(16), 10)
      centers.push((x * tenths / 10 + up_to(edit rng, 120), y * tenths / 10 + up_to(edit rng, 120)))
    }

    cue = (up_to(edit rng, 3000), up_to(edit rng, 3000))
    if scene_of(5000 + rng.below(1200), centers, cue) is some(scene) { return scene }
  }
}

// Real balls, with the target close enough that a drawing is to scale.
pub fn short_shot(seed: u64) -> Scene {
  var rng = random.new(seed)
  loop {
    centers = List.filled_by(2 + rng.below(6), _ => (up_to(edit rng, 200), up_to(edit rng, 200)))
    if scene_of(5250, centers, (900, 400)) is some(scene) { return scene }
  }
}

// Real balls, with the target touching the cue ball or less than a ball's width from it.
pub fn close_shot(seed: u64) -> Scene {
  var rng = random.new(seed)
  var centers: List<(Int, Int)> = [(30 + rng.below(1 + rng.below(60)), 40)]
  for _ in 0..rng.below(8) { centers.push((up_to(edit rng, 100), up_to(edit rng, 100))) }
  scene_of(5000, centers, (900, 400)) else panic("the target has room")
}

// Moves the balls onto a table whose cushions are near the cue ball and the target, and often as
// near as they can be. Other balls that don't fit on it are left out.
pub fn Scene.on_tight_table(self, seed: u64) -> Scene {
  var rng = random.new(seed)
  radius = @diameter.ceil_div(200)
  margins = List.filled_by(4, _ => radius + rng.below(1 + radius * rng.below(5)))
  (x, y) = (min(@cue.x, @target.x) - margins[0], min(@cue.y, @target.y) - margins[1])
  length = max(@cue.x, @target.x) + margins[2] - x
  width = max(@cue.y, @target.y) + margins[3] - y
  Scene {
    diameter: @diameter,
    cue: @cue.measured_from(x, y),
    target: @target.measured_from(x, y),
    others: @others
      .map(ball => ball.measured_from(x, y))
      .filter(ball => radius <= ball.x <= length - radius and radius <= ball.y <= width - radius),
    bounds: (length, width),
  }
}

fn Disk.measured_from(self, x: Int, y: Int) -> Disk { Disk { ..self, x: @x - x, y: @y - y } }

// From -limit to limit.
fn up_to(edit rng: Rng, limit: Int) -> Int { rng.below(2 * limit + 1) - limit }
