// Where the balls are. A Layout is always one that could be set up on a real table.
import unicode

// A kilometer either way keeps a squared distance, in hundredths of a millimeter, inside an Int.
pub type Coordinate = Int where -1_000_000 <= it <= 1_000_000
pub type Length = Int where 1 <= it <= 1_000_000

// In hundredths of a millimeter, since a snooker ball is 52.5 mm across and a pool ball 57.15 mm.
pub type Diameter = Int where 1 <= it <= 100_000

// A diameter as it's written, whose units are those hundredths.
pub type Millimeters = Decimal(2)

// In millimeters. Seen from above, x runs to the right and y runs up.
pub data Point { x: Coordinate, y: Coordinate }

// Which balls are on goes by their names, so a name has nothing in it that a reader can't see.
pub type Name = Text where first_unseen(it) is none

pub fn first_unseen(text: Str) -> Char? {
  text.chars.first_where(c => c.is_space() or unicode.is_default_ignorable(c))
}

pub data Ball { name: Name, center: Point }

// The playing area inside the cushions, with one corner at (0, 0).
pub data Table { length: Length, width: Length }

// Seen from above. Each runs unbroken from one corner to the next.
pub type Cushion = top | bottom | left | right

pub type Misplaced = off_table | overlaps(Text)

pub type Layout {
  pub readonly diameter: Diameter,
  pub readonly bounds: Table?,
  pub readonly balls: List<Ball>,
}
  // No two balls overlap.
  claim every i in 0..@balls.size {
    every j in 0..i { are_apart(@balls[i].center, @balls[j].center, @diameter) }
  }
  // No ball is in a cushion or beyond it.
  claim every ball in @balls { is_on_table(ball.center, @bounds, @diameter) }

// The centers are at least a diameter apart.
pub spec fn are_apart(a: Point, b: Point, diameter: Int) -> Bool {
  across = 100 * a.x - 100 * b.x
  up = 100 * a.y - 100 * b.y
  across * across + up * up >= diameter * diameter
}

// The center is at least a radius inside each cushion, if there are any.
pub spec fn is_on_table(center: Point, bounds: Table?, diameter: Int) -> Bool {
  some(area) = bounds else return true
  diameter <= 200 * center.x <= 200 * area.length - diameter
    and diameter <= 200 * center.y <= 200 * area.width - diameter
}

pub fn Point.distance_squared(self, other: Point) -> Int {
  (@x - other.x) * (@x - other.x) + (@y - other.y) * (@y - other.y)
}

pub fn Layout.new(diameter: Diameter, bounds: Table?) -> Layout {
  claim result.diameter == diameter and result.bounds == bounds and result.balls.is_empty()

  Layout { diameter, bounds, balls: [] }
}

// Says why a ball can't be put at `center`, or returns none if it can.
pub fn Layout.obstacle(self, center: Point) -> Misplaced? {
  claim (result is none) == @has_room(center)

  if @bounds is some(area) {
    margin = min(min(center.x, area.length - center.x), min(center.y, area.width - center.y))
    if 200 * margin < @diameter { return :off_table }
  }

  ball = try @balls.first_where(
    other => 10_000 * center.distance_squared(other.center) < @diameter * @diameter
  )
  :overlaps(ball.name)
}

pub spec fn Layout.has_room(self, center: Point) -> Bool {
  is_on_table(center, @bounds, @diameter)
    and every ball in @balls { are_apart(center, ball.center, @diameter) }
}

pub fn Layout.place(edit self, take ball: Ball) {
  // A ball is refused only if there's no room for it.
  claim succeeds == (old self).has_room((old ball).center)
  claim @balls == if succeeds { old @balls + [old ball] } else { old @balls }
  claim @diameter == old @diameter and @bounds == old @bounds

  if @obstacle(ball.center) is some(reason) { fail reason }
  @balls.push(ball)
}

// A layout of object balls, with the cue ball somewhere that has room for it. The two lists share
// out the layout's balls, and keep their order.
pub type Position {
  pub readonly layout: Layout,
  pub readonly cue: Point,
  pub readonly targets: List<Ball>,  // the balls on
  pub readonly others: List<Ball>,   // the balls that could be in the way
}
  claim @layout.has_room(@cue)
  claim @targets.size > 0 and every ball in @targets { @layout.balls.has(ball) }
  claim every ball: Ball {
    @others.has(ball) == (@layout.balls.has(ball) and not @targets.has(ball))
  }

// `names_on` has the names of the balls on.
pub fn Position.new(take layout: Layout, cue: Point, names_on: Set<Text>) -> Position {
  require layout.balls.any(ball => names_on.has(ball.name))
  claim succeeds == (old layout).has_room(cue)
  claim if succeeds {
    result.layout == old layout
      and result.cue == cue
      and result.targets == (old layout).balls.filter(ball => names_on.has(ball.name))
  }

  if layout.obstacle(cue) is some(reason) { fail reason }
  targets = layout.balls.filter(ball => names_on.has(ball.name))
  others = layout.balls.filter(ball => not names_on.has(ball.name))
  Position { layout, cue, targets, others }
}

// The ball is on the table, and isn't a ball on.
pub spec fn Position.is_other(self, ball: Ball) -> Bool {
  @layout.balls.has(ball) and not @targets.has(ball)
}

// Returns none if there's no room for the cue ball there.
pub fn Position.with_cue_at(self, cue: Point) -> Position? {
  claim (result is not none) == @layout.has_room(cue)
  claim if result is some(moved) { moved == Position { ..self, cue } }

  if @layout.obstacle(cue) is none { Position { ..self, cue } } else { none }
}

// For a place that's already known to have room for the cue ball.
pub fn Position.move_cue(edit self, cue: Point) {
  proved require @layout.has_room(cue)
  claim self == Position { ..old self, cue }

  @cue = cue
}
