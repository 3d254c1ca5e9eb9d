// What one ball hides of the target.
//
// The cue ball touches a ball when its center reaches the circle of one diameter around that ball,
// its contact circle. So a shot is a ray from the cue ball's center, and the rays that touch a ball
// form a cone. Where the two balls' cones overlap, the nearer ball is met first, unless their
// contact circles cross at a point that the cue ball can see. That point is a dead heat, and each
// ball takes the shots on its own side of it.
//
// The balls are all of one size, so the nearer one has the wider cone. It follows that a shadow
// never sits in the middle of the target, but always runs inward from the edge on the ball's side.
part proofs/limit, proofs/witness

import big { Integer }
import ./direction { Direction, Vector }
import ./exact { Number }
import ./layout { Diameter, Point }
import ./pair { Lens, Pair }
import ./ray { Aim, Ray }
import ./shot { Setup, Shot }

// The shots at the target that a ball stops, from one edge up to and including a direction. A ball
// on the line of centers is on both sides.
pub data Shadow { from_left_to: Direction?, from_right_to: Direction? }

pub spec fn Shadow.covers(self, aim: Aim) -> Bool {
  (@from_left_to is some(limit) and aim.versus(limit.ray()) >= 0)
    or (@from_right_to is some(limit) and aim.versus(limit.ray()) <= 0)
}

// It's on at least one side, and covers a shot at the target on each side that it's on.
pub spec fn Shadow.has_shots(self, setup: Setup) -> Bool {
  (@from_left_to is not none or @from_right_to is not none)
    and (if @from_left_to is some(limit) {
      any aim: Aim { setup.is_on_target(aim) and aim.versus(limit.ray()) >= 0 }
    })
    and (if @from_right_to is some(limit) {
      any aim: Aim { setup.is_on_target(aim) and aim.versus(limit.ray()) <= 0 }
    })
}

pub spec fn Shadow.is_forward(self) -> Bool {
  (if @from_left_to is some(limit) { limit.ray().is_forward() })
    and (if @from_right_to is some(limit) { limit.ray().is_forward() })
}

// Of two vectors on the table, in hundredths of a millimeter. The product of two of these fits too.
type Product = i128 where -80_000_000_000_000_000 <= it <= 80_000_000_000_000_000
type Width = i128 where 1 <= it <= 100_000

// The cue ball, the target and another ball, in hundredths of a millimeter. With t and b as the
// vectors from the cue ball to the other two, the ball is at (dot, cross)/|t| from the line of
// centers. It's mirrored if need be, so that it's never on the right.
data Triangle {
  target_squared: Product,  // t·t
  ball_squared: Product,    // b·b
  dot: Product,             // t·b
  cross: Product,           // |t × b|
  diameter: Width,
}

// The shot that grazes the target's left edge.
pub fn left_edge(cue: Point, target: Point, diameter: Diameter) -> Direction {
  spec setup = Setup { cue, target, diameter }
  claim if setup.is_legal() { are_edges(result.ray(), result.ray().mirrored(), setup) } by {
    edges_are_exact(setup)
  }

  tangent_squared = 10_000 * cue.distance_squared(target) - diameter * diameter
  Direction(Vector(0, diameter), Vector(1, 0), tangent_squared)
}

// The shots at the target are just those from one ray to the other.
pub spec fn are_edges(left: Ray, right: Ray, setup: Setup) -> Bool {
  left.is_forward() and right.is_forward() and left.is_left_of(right) and every aim: Aim {
    setup.is_on_target(aim)
      == (aim.is_forward() and aim.versus(left) <= 0 and aim.versus(right) >= 0)
  }
}

// Returns none if the ball stops no shot at the target. No two of the three balls may overlap.
pub fn cast(cue: Point, target: Point, ball: Point, diameter: Diameter) -> Shadow? {
  spec setup = Setup { cue, target, diameter }

  // The shadow covers just the shots that the ball stops.
  claim every aim: Aim {
    if setup.has_room_for(ball) and setup.is_on_target(aim) {
      setup.is_stopped(aim, ball) == (result is some(shadow) and shadow.covers(aim))
    }
  } by {
    shadow_is_exact(setup, ball, aim, result)
  }

  // A ball has a shadow only if it stops some shot.
  claim if setup.has_room_for(ball) and result is some(shadow) { shadow.has_shots(setup) } by {
    shadow_has_shots(setup, ball, result)
  }

  // Its limits can be compared with other directions.
  claim if setup.has_room_for(ball) and result is some(shadow) { shadow.is_forward() } by {
    if triangle_of(setup, ball).has_limit() { limit_is_forward(triangle_of(setup, ball)) }
  }

  cross = (target.x - cue.x) * (ball.y - cue.y) - (target.y - cue.y) * (ball.x - cue.x)
  dot = (target.x - cue.x) * (ball.x - cue.x) + (target.y - cue.y) * (ball.y - cue.y)
  triangle = Triangle {
    target_squared: 10_000 * cue.distance_squared(target),
    ball_squared: 10_000 * cue.distance_squared(ball),
    dot: 10_000 * dot,
    cross: 10_000 * cross.abs(),
    diameter,
  }

  proof if setup.has_room_for(ball) { triangle_is_legal(setup, ball) }
  prove triangle == triangle_of(setup, ball)
  limit = try triangle.shadow_limit()
  Shadow {
    from_left_to: if cross >= 0 { limit } else { none },
    from_right_to: if cross <= 0 { limit.mirrored() } else { none },
  }
}

fn Triangle.shadow_limit(self) -> Direction? {
  claim if @is_legal() { (result is not none) == @has_limit() }
  claim if @is_legal() and result is some(limit) { limit.ray() == @limit() }

  if not @cones_meet() { return none }
  if @sees_dead_heat() { return @dead_heat() }
  if @ball_squared <= @target_squared { @ball_right_edge() } else { none }
}

// The angle between the balls is at most the sum of their cones' half angles. This compares the
// cosines, times |t|·|b|.
fn Triangle.cones_meet(self) -> Bool {
  claim result == @has_shared_shot()

  reach_squared = @diameter * @diameter
  lean = @dot + reach_squared
  lean >= 0 and lean * lean >= (@target_squared - reach_squared) * (@ball_squared - reach_squared)
}

// The contact circles cross at a point that's on the side of each that faces the cue ball.
fn Triangle.sees_dead_heat(self) -> Bool {
  claim if result { @chord() >= 0 }
  claim if @is_legal() { result == @is_dead_heat() }

  chord_squared = @chord_squared()
  if chord_squared < 0 { return false }

  // A cue ball that touches both balls is on that point, so there's no direction to it. It's a dead
  // heat wherever the cones overlap.
  if @ball_squared == @diameter * @diameter { return false }

  // The point is in sight from a wedge behind it, between the two circles' tangents there. This is
  // how far the cue ball is from the line through the balls, against how far it needs to be.
  needed = Integer.from_i128(chord_squared + (@target_squared - @ball_squared).abs())
  Integer.from_i128(@cross * @cross)
      .mul(Integer.from_i128(4 * chord_squared))
      .compare(needed.mul(needed).mul(Integer.from_i128(@gap_squared())))
    >= 0
}

// The direction to the nearer end of the contact circles' common chord, which is half a chord from
// the middle of the two balls.
fn Triangle.dead_heat(self) -> Direction {
  require @gap_squared() >= 0, @chord_squared() >= 0
  claim never panics
  claim result.ray() == @crossing_ray()

  gap_squared = @gap_squared()
  Direction(
    Vector(gap_squared * (@target_squared + @dot), gap_squared * @cross),
    Vector(-@cross, @dot - @target_squared),
    gap_squared * @chord_squared(),
  )
}

// The direction to the ball, turned right by its cone's half angle.
fn Triangle.ball_right_edge(self) -> Direction {
  require @ball_squared >= @diameter * @diameter
  claim never panics
  claim result.ray() == @edge_ray()

  Direction(
    Vector(@diameter * @cross, -@diameter * @dot),
    Vector(@dot, @cross),
    @ball_squared - @diameter * @diameter,
  )
}

// Between the centers of the target and the ball.
fn Triangle.gap_squared(self) -> i128 { @target_squared + @ball_squared - 2 * @dot }

// This is negative if the contact circles don't meet.
fn Triangle.chord_squared(self) -> i128 { 4 * @diameter * @diameter - @gap_squared() }
