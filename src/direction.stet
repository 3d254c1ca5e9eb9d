// Exact directions for a shot, measured from the line of centers: the line from the cue ball's
// center to the target's.
import big { Integer }
import ./exact { Number }
import ./ray { Aim, Ray }
import ./surd { Surd }

pub data Vector { ahead: Integer, left: Integer }

// The direction of base + scaled·√radicand. Every direction at which something changes for a shot
// has this form.
pub data Direction { base: Vector, scaled: Vector, radicand: Integer } where not radicand.negative

pub fn Vector.new(ahead: i128, left: i128) -> Vector {
  Vector { ahead: Integer.from_i128(ahead), left: Integer.from_i128(left) }
}

pub fn Direction.new(take base: Vector, take scaled: Vector, radicand: i128) -> Direction {
  require radicand >= 0

  Direction { base, scaled, radicand: Integer.from_i128(radicand) }
}

pub spec fn Direction.ray(self) -> Ray {
  opaque
  radicand = @radicand.value()
  Ray {
    ahead: Number { whole: @base.ahead.value(), scale: @scaled.ahead.value(), radicand },
    left: Number { whole: @base.left.value(), scale: @scaled.left.value(), radicand },
  }
}

// Swaps left and right.
pub fn Direction.mirrored(self) -> Direction {
  claim result.ray() == @ray().mirrored()

  Direction { ..self, base: @base.mirrored(), scaled: @scaled.mirrored() }
}

// Neither direction may point backward, though either may be square to the line of centers.
pub fn Direction.is_left_of(self, other: Direction) -> Bool {
  claim result == @ray().is_left_of(other.ray()) by { unfold @ray().is_left_of(other.ray()) }

  // It's exact, however near the two are: it's true just when some shot fits between them.
  claim if @ray().is_forward() and other.ray().is_forward() {
    result == any aim: Aim { aim.is_between(@ray(), other.ray()) }
  } by {
    ray.order_is_exact(@ray(), other.ray())
  }

  // This is the cross product of `other` with `self`.
  turn = surd.sign_with_two_roots(
    Surd { whole: other.base.cross(@base), scale: other.base.cross(@scaled) },
    Surd { whole: other.scaled.cross(@base), scale: other.scaled.cross(@scaled) },
    @radicand,
    other.radicand,
  )

  // With no turn, they're the same direction, or else one is hard left and the other hard right.
  if turn == 0 { @side() > other.side() } else { turn > 0 }
}

// Degrees to the left of the line of centers. This is rounded, so it's only for showing.
pub fn Direction.degrees(self) -> F64 {
  root = rounded(@radicand).sqrt()
  ahead = rounded(@base.ahead) + rounded(@scaled.ahead) * root
  left = rounded(@base.left) + rounded(@scaled.left) * root
  left.atan2(ahead).to_degrees()
}

// Returns 1 for a shot to the left of the line of centers, -1 for one to its right, or else 0.
pub fn Direction.side(self) -> Int {
  claim result == @ray().left.sign()

  Surd { whole: @base.left, scale: @scaled.left }.sign(@radicand)
}

fn Vector.mirrored(self) -> Vector { Vector { ahead: @ahead, left: @left.neg() } }

fn Vector.cross(self, other: Vector) -> Integer {
  @ahead.mul(other.left).sub(@left.mul(other.ahead))
}

fn rounded(n: Integer) -> F64 { n.to_float() else panic("a direction is made of i128s") }
