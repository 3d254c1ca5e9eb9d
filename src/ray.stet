// Directions as claims see them: exact, and in order from hard right to hard left. None of this is
// built into the program.
part proofs/ray

import ./exact { Bracket, Nested, Number }

// A direction with whole-number parts of any size. There's one between any two different rays.
pub spec data Aim { ahead: Int, left: Int }

pub spec data Ray { ahead: Number, left: Number } where ahead.radicand == left.radicand

// It doesn't point backward, though it may be hard left or hard right.
pub spec fn Aim.is_forward(self) -> Bool { @ahead > 0 or (@ahead == 0 and @left != 0) }

pub spec fn Ray.is_forward(self) -> Bool {
  @ahead.sign() > 0 or (@ahead.sign() == 0 and @left.sign() != 0)
}

// Returns 1 if the aim is left of the ray, -1 if it's right of it, or 0 if it's along it.
pub spec fn Aim.versus(self, ray: Ray) -> Int {
  opaque

  claim -1 <= result <= 1

  order(ray.turn_to(self).sign(), @left.sign(), ray.left.sign())
}

// The cross product, which is positive if the aim is to the left.
pub spec fn Ray.turn_to(self, aim: Aim) -> Number {
  @ahead.scaled(aim.left).plus(@left.scaled(-aim.ahead))
}

// With no turn between them, two directions are the same, or one is hard left and one hard right.
pub spec fn order(turn: Int, side: Int, other_side: Int) -> Int {
  if turn == 0 { (side - other_side).sign() } else { turn }
}

pub spec fn Aim.is_between(self, left: Ray, right: Ray) -> Bool {
  @is_forward() and @versus(left) < 0 and @versus(right) > 0
}

pub spec fn Ray.is_left_of(self, other: Ray) -> Bool {
  opaque
  order(@turn_from(other).sign(), @left.sign(), other.left.sign()) > 0
}

// The cross product of `other` with this ray, which has both of their roots in it.
pub spec fn Ray.turn_from(self, other: Ray) -> Nested {
  Nested {
    whole: @turn_to(Aim { ahead: -other.ahead.whole, left: -other.left.whole }),
    scale: @turn_to(Aim { ahead: -other.ahead.scale, left: -other.left.scale }),
    radicand: other.ahead.radicand,
  }
}

// The cross product's sign is exact: one ray is left of another just when an aim fits between them.
pub proof fn order_is_exact(a: Ray, b: Ray) {
  require a.is_forward(), b.is_forward()
  claim a.is_left_of(b) == any aim: Aim { aim.is_between(a, b) }

  prove if a.is_left_of(b) { aim_between(a, b).is_between(a, b) }
  prove every aim: Aim {
    if aim.is_between(a, b) { a.is_left_of(b) }
  } by {
    order_agrees(aim, a, b)
  }
}

// If one ray is left of another, this aim is strictly between them.
pub spec fn aim_between(left: Ray, right: Ray) -> Aim {
  opaque

  claim if left.is_forward() and right.is_forward() and left.is_left_of(right) {
    result.is_between(left, right)
  } by {
    sum_of_corners_is_between(left, right)
  }

  sum_of_corners(left, right)
}

// No aim ever contradicts the order of two rays.
pub proof fn order_agrees(aim: Aim, a: Ray, b: Ray) {
  require aim.is_forward(), a.is_forward(), b.is_forward()
  claim if a.is_left_of(b) {
    aim.versus(a) < 0 or aim.versus(b) > 0
  } else {
    aim.versus(a) >= aim.versus(b)
  }

  if a.is_left_of(b) {
    aims_keep_order(aim, aim_between(a, b), a)
    aims_keep_order(aim, aim_between(a, b), b)
  } else if aim.versus(a) < aim.versus(b) {
    aim_shows_order(aim, a, b)
  }
}

// Returns 1 if the aim is left of the other, -1 if it's right of it, or 0 if they're the same.
pub spec fn Aim.versus_aim(self, other: Aim) -> Int {
  order((other.ahead * @left - other.left * @ahead).sign(), @left.sign(), other.left.sign())
}

// The order is transitive, wherever the ray is among the two aims.
pub proof fn aims_keep_order(a: Aim, b: Aim, ray: Ray) {
  require a.is_forward(), b.is_forward(), ray.is_forward()
  claim chains(a.versus_aim(b), b.versus(ray), a.versus(ray))

  spec (k, with_a, with_b) =
    (ray.ahead.radicand, ray.turn_to(a).precision(), ray.turn_to(b).precision())
  spec own = ray.ahead.precision() * ray.left.precision()
  spec bracket = exact.bracket_of(k, own * with_a * with_b)
  ray_is_shown(ray, with_a * with_b)
  exact.precise_enough(ray.turn_to(a), own * with_b)
  exact.precise_enough(ray.turn_to(b), own * with_a)
  corner_stands_in(a, ray, bracket)
  corner_stands_in(b, ray, bracket)
  three_aims_keep_order(a, b, ray.at(bracket.low, bracket.unit))
}

// The order of a and c follows from that of a and b, and of b and c, unless those two disagree.
pub spec fn chains(a_to_b: Int, b_to_c: Int, a_to_c: Int) -> Bool {
  if exact.product_sign(a_to_b, b_to_c) >= 0 { a_to_c == (a_to_b + b_to_c).sign() }
}

pub spec fn Aim.mirrored(self) -> Aim { Aim { ..self, left: -@left } }
pub spec fn Ray.mirrored(self) -> Ray { Ray { ..self, left: @left.scaled(-1) } }

pub proof fn mirror_swaps_sides(aim: Aim, ray: Ray) {
  claim aim.versus(ray.mirrored()) == -aim.mirrored().versus(ray)

  prove ray.mirrored().turn_to(aim) == ray.turn_to(aim.mirrored()).scaled(-1)
}
