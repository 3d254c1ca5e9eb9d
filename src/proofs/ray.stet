part of ray

// A ray's corners are the two aims that it becomes with the ends of a bracket in place of its root.
// They're on either side of it, and if the bracket is fine enough, they can stand in for it.
pub spec fn Ray.at(self, root: Int, unit: Int) -> Aim {
  Aim { ahead: @ahead.at(root, unit), left: @left.at(root, unit) }
}

spec fn Ray.is_shown_by(self, bracket: Bracket) -> Bool {
  @ahead.has_sign_across(bracket, @ahead.sign()) and @left.has_sign_across(bracket, @left.sign())
}

spec fn Ray.bracket(self, factor: Int) -> Bracket {
  require factor > 0

  exact.bracket_of(@ahead.radicand, @ahead.precision() * @left.precision() * factor)
}

proof fn ray_is_shown(ray: Ray, factor: Int) {
  require factor > 0
  claim ray.is_shown_by(ray.bracket(factor))

  exact.precise_enough(ray.ahead, ray.left.precision() * factor)
  exact.precise_enough(ray.left, ray.ahead.precision() * factor)
}

proof fn corner_stands_in(aim: Aim, ray: Ray, bracket: Bracket) {
  require ray.is_shown_by(bracket)
  require ray.turn_to(aim).has_sign_across(bracket, ray.turn_to(aim).sign())
  claim aim.versus_aim(ray.at(bracket.low, bracket.unit)) == aim.versus(ray)
  claim aim.versus_aim(ray.at(bracket.high, bracket.unit)) == aim.versus(ray)
}

proof fn three_aims_keep_order(a: Aim, b: Aim, c: Aim) {
  require a.is_forward(), b.is_forward(), c.is_forward()
  claim chains(a.versus_aim(b), b.versus_aim(c), a.versus_aim(c))
}

proof fn aim_shows_order(aim: Aim, a: Ray, b: Ray) {
  require aim.is_forward(), a.is_forward(), b.is_forward(), aim.versus(a) < aim.versus(b)
  claim a.is_left_of(b)

  spec bracket = b.bracket(b.turn_to(aim).precision())
  spec (low, high) = (b.at(bracket.low, bracket.unit), b.at(bracket.high, bracket.unit))
  ray_is_shown(b, b.turn_to(aim).precision())
  exact.precise_enough(b.turn_to(aim), b.ahead.precision() * b.left.precision())
  corner_stands_in(aim, b, bracket)
  aims_keep_order(low, aim, a)
  aims_keep_order(high, aim, a)
  corners_show_order(a, b, bracket)
}

proof fn corners_show_order(a: Ray, b: Ray, bracket: Bracket) {
  spec (low, high) = (b.at(bracket.low, bracket.unit), b.at(bracket.high, bracket.unit))

  require a.is_forward(), b.is_forward(), b.is_shown_by(bracket)
  require low.versus(a) < 0, high.versus(a) < 0

  claim a.is_left_of(b)

  corner_turn(a, b, bracket.low, bracket.unit)
  corner_turn(a, b, bracket.high, bracket.unit)
  only_opposites_have_no_turn(low, a)
  only_opposites_have_no_turn(high, a)
  exact.nested_sign_is_bracketed(a.turn_from(b), bracket, -a.turn_to(low).sign())
}

proof fn corner_turn(a: Ray, b: Ray, root: Int, unit: Int) {
  claim a.turn_from(b).at(root, unit).sign() == -a.turn_to(b.at(root, unit)).sign()

  prove a.turn_from(b).at(root, unit) == a.turn_to(b.at(root, unit)).scaled(-1)
}

pub proof fn only_opposites_have_no_turn(aim: Aim, ray: Ray) {
  require aim.is_forward(), ray.is_forward()
  claim if aim.ahead == 0 and ray.ahead.sign() == 0 {
    ray.turn_to(aim).sign() == 0
  } else {
    aim.versus(ray) == ray.turn_to(aim).sign()
  }
}

// The corner on the ray's left if `side` is 1, or on its right if it's -1.
spec fn Ray.corner(self, bracket: Bracket, side: Int) -> Aim {
  opaque

  claim result == @at(bracket.low, bracket.unit) or result == @at(bracket.high, bracket.unit)
  claim if @is_forward() and @is_shown_by(bracket) {
    result.is_forward() and exact.product_sign(result.versus(self), side) >= 0
  } by {
    corners_straddle(self, bracket)
  }

  low = @at(bracket.low, bracket.unit)
  if exact.product_sign(low.versus(self), side) >= 0 {
    low
  } else {
    @at(bracket.high, bracket.unit)
  }
}

proof fn corners_straddle(ray: Ray, bracket: Bracket) {
  spec (low, high) = (ray.at(bracket.low, bracket.unit), ray.at(bracket.high, bracket.unit))
  claim if ray.is_shown_by(bracket) { exact.product_sign(low.versus(ray), high.versus(ray)) <= 0 }

  if not ray.is_shown_by(bracket) { return }
  spec bend = ray.ahead.whole * ray.left.scale - ray.left.whole * ray.ahead.scale
  spec below = Number { ..ray.ahead, whole: bracket.low, scale: -bracket.unit }
  spec above = Number { ..ray.ahead, whole: bracket.high, scale: -bracket.unit }
  prove below.sign() <= 0
  prove above.sign() >= 0
  prove ray.turn_to(low) == below.scaled(bend)
  prove ray.turn_to(high) == above.scaled(bend)
}

// An aim that's no farther right than `right`, and still right of `left`.
spec fn near_right(left: Ray, right: Ray) -> Aim {
  right.corner(right.bracket(left.turn_from(right).precision()), 1)
}

// An aim that's no farther left than `left`, and still left of `aim`.
spec fn near_left(left: Ray, aim: Aim) -> Aim {
  left.corner(left.bracket(left.turn_to(aim).precision()), -1)
}

spec fn sum_of_corners(left: Ray, right: Ray) -> Aim {
  first = near_right(left, right)
  second = near_left(left, first)
  if left.turn_from(right).sign() == 0 { Aim { ahead: 1, left: 0 } } else { middle(second, first) }
}

spec fn middle(left: Aim, right: Aim) -> Aim {
  opaque

  claim if left.is_forward() and right.is_forward() and left.versus_aim(right) > 0 {
    result.is_forward() and result.versus_aim(left) < 0 and result.versus_aim(right) > 0
  }

  if left.ahead + right.ahead == 0 { return Aim { ahead: 1, left: 0 } }
  Aim { ahead: left.ahead + right.ahead, left: left.left + right.left }
}

proof fn sum_of_corners_is_between(left: Ray, right: Ray) {
  spec aim = sum_of_corners(left, right)
  claim if left.is_forward() and right.is_forward() and left.is_left_of(right) {
    aim.is_between(left, right)
  }

  if not (left.is_forward() and right.is_forward() and left.is_left_of(right)) { return }
  if left.turn_from(right).sign() == 0 {
    no_turn_means_opposite(left, right)
    return
  }

  spec first = near_right(left, right)
  spec second = near_left(left, first)
  near_right_is_between(left, right)
  near_left_is_between(left, first)
  aims_keep_order(aim, first, right)
  aims_keep_order(aim, second, left)
}

proof fn no_turn_means_opposite(left: Ray, right: Ray) {
  require left.is_forward(), right.is_forward(), left.turn_from(right).sign() == 0
  require left.left.sign() > right.left.sign()
  claim left.left.sign() == 1 and right.left.sign() == -1

  spec bracket = right.bracket(1)
  ray_is_shown(right, 1)
  corner_turn(left, right, bracket.low, bracket.unit)
  corner_turn(left, right, bracket.high, bracket.unit)
  if left.left.sign() == 0 or right.left.sign() == 0 {
    exact.nested_sign_is_bracketed(left.turn_from(right), bracket, 1)
  }
}

proof fn near_right_is_between(left: Ray, right: Ray) {
  require left.is_forward(), right.is_forward(), left.turn_from(right).sign() == 1

  spec aim = near_right(left, right)
  claim aim.is_forward() and aim.versus(right) >= 0 and aim.versus(left) < 0

  spec bracket = right.bracket(left.turn_from(right).precision())
  ray_is_shown(right, left.turn_from(right).precision())
  exact.nested_precise_enough(
    left.turn_from(right),
    right.ahead.precision() * right.left.precision(),
  )
  corner_turn(left, right, bracket.low, bracket.unit)
  corner_turn(left, right, bracket.high, bracket.unit)
}

proof fn near_left_is_between(left: Ray, right: Aim) {
  require left.is_forward(), right.is_forward(), right.versus(left) < 0

  spec aim = near_left(left, right)
  claim aim.is_forward() and aim.versus(left) <= 0 and aim.versus_aim(right) > 0

  ray_is_shown(left, left.turn_to(right).precision())
  exact.precise_enough(left.turn_to(right), left.ahead.precision() * left.left.precision())
  corner_stands_in(right, left, left.bracket(left.turn_to(right).precision()))
}

// If a ray's root is the fraction root/unit, there's an aim along it.
pub proof fn exact_root_gives_aim(along: Ray, root: Int, unit: Int) {
  spec error = Number { ..along.ahead, whole: root, scale: -unit }

  require unit > 0, error.sign() == 0, along.ahead.sign() > 0

  claim along.at(root, unit).ahead > 0 and along.turn_to(along.at(root, unit)).sign() == 0

  spec aim = along.at(root, unit)
  spec bend = along.ahead.whole * along.left.scale - along.left.whole * along.ahead.scale
  prove along.turn_to(aim) == error.scaled(bend)
  prove Number { ..error, whole: aim.ahead, scale: 0 }
    == along.ahead.scaled(unit).plus(error.scaled(along.ahead.scale))
}
