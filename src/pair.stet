// The geometry of one shot past two balls, as lemmas for shadow's proofs. None of this is built
// into the program.
part proofs/dead_heat

import ./exact { Number }

// The cue ball starts at (0, 0), and rolls along the first axis. The target is at (a, s), the ball
// is at (b, t), and r is a diameter squared.
pub spec data Pair { a: Int, s: Int, b: Int, t: Int, r: Int }

pub spec fn Pair.target_squared(self) -> Int { @a * @a + @s * @s }
pub spec fn Pair.ball_squared(self) -> Int { @b * @b + @t * @t }
pub spec fn Pair.dot(self) -> Int { @a * @b + @s * @t }
pub spec fn Pair.cross(self) -> Int { @a * @t - @s * @b }

// Neither ball overlaps the cue ball, and the ball isn't to the right of the target.
pub spec fn Pair.is_legal(self) -> Bool {
  @r > 0 and @target_squared() >= @r and @ball_squared() >= @r and @cross() >= 0
}

pub spec fn Pair.touches_target(self) -> Bool { @a >= 0 and @s * @s <= @r }
pub spec fn Pair.touches_ball(self) -> Bool { @b >= 0 and @t * @t <= @r }

// The shot touches both, and meets the ball no later than the target.
pub spec fn Pair.is_stopped(self) -> Bool {
  opaque
  @touches_target()
    and @touches_ball()
    and Number { whole: @a, scale: -1, radicand: @r - @s * @s }.minus(Number {
      whole: @b,
      scale: -1,
      radicand: @r - @t * @t,
    }).sign() >= 0
}

// The same two balls, by their sum (v, w) and their difference (e, f). Their contact circles cross
// at ((v, w) + κ·(-f, e))/2, where κ = √(chord/gap), and `chord` and `gap` are both squares.
pub spec data Lens { v: Int, w: Int, e: Int, f: Int, chord: Int }

pub spec fn Pair.lens(self) -> Lens {
  (e, f) = (@b - @a, @t - @s)
  Lens { v: @a + @b, w: @s + @t, e, f, chord: 4 * @r - e * e - f * f }
}

pub spec fn Lens.gap(self) -> Int { @e * @e + @f * @f }

// How much farther the ball is than the target, as a difference of squares.
pub spec fn Lens.farther(self) -> Int { @v * @e + @w * @f }

// Twice the cross product of the target and the ball.
pub spec fn Lens.cross(self) -> Int { @v * @f - @w * @e }

// The cue ball can see the point where the circles cross.
pub spec fn Lens.is_in_sight(self) -> Bool {
  opaque
  needed = @chord + @farther().abs()
  @chord >= 0 and @cross() * @cross() * @chord >= needed * needed * @gap()
}

// Returns 1 if that point is left of the shot, -1 if it's right of it, or 0 if it's on it.
pub spec fn Lens.side(self) -> Int {
  opaque
  (@w * @w.abs() * @gap() + @e * @e.abs() * @chord).sign()
}

// Where the circles cross in sight, the ball takes just the shots on its side of the dead heat.
pub proof fn dead_heat_divides_shots(pair: Pair) {
  require pair.is_legal(), pair.touches_target(), pair.lens().gap() > 0
  require pair.ball_squared() > pair.r, pair.lens().is_in_sight()
  claim pair.is_stopped() == (pair.lens().side() <= 0)

  spec lens = pair.lens()
  stopped_without_roots(pair)
  swap_changes_sides(lens)
  if lens.side() <= 0 {
    left_of_dead_heat_touches_ball(lens)
    if lens.farther() >= 0 { left_of_dead_heat_is_covered(lens) }
  }

  if not pair.touches_ball() { return }
  if lens.farther() > 0 {
    if not lens.meets_target_first() { farther_ball_is_first_only_past_dead_heat(lens) }
  } else if lens.meets_target_first() {
    farther_ball_is_first_only_past_dead_heat(lens.swapped())
  } else if lens.side() > 0 {
    left_of_dead_heat_is_covered(lens.swapped())
  }
}

// Otherwise the nearer ball takes every shot that touches it.
pub proof fn nearer_ball_is_first(pair: Pair) {
  require pair.is_legal(), pair.touches_target(), pair.lens().gap() > 0
  require pair.ball_squared() == pair.r or not pair.lens().is_in_sight()
  claim pair.is_stopped() == (pair.touches_ball() and pair.ball_squared() <= pair.target_squared())

  spec lens = pair.lens()
  stopped_without_roots(pair)
  swap_changes_sides(lens)
  if not pair.touches_ball() { return }
  if pair.ball_squared() == pair.r {
    touching_ball_is_first(pair)
  } else if lens.farther() > 0 {
    if not lens.meets_target_first() { farther_ball_is_first_only_past_dead_heat(lens) }
  } else if lens.meets_target_first() {
    farther_ball_is_first_only_past_dead_heat(lens.swapped())
  }
}

// The shot is along the ball's right edge, or left of it. A shot that's hard right is never left of
// anything, and it isn't along an edge that's hard left.
pub spec fn Pair.is_past_edge(self) -> Bool {
  opaque
  @t * @t.abs() * (@ball_squared() - @r) <= @r * @b * @b.abs()
    and not (@a == 0 and @s > 0 and @t <= 0)
}

// A nearer ball's cone runs past the target's left edge. The one exception is a cue ball that's
// between two touching balls, where the shot that's hard right grazes both.
pub proof fn edge_divides_shots(pair: Pair) {
  require pair.is_legal(), pair.touches_target(), pair.dot() + pair.r >= 0
  require pair.ball_squared() <= pair.target_squared()
  claim if pair.is_past_edge() { pair.touches_ball() }
  claim if pair.touches_ball() { pair.is_past_edge() or (pair.cross() == 0 and pair.s > 0) }

  exact.sign_multiplies(pair.s, pair.b)
  if pair.t < 0 and pair.b < 0 and pair.t * pair.t >= pair.r {
    only_hard_right_is_that_far_round(pair)
  }
}

proof fn only_hard_right_is_that_far_round(pair: Pair) {
  require pair.is_legal(), pair.touches_target(), pair.dot() + pair.r >= 0
  require pair.t < 0, pair.b < 0, pair.t * pair.t >= pair.r
  claim pair.a == 0 and pair.s > 0

  spec (a, s, b, t, r) = (pair.a, pair.s, pair.b, pair.t, pair.r)
  exact.sign_multiplies(s, b)
  prove s >= 0
  exact.signed_squares(s, t)

  // So |t|·(a² + s²) ≤ s·r, where s ≤ |t| and r ≤ a² + s², and both of those are equalities.
  prove -t * pair.target_squared() <= s * r
}

// Of two balls that are equally far to each side of a shot, it meets the one that's less far along.
pub proof fn level_ball_is_first(pair: Pair) {
  require pair.touches_target(), pair.t == -pair.s, 0 <= pair.b <= pair.a
  claim pair.is_stopped()

  stopped_without_roots(pair)
}
