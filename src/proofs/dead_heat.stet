part of pair

spec fn Lens.touches_target(self) -> Bool { @v >= @e and (@w - @f) * (@w - @f) <= @gap() + @chord }

spec fn Lens.touches_ball(self) -> Bool { @v >= -@e and (@w + @f) * (@w + @f) <= @gap() + @chord }

// The cue ball is outside both circles or on them, but not on both.
spec fn Lens.is_legal(self) -> Bool {
  clearance = @v * @v + @w * @w - @chord
  @gap() > 0 and @cross() >= 0 and clearance > 0 and clearance >= 2 * @farther().abs()
}

// The target and the ball change places, as seen in a mirror.
spec fn Lens.swapped(self) -> Lens { Lens { ..self, w: -@w, e: -@e } }

// This is negative if the shot's line crosses the circles' common chord.
spec fn Lens.miss(self) -> Int { @gap() * @w * @w - @e * @e * @chord }

// The stretch of the shot that touches the target is inside the one that touches the ball.
spec fn Lens.is_covered(self) -> Bool { @f * @w + @e * @e <= 0 and @miss() >= 0 }

spec fn Lens.meets_target_first(self) -> Bool {
  if @e > 0 { not @is_covered() } else { @f * @w > @e * @e and @miss() > 0 }
}

proof fn swap_changes_sides(lens: Lens) {
  claim lens.swapped().side() == -lens.side()
  claim lens.swapped().is_in_sight() == lens.is_in_sight()
}

proof fn stopped_without_roots(pair: Pair) {
  claim pair.is_stopped()
    == (pair.touches_target() and pair.touches_ball() and not pair.lens().meets_target_first())

  if pair.touches_target() and pair.touches_ball() {
    compare_rolls(pair.a, pair.r - pair.s * pair.s, pair.b, pair.r - pair.t * pair.t)
  }
}

// Compares a - √α with b - √β.
proof fn compare_rolls(a: Int, alpha: Int, b: Int, beta: Int) {
  require alpha >= 0, beta >= 0

  spec e = b - a
  spec miss = (e * e + alpha - beta) * (e * e + alpha - beta) - 4 * e * e * alpha
  spec lead = Number { whole: a, scale: -1, radicand: alpha }.minus(Number {
    whole: b,
    scale: -1,
    radicand: beta,
  })

  claim (lead.sign() >= 0)
    == if e > 0 { e * e + alpha <= beta and miss >= 0 } else { alpha - beta <= e * e or miss <= 0 }

  spec squares = Number { whole: e * e + alpha - beta, scale: 2 * e, radicand: alpha }
  exact.larger_term_wins(lead)
  prove lead.whole.times(lead.whole).plus(lead.scale.times(lead.scale).scaled(-beta)) == squares
  sign_of_squares(e, alpha, beta)
}

proof fn sign_of_squares(e: Int, alpha: Int, beta: Int) {
  require alpha >= 0, beta >= 0

  spec squares = Number { whole: e * e + alpha - beta, scale: 2 * e, radicand: alpha }
  spec miss = squares.whole * squares.whole - 4 * e * e * alpha
  claim ((e <= 0 and alpha <= e * e) or squares.sign() <= 0)
    == if e > 0 { e * e + alpha <= beta and miss >= 0 } else { alpha - beta <= e * e or miss <= 0 }
}

proof fn touching_ball_is_first(pair: Pair) {
  require pair.touches_target(), pair.touches_ball(), pair.is_legal(), pair.ball_squared() == pair.r
  claim not pair.lens().meets_target_first()

  spec lens = pair.lens()
  if lens.e > 0 {
    mul_monotonic(pair.r - pair.s * pair.s, pair.a * pair.a, lens.e * lens.e)
    prove lens.f * lens.w + lens.e * lens.e <= -2 * pair.a * lens.e
    exact.signed_squares(lens.f * lens.w + lens.e * lens.e, 2 * pair.a * lens.e)
    prove lens.miss()
      == (lens.f * lens.w + lens.e * lens.e) * (lens.f * lens.w + lens.e * lens.e)
        - 4 * lens.e * lens.e * (pair.r - pair.s * pair.s)
  } else if lens.f * lens.w > lens.e * lens.e {
    spec excess = lens.f * lens.w - lens.e * lens.e
    exact.products_keep_order(excess, -2 * pair.b * lens.e, excess, -2 * pair.b * lens.e)
    exact.equals_multiply(pair.r - pair.t * pair.t, pair.b * pair.b, lens.e * lens.e)
    prove lens.miss() == excess * excess - 4 * lens.e * lens.e * (pair.r - pair.t * pair.t)
  }
}

// If the ball is no nearer than the target, and is met first or in a dead heat with a nearer
// target, the shot has passed left of a crossing that's in sight.
proof fn farther_ball_is_first_only_past_dead_heat(lens: Lens) {
  spec is_ball_first = lens.swapped().meets_target_first()

  require lens.is_legal(), lens.touches_target(), lens.touches_ball(), lens.farther() >= 0
  require is_ball_first or (lens.farther() > 0 and not lens.meets_target_first())

  claim lens.is_in_sight() and lens.side() <= 0 and (lens.side() < 0 or not is_ball_first)

  if lens.e < 0 {
    farther_ball_that_is_less_far_along_is_later(lens)
    return
  }

  prove lens.is_covered() and lens.e > 0
  covered_shot_shows_crossing(lens)
}

proof fn farther_ball_that_is_less_far_along_is_later(lens: Lens) {
  require lens.is_legal(), lens.touches_ball(), lens.farther() >= 0, lens.e < 0

  spec excess = lens.f * lens.w - lens.e * lens.e
  claim excess >= 0 and lens.miss() >= 0
  claim if lens.farther() > 0 { excess > 0 and lens.miss() > 0 }

  spec along = lens.v + lens.e
  spec slack = lens.gap() + lens.chord - (lens.w + lens.f) * (lens.w + lens.f)
  mul_nonnegative(along, -lens.e)
  mul_monotonic(slack, along * along, lens.e * lens.e)
  exact.signed_squares(excess, along * lens.e)
}

// The number whole + scale·κ·gap.
spec fn Lens.number(self, whole: Int, scale: Int) -> Number {
  Number { whole, scale, radicand: max(@gap() * @chord, 0) }
}

// Each of these is times the gap. The first is how far the crossing is to the left of the shot. The
// second is how far the target is ahead of the crossing, and the third isn't negative if the
// crossing is on the side of the target's circle that faces the cue ball.
spec fn Lens.offset(self) -> Number { @number(@w * @gap(), @e) }
spec fn Lens.depth(self) -> Number { @number(-@e * @gap(), @f) }
spec fn Lens.facing(self) -> Number { @number(-(@chord + @farther()) * @gap(), @cross()) }

// How far the cue ball is from the line through the balls, beyond the crossing.
spec fn Lens.standoff(self) -> Number { @number(@cross(), -1) }

proof fn sign_of_number(lens: Lens, whole: Int, scale: Int) {
  require lens.gap() > 0, lens.chord >= 0
  claim lens.number(whole * lens.gap(), scale).sign()
    == (whole * whole.abs() * lens.gap() + scale * scale.abs() * lens.chord).sign()

  exact.sign_with_factor(whole, scale, lens.gap(), lens.chord)
}

proof fn covered_shot_shows_crossing(lens: Lens) {
  require lens.touches_target(), lens.is_covered(), lens.farther() >= 0, lens.cross() >= 0
  require lens.e > 0, lens.f > 0, lens.w < 0
  claim lens.is_in_sight()

  spec (v, w, e, f, gap) = (lens.v, lens.w, lens.e, lens.f, lens.gap())
  spec ahead = lens.number(v * gap, -f)
  spec inward = lens.number(f * gap, e)
  target_is_past_crossing(w, e, f, lens.chord)
  prove gap > 0 and lens.chord >= 0
  prove gap * lens.chord >= 0
  prove lens.depth().sign() >= 0
  prove lens.offset().sign() <= 0 by { sign_of_number(lens, w, e) }
  prove inward.sign() >= 0
  prove ahead.sign() >= 0 by {
    prove ahead.scaled(e) == lens.offset().scaled(-f).plus_whole(lens.farther() * gap)
  }

  prove lens.facing().scaled(gap)
    == ahead.times(lens.depth()).plus(lens.offset().times(inward).scaled(-1))
  sign_of_number(lens, -(lens.chord + lens.farther()), lens.cross())
}

proof fn target_is_past_crossing(w: Int, e: Int, f: Int, chord: Int) {
  require e > 0, f > 0, w < 0, f * w + e * e <= 0, (w - f) * (w - f) <= e * e + f * f + chord
  claim chord >= 0 and f * f * chord >= e * e * (e * e + f * f)

  mul_monotonic(w * w + e * e, chord, f * f)
}

proof fn crossing_faces_cue_ball(lens: Lens) {
  require lens.is_legal(), lens.is_in_sight()
  claim lens.chord >= 0 and lens.standoff().sign() > 0
  claim lens.facing().sign() >= 0
  claim if lens.farther() < 0 { lens.facing().sign() > 0 }

  spec needed = lens.chord + lens.farther()
  prove lens.standoff().sign() > 0 by {
    mul_monotonic(1, lens.v * lens.v + lens.w * lens.w - lens.chord, lens.gap())
    cue_ball_is_beyond_crossing(
      lens.cross() * lens.cross(),
      lens.chord,
      lens.farther().abs(),
      lens.gap(),
    )
  }

  sign_of_number(lens, -needed, lens.cross())
  less_is_needed(needed, lens.chord + lens.farther().abs(), lens.gap())
}

proof fn cue_ball_is_beyond_crossing(cross: Int, chord: Int, farther: Int, gap: Int) {
  require chord >= 0, farther >= 0, gap > 0
  require cross * chord >= (chord + farther) * (chord + farther) * gap
  require cross + farther * farther > gap * chord
  claim cross > gap * chord
}

proof fn less_is_needed(less: Int, more: Int, gap: Int) {
  require less <= more, more >= 0, gap > 0
  claim (more * more * gap - less * less.abs() * gap).sign() == (more - less).sign()
}

// A shot on target never heads out of the target's circle at a point that faces the cue ball.
proof fn shot_heads_into_circle(lens: Lens) {
  require lens.gap() > 0, lens.chord >= 0, lens.touches_target(), lens.facing().sign() >= 0
  claim lens.depth().sign() >= 0

  spec (gap, depth, offset) = (lens.gap(), lens.depth(), lens.offset())
  spec slack = gap + lens.chord - (lens.w - lens.f) * (lens.w - lens.f)
  spec rest = offset.times(offset).plus(lens.facing().scaled(2 * gap)).plus_whole(slack * gap * gap)
  mul_nonnegative(gap, lens.chord)
  mul_nonnegative(slack, gap * gap)
  mul_nonnegative(lens.v - lens.e, gap)
  prove rest.sign() >= 0
  prove depth.scaled(2 * (lens.v - lens.e) * gap) == depth.times(depth).plus(rest)
}

proof fn ball_is_left_of_target(lens: Lens) {
  require lens.is_legal(), lens.is_in_sight(), lens.touches_target(), lens.side() <= 0
  claim lens.f > 0 and lens.offset().sign() == lens.side() and lens.depth().sign() >= 0

  spec (e, f, gap) = (lens.e, lens.f, lens.gap())
  crossing_faces_cue_ball(lens)
  mul_nonnegative(gap, lens.chord)
  shot_heads_into_circle(lens)
  prove lens.offset().sign() == lens.side() by { sign_of_number(lens, lens.w, e) }

  if f > 0 { return }
  offset_by_parts(lens)
  prove lens.depth().sign() == 0 and (f == 0 or lens.facing().sign() == 0)
  sign_of_number(lens, -e, f)

  mul_nonnegative(lens.farther(), -e)
  prove lens.number((lens.v - e) * gap, 0)
    == lens.standoff().scaled(f).plus(lens.depth()).plus_whole(lens.farther() * e)
}

proof fn offset_by_parts(lens: Lens) {
  require lens.gap() * lens.chord >= 0
  claim lens.offset().scaled(lens.gap())
    == lens.facing().scaled(-lens.f).plus(lens.standoff().times(lens.depth()))
}

proof fn left_of_dead_heat_is_covered(lens: Lens) {
  require lens.is_legal(), lens.is_in_sight(), lens.touches_target(), lens.side() <= 0
  require lens.farther() >= 0
  claim lens.e >= 0 and lens.is_covered()
  claim if lens.side() < 0 { lens.f * lens.w + lens.e * lens.e < 0 and lens.miss() > 0 }

  spec (w, e, f, gap) = (lens.w, lens.e, lens.f, lens.gap())
  crossing_faces_cue_ball(lens)
  ball_is_left_of_target(lens)
  prove e >= 0 by {
    mul_nonnegative(lens.farther(), f)
    prove lens.offset() == lens.standoff().scaled(-e).plus_whole(lens.farther() * f)
  }

  prove lens.number((f * w + e * e) * gap, 0)
    == lens.offset().scaled(f).plus(lens.depth().scaled(-e))
  exact.sign_multiplies(f * w + e * e, gap)
}

proof fn left_of_dead_heat_touches_ball(lens: Lens) {
  require lens.is_legal(), lens.is_in_sight(), lens.touches_target(), lens.side() <= 0
  claim lens.touches_ball()

  spec (w, e, f) = (lens.w, lens.e, lens.f)
  ball_is_left_of_target(lens)
  if e < 0 {
    if lens.farther() >= 0 {
      left_of_dead_heat_is_covered(lens)
    } else {
      nearer_ball_is_ahead(lens)
    }
  }

  if w > 0 { shot_through_chord_touches_ball(lens) } else { mul_nonnegative(f, -w) }
}

proof fn nearer_ball_is_ahead(lens: Lens) {
  require lens.is_legal(), lens.is_in_sight(), lens.offset().sign() <= 0
  require lens.f > 0, lens.e < 0, lens.farther() < 0
  claim lens.v + lens.e >= 0

  spec (other, gap) = (lens.swapped(), lens.gap())
  swap_changes_sides(lens)
  crossing_faces_cue_ball(other)
  offset_by_parts(other)
  prove other.offset() == lens.offset().scaled(-1)
  mul_nonnegative(-lens.farther(), -lens.e)
  prove lens.number((lens.v + lens.e) * gap, 0)
    == other.standoff().scaled(lens.f).plus(other.depth()).plus_whole(lens.farther() * lens.e)
  exact.sign_multiplies(lens.v + lens.e, gap)
}

proof fn shot_through_chord_touches_ball(lens: Lens) {
  require lens.gap() > 0, lens.chord >= 0, lens.w > 0, lens.side() <= 0

  spec slack = lens.gap() + lens.chord - (lens.w + lens.f) * (lens.w + lens.f)
  claim slack >= 0

  spec excess = lens.f * lens.w - lens.e * lens.e

  // The shot crosses the chord, so this is at most 0, and that takes some slack.
  prove lens.miss() == excess * excess - lens.e * lens.e * slack
  prove excess * excess >= 0
}
