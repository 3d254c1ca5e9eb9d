part of shadow

// These lemmas show that a triangle's limit divides the shots that its ball stops from the rest.

// The products come from actual vectors.
spec fn Triangle.is_real(self) -> Bool {
  @diameter > 0
    and @target_squared >= 0
    and @target_squared + @ball_squared >= 2 * @dot
    and @cross * @cross + @dot * @dot == @target_squared * @ball_squared
}

// The products come from three balls that don't overlap.
spec fn Triangle.is_legal(self) -> Bool {
  @is_real()
    and @cross >= 0
    and min(@target_squared, @ball_squared) >= @reach()
    and @gap() >= @reach()
}

spec fn Triangle.reach(self) -> Int { @diameter * @diameter }
spec fn Triangle.gap(self) -> Int { @target_squared + @ball_squared - 2 * @dot }
spec fn Triangle.chord(self) -> Int { 4 * @reach() - @gap() }

spec fn Triangle.has_shared_shot(self) -> Bool {
  opaque
  lean = @dot + @reach()
  lean >= 0 and lean * lean >= (@target_squared - @reach()) * (@ball_squared - @reach())
}

spec fn Triangle.has_crossing_in_sight(self) -> Bool {
  opaque
  needed = @chord() + (@target_squared - @ball_squared).abs()
  @chord() >= 0 and 4 * @cross * @cross * @chord() >= needed * needed * @gap()
}

spec fn Triangle.crossing_ray(self) -> Ray {
  radicand = max(@gap() * @chord(), 0)
  Ray {
    ahead: Number { whole: @gap() * (@target_squared + @dot), scale: -@cross, radicand },
    left: Number { whole: @gap() * @cross, scale: @dot - @target_squared, radicand },
  }
}

spec fn Triangle.edge_ray(self) -> Ray {
  radicand = max(@ball_squared - @reach(), 0)
  Ray {
    ahead: Number { whole: @diameter * @cross, scale: @dot, radicand },
    left: Number { whole: -@diameter * @dot, scale: @cross, radicand },
  }
}

spec fn Triangle.is_dead_heat(self) -> Bool {
  @ball_squared != @reach() and @has_crossing_in_sight()
}

spec fn Triangle.has_limit(self) -> Bool {
  @has_shared_shot() and (@is_dead_heat() or @ball_squared <= @target_squared)
}

spec fn Triangle.limit(self) -> Ray {
  opaque
  if @is_dead_heat() { @crossing_ray() } else { @edge_ray() }
}

// Each length in a pair is times the length of its shot's direction. This is that length squared.
spec fn Triangle.size_squared(self, aim: Aim) -> Int {
  (aim.ahead * aim.ahead + aim.left * aim.left) * @target_squared
}

spec fn Triangle.pair(self, aim: Aim) -> Pair {
  opaque
  Pair {
    a: aim.ahead * @target_squared,
    s: -aim.left * @target_squared,
    b: aim.ahead * @dot + aim.left * @cross,
    t: aim.ahead * @cross - aim.left * @dot,
    r: @reach() * @size_squared(aim),
  }
}

spec fn Triangle.is_like(self, seen: Pair, n: Int) -> Bool {
  n > 0
    and seen.target_squared() == n * @target_squared
    and seen.ball_squared() == n * @ball_squared
    and seen.dot() == n * @dot
    and seen.cross() == n * @cross
    and seen.r == n * @reach()
}

proof fn like_pair_is_legal(triangle: Triangle, seen: Pair, n: Int) {
  require triangle.is_legal(), triangle.is_like(seen, n)
  claim seen.is_legal() and seen.lens().gap() > 0
  claim (seen.ball_squared() == seen.r) == (triangle.ball_squared == triangle.reach())
  claim (seen.ball_squared() <= seen.target_squared())
    == (triangle.ball_squared <= triangle.target_squared)
  claim (seen.cross() == 0) == (triangle.cross == 0)
  claim (seen.dot() + seen.r >= 0) == (triangle.dot + triangle.reach() >= 0)
  claim seen.lens().gap() == n * triangle.gap() and seen.lens().chord == n * triangle.chord()
}

proof fn like_pair_has_same_sight(triangle: Triangle, seen: Pair, n: Int) {
  require triangle.is_legal(), triangle.is_like(seen, n)
  claim seen.lens().is_in_sight() == triangle.has_crossing_in_sight()

  spec lens = seen.lens()
  sight_scales(
    n,
    2 * triangle.cross,
    triangle.chord(),
    triangle.ball_squared - triangle.target_squared,
    triangle.gap(),
    lens.cross(),
    lens.chord,
    lens.farther(),
    lens.gap(),
  )
}

proof fn sight_scales(
  n: Int,
  cross: Int,
  chord: Int,
  farther: Int,
  gap: Int,
  n_cross: Int,
  n_chord: Int,
  n_farther: Int,
  n_gap: Int,
) {
  require n > 0,
    n_cross == n * cross,
    n_chord == n * chord,
    n_farther == n * farther,
    n_gap == n * gap

  spec (needed, n_needed) = (chord + farther.abs(), n_chord + n_farther.abs())
  claim (n_chord >= 0) == (chord >= 0)
  claim (n_cross * n_cross * n_chord >= n_needed * n_needed * n_gap)
    == (cross * cross * chord >= needed * needed * gap)

  exact.sign_multiplies(n * n * n, cross * cross * chord - needed * needed * gap)
}

proof fn shared_shot_is_found(triangle: Triangle, seen: Pair, n: Int) {
  require triangle.is_legal(), triangle.is_like(seen, n), seen.touches_target(), seen.touches_ball()
  claim triangle.has_shared_shot()

  cones_meet_along_shot(
    n,
    seen.a,
    seen.s,
    seen.b,
    seen.t,
    triangle.target_squared,
    triangle.ball_squared,
    triangle.dot,
    triangle.reach(),
  )
}

// Splits t and b, which run from the cue ball to the target and the ball, into their parts along a
// shot and aside from it. The aim's length squared is n, and r is a diameter squared.
proof fn cones_meet_along_shot(
  n: Int,
  t_along: Int,
  t_aside: Int,
  b_along: Int,
  b_aside: Int,
  tt: Int,
  bb: Int,
  dot: Int,
  r: Int,
) {
  require n > 0, t_along >= 0, b_along >= 0, r <= bb, r <= tt
  require t_aside * t_aside <= r * n, b_aside * b_aside <= r * n
  require t_along * t_along + t_aside * t_aside == n * tt
  require b_along * b_along + b_aside * b_aside == n * bb
  require t_along * b_along + t_aside * b_aside == n * dot
  claim dot + r >= 0 and (dot + r) * (dot + r) >= (tt - r) * (bb - r)

  // The parts aside can take at most n·r off the dot product.
  prove t_along * b_along <= n * (dot + r)

  exact.products_keep_order(t_along * b_along, n * (dot + r), t_along * b_along, n * (dot + r))
  exact.products_keep_order(n * (tt - r), t_along * t_along, n * (bb - r), b_along * b_along)
}

proof fn crossing_is_ahead(triangle: Triangle) {
  require triangle.is_legal(), triangle.has_shared_shot(), triangle.is_dead_heat()
  claim triangle.crossing_ray().ahead.sign() > 0 and triangle.cross > 0

  spec (tt, gap, chord) = (triangle.target_squared, triangle.gap(), triangle.chord())
  spec (cross, farther) = (triangle.cross, triangle.ball_squared - tt)
  spec needed = chord + farther.abs()
  spec ahead = tt + triangle.dot
  prove triangle.reach() > 0
  prove cross > 0 by {
    exact.sign_multiplies(needed * needed, gap)
    if cross == 0 { exact.signed_squares(triangle.dot.abs(), -tt) }
  }

  prove gap * ahead * ahead - cross * cross * chord
    == tt * farther * farther + 4 * cross * cross * (tt - triangle.reach())
  exact.sign_multiplies(cross * cross, tt - triangle.reach())
  prove gap * ahead * ahead > cross * cross * chord
  exact.sign_with_factor(ahead, -cross, gap, chord)
}

proof fn crossing_is_on_its_side(triangle: Triangle, aim: Aim) {
  require triangle.is_legal(), aim.is_forward(), triangle.chord() >= 0
  claim triangle.crossing_ray().turn_to(aim).sign() == -triangle.pair(aim).lens().side()

  spec (lens, n) = (triangle.pair(aim).lens(), triangle.size_squared(aim))
  spec (gap, chord) = (triangle.gap(), triangle.chord())
  spec offset = Number { whole: lens.w * gap, scale: lens.e, radicand: max(gap * chord, 0) }
  prove triangle.crossing_ray().turn_to(aim) == offset.scaled(-1)
  side_scales(lens, n, gap, chord)
}

proof fn side_scales(lens: Lens, n: Int, gap: Int, chord: Int) {
  require n > 0, gap > 0, chord >= 0, lens.gap() == n * gap, lens.chord == n * chord
  claim lens.side() == Number { whole: lens.w * gap, scale: lens.e, radicand: gap * chord }.sign()

  exact.sign_with_factor(lens.w, lens.e, gap, chord)
  exact.sign_multiplies(n, lens.w * lens.w.abs() * gap + lens.e * lens.e.abs() * chord)
}

proof fn edge_is_forward(triangle: Triangle) {
  require triangle.is_legal(), triangle.dot + triangle.reach() >= 0
  claim triangle.edge_ray().is_forward()

  spec (edge, r, dot) = (triangle.edge_ray(), triangle.reach(), triangle.dot)
  spec (tt, bb, cross) = (triangle.target_squared, triangle.ball_squared, triangle.cross)
  prove r > 0
  prove edge.ahead.sign() >= 0 by {
    mul_nonnegative(triangle.diameter, cross)
    if dot < 0 { mul_monotonic(dot * dot, r * tt, bb) }
  }
}

proof fn edge_is_on_its_side(triangle: Triangle, aim: Aim) {
  require triangle.is_legal(), aim.is_forward(), triangle.dot + triangle.reach() >= 0
  claim (aim.versus(triangle.edge_ray()) >= 0) == triangle.pair(aim).is_past_edge()

  spec (seen, edge) = (triangle.pair(aim), triangle.edge_ray())
  spec turn = Number { ..edge.ahead, whole: triangle.diameter * seen.b, scale: -seen.t }
  edge_is_forward(triangle)
  pair_keeps_sides(triangle, aim)
  prove edge.turn_to(aim) == turn
  edge_turn_scales(seen, triangle.size_squared(aim), triangle.diameter, triangle.ball_squared)
  unfold aim.versus(edge)
  if aim.ahead == 0 and aim.left < 0 { edge_is_hard_right_only_if_ball_is_ahead(triangle) }
}

proof fn pair_keeps_sides(triangle: Triangle, aim: Aim) {
  require triangle.is_legal()
  claim triangle.pair(aim).a.sign() == aim.ahead.sign()
  claim triangle.pair(aim).s.sign() == -aim.left.sign()
  claim if aim.ahead == 0 and aim.left < 0 { triangle.pair(aim).t.sign() == triangle.dot.sign() }
}

proof fn edge_is_hard_right_only_if_ball_is_ahead(triangle: Triangle) {
  require triangle.is_legal()

  spec edge = triangle.edge_ray()
  claim if edge.ahead.sign() == 0 and edge.is_forward() {
    (edge.left.sign() < 0) == (triangle.dot > 0)
  }
}

proof fn edge_turn_scales(seen: Pair, n: Int, diameter: Int, bb: Int) {
  require n > 0, diameter > 0, bb >= diameter * diameter
  require seen.ball_squared() == n * bb, seen.r == n * diameter * diameter

  spec turn = Number {
    whole: diameter * seen.b,
    scale: -seen.t,
    radicand: bb - diameter * diameter,
  }

  claim (turn.sign() >= 0)
    == (seen.t * seen.t.abs() * (seen.ball_squared() - seen.r) <= seen.r * seen.b * seen.b.abs())

  exact.sign_multiplies(
    n,
    diameter * diameter * seen.b * seen.b.abs() - seen.t * seen.t.abs() * turn.radicand,
  )
}

proof fn limit_is_forward(triangle: Triangle) {
  require triangle.is_legal(), triangle.has_limit()
  claim triangle.limit().is_forward()

  if triangle.is_dead_heat() { crossing_is_ahead(triangle) } else { edge_is_forward(triangle) }
}

spec fn Triangle.shades(self, aim: Aim) -> Bool { @has_limit() and aim.versus(@limit()) >= 0 }

// A ball on the line of centers also stops shots on the right, which its mirror image shades.
proof fn limit_divides_shots(triangle: Triangle, aim: Aim) {
  spec seen = triangle.pair(aim)

  require triangle.is_legal(), aim.is_forward(), seen.touches_target()

  claim if triangle.shades(aim) { seen.is_stopped() }
  claim if seen.is_stopped() {
    triangle.shades(aim) or (triangle.cross == 0 and aim.left < 0)
  }

  spec n = triangle.size_squared(aim)
  like_pair_is_legal(triangle, seen, n)
  like_pair_has_same_sight(triangle, seen, n)
  if not triangle.has_shared_shot() {
    if seen.touches_ball() { shared_shot_is_found(triangle, seen, n) }
  } else if triangle.is_dead_heat() {
    crossing_is_ahead(triangle)
    crossing_is_on_its_side(triangle, aim)
    ray.only_opposites_have_no_turn(aim, triangle.crossing_ray())
    pair.dead_heat_divides_shots(seen)
  } else {
    pair.nearer_ball_is_first(seen)
    if triangle.ball_squared <= triangle.target_squared {
      edge_is_on_its_side(triangle, aim)
      pair.edge_divides_shots(seen)
    }
  }
}

spec fn cross_of(setup: Setup, ball: Point) -> Int {
  (cue, target) = (setup.cue, setup.target)
  (target.x - cue.x) * (ball.y - cue.y) - (target.y - cue.y) * (ball.x - cue.x)
}

spec fn triangle_of(setup: Setup, ball: Point) -> Triangle {
  opaque
  (cue, target) = (setup.cue, setup.target)
  Triangle {
    target_squared: 10_000 * cue.distance_squared(target),
    ball_squared: 10_000 * cue.distance_squared(ball),
    dot: 10_000 * ((target.x - cue.x) * (ball.x - cue.x) + (target.y - cue.y) * (ball.y - cue.y)),
    cross: 10_000 * cross_of(setup, ball).abs(),
    diameter: setup.diameter,
  }
}

proof fn triangle_is_legal(setup: Setup, ball: Point) {
  require setup.has_room_for(ball)
  claim triangle_of(setup, ball).is_legal()
  claim (triangle_of(setup, ball).cross == 0) == (cross_of(setup, ball) == 0)
}

// The triangle is the balls themselves if `side` is 1, and their mirror image if it's -1.
proof fn pair_is_the_shot(setup: Setup, ball: Point, aim: Aim, side: Int) {
  require setup.has_room_for(ball)
  require (side == 1 and cross_of(setup, ball) >= 0) or (side == -1 and cross_of(setup, ball) <= 0)

  spec seen = triangle_of(setup, ball).pair(if side == 1 { aim } else { aim.mirrored() })
  claim setup.is_on_target(aim) == (aim.is_forward() and seen.touches_target())
  claim if setup.is_on_target(aim) { setup.is_stopped(aim, ball) == seen.is_stopped() }

  spec played = setup.shot(aim)
  prove seen == pair_of(played, setup.target, ball, side)
}

spec fn pair_of(played: Shot, target: Point, ball: Point, side: Int) -> Pair {
  opaque
  Pair {
    a: played.along(target),
    s: side * played.aside(target),
    b: played.along(ball),
    t: side * played.aside(ball),
    r: played.diameter * played.diameter * (played.x * played.x + played.y * played.y),
  }
}

// What `cast` makes of the triangle's limit.
spec fn is_cast_by(shadow: Shadow?, setup: Setup, ball: Point) -> Bool {
  triangle = triangle_of(setup, ball)
  some(cast) = shadow else return not triangle.has_limit()
  triangle.has_limit()
    and (cast.from_left_to is not none) == (cross_of(setup, ball) >= 0)
    and (cast.from_right_to is not none) == (cross_of(setup, ball) <= 0)
    and (if cast.from_left_to is some(limit) { limit.ray() == triangle.limit() })
    and (if cast.from_right_to is some(limit) { limit.ray() == triangle.limit().mirrored() })
}

proof fn shadow_is_exact(setup: Setup, ball: Point, aim: Aim, shadow: Shadow?) {
  claim if setup.has_room_for(ball)
      and setup.is_on_target(aim)
      and is_cast_by(shadow, setup, ball) {
    setup.is_stopped(aim, ball) == (shadow is some(cast) and cast.covers(aim))
  }

  if not (setup.has_room_for(ball) and setup.is_on_target(aim)) { return }
  spec triangle = triangle_of(setup, ball)
  triangle_is_legal(setup, ball)
  if cross_of(setup, ball) >= 0 {
    pair_is_the_shot(setup, ball, aim, 1)
    limit_divides_shots(triangle, aim)
  }

  if cross_of(setup, ball) <= 0 {
    pair_is_the_shot(setup, ball, aim, -1)
    limit_divides_shots(triangle, aim.mirrored())
    ray.mirror_swaps_sides(aim, triangle.limit())
  }
}
