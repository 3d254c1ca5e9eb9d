part of shadow

// These lemmas find a shot in each shadow, so that no ball is blamed for nothing.

// A shot that's on target and in the ball's shadow.
spec fn Triangle.witness(self) -> Aim {
  opaque

  claim if @is_legal() and @has_limit() {
    result.is_forward() and @pair(result).touches_target() and @shades(result)
  } by {
    if @ball_squared <= @target_squared { middle_is_shaded(self) } else { sliver_is_shaded(self) }
  }

  if @ball_squared <= @target_squared { @middle() } else { @sliver() }
}

// Toward the point midway between the balls, or hard left if the cue ball is there.
spec fn Triangle.middle(self) -> Aim {
  ahead = @target_squared + @dot
  Aim { ahead, left: if ahead == 0 { 1 } else { @cross } }
}

proof fn middle_is_shaded(triangle: Triangle) {
  require triangle.is_legal(),
    triangle.has_limit(),
    triangle.ball_squared <= triangle.target_squared

  spec aim = triangle.middle()
  claim aim.is_forward() and triangle.pair(aim).touches_target() and triangle.shades(aim)

  middle_touches_both(triangle)
  pair.level_ball_is_first(triangle.pair(aim))
  limit_divides_shots(triangle, aim)
}

proof fn middle_touches_both(triangle: Triangle) {
  require triangle.is_legal(),
    triangle.has_shared_shot(),
    triangle.ball_squared <= triangle.target_squared

  spec seen = triangle.pair(triangle.middle())
  claim triangle.middle().is_forward()
    and seen.touches_target()
    and 0 <= seen.b <= seen.a
    and seen.t == -seen.s

  spec (tt, bb, dot, cross, r) =
    (triangle.target_squared, triangle.ball_squared, triangle.dot, triangle.cross, triangle.reach())
  if tt + dot != 0 {
    mul_monotonic(cross * cross, r * (tt + bb + 2 * dot), tt * tt)
    mul_nonnegative(tt, bb + dot)
  }
}

spec fn edge_of(diameter: Int, target_squared: Int) -> Ray {
  radicand = max(target_squared - diameter * diameter, 0)
  Ray {
    ahead: Number { whole: 0, scale: 1, radicand },
    left: Number { whole: diameter, scale: 0, radicand },
  }
}

// The aim's line passes within a diameter of the target.
pub spec fn is_near_enough(aim: Aim, diameter: Int, target_squared: Int) -> Bool {
  opaque
  aim.left * aim.left * (target_squared - diameter * diameter)
    <= aim.ahead * aim.ahead * diameter * diameter
}

proof fn near_enough_touches(triangle: Triangle, aim: Aim) {
  require triangle.is_legal(), aim.is_forward()
  claim triangle.pair(aim).touches_target()
    == is_near_enough(aim, triangle.diameter, triangle.target_squared)
}

proof fn edges_bound_aims(aim: Aim, diameter: Int, target_squared: Int) {
  require diameter > 0, target_squared >= diameter * diameter, aim.is_forward()

  spec edge = edge_of(diameter, target_squared)
  claim is_near_enough(aim, diameter, target_squared)
    == (aim.versus(edge) <= 0 and aim.versus(edge.mirrored()) >= 0)

  ray.mirror_swaps_sides(aim, edge)
  versus_edge(aim.mirrored(), diameter, target_squared)
}

proof fn versus_edge(aim: Aim, diameter: Int, target_squared: Int) {
  require diameter > 0, target_squared >= diameter * diameter, aim.is_forward()

  spec edge = edge_of(diameter, target_squared)
  claim (aim.versus(edge) <= 0)
    == (aim.left * aim.left.abs() * (target_squared - diameter * diameter)
      <= aim.ahead * aim.ahead * diameter * diameter)

  mul_nonnegative(aim.ahead, diameter)
  unfold aim.versus(edge)
}

// How far the crossing is inside the target's cone, as a difference of squares.
pub spec fn clearance(ray: Ray, diameter: Int, target_squared: Int) -> Number {
  r = diameter * diameter
  ray.ahead.times(ray.ahead).scaled(r).plus(ray.left.times(ray.left).scaled(r - target_squared))
}

// This is 0 if the crossing is on the target's edge.
spec fn Triangle.facing(self) -> Number {
  Number {
    ..@crossing_ray().ahead,
    whole: @gap() * (@chord() + @ball_squared - @target_squared),
    scale: -2 * @cross,
  }
}

// A farther ball only shades the shots from the dead heat out to the edge. There may be just one,
// but then its root is a fraction.
spec fn Triangle.sliver(self) -> Aim {
  crossing = @crossing_ray()
  if @facing().sign() == 0 { return crossing.at(@facing().whole, 2 * @cross) }
  ray.aim_between(crossing.mirrored(), edge_of(@diameter, @target_squared).mirrored()).mirrored()
}

proof fn clearance_is_a_square(triangle: Triangle) {
  require triangle.is_legal(), triangle.chord() >= 0

  spec inside = clearance(triangle.crossing_ray(), triangle.diameter, triangle.target_squared)
  claim inside.sign() == triangle.facing().sign().abs()

  spec (tt, gap) = (triangle.target_squared, triangle.gap())
  clearance_identity(
    triangle.crossing_ray(),
    triangle.facing(),
    tt,
    triangle.dot - tt,
    triangle.cross,
    gap,
    triangle.diameter,
  )
}

proof fn clearance_identity(
  crossing: Ray,
  facing: Number,
  tt: Int,
  beyond: Int,
  cross: Int,
  gap: Int,
  diameter: Int,
) {
  spec r = diameter * diameter
  spec radicand = gap * (4 * r - gap)

  require tt > 0, radicand >= 0, cross * cross == tt * gap - beyond * beyond
  require crossing.ahead == Number { whole: gap * (2 * tt + beyond), scale: -cross, radicand }
  require crossing.left == Number { whole: gap * cross, scale: beyond, radicand }
  require facing == Number { whole: gap * (4 * r + 2 * beyond), scale: -2 * cross, radicand }

  claim clearance(crossing, diameter, tt).sign() == facing.sign().abs()

  prove clearance(crossing, diameter, tt).scaled(4) == facing.times(facing).scaled(tt)
}

proof fn clear_ray_is_left_of_right_edge(inner: Ray, diameter: Int, target_squared: Int) {
  require diameter > 0, target_squared >= diameter * diameter, inner.ahead.sign() > 0
  require clearance(inner, diameter, target_squared).sign() > 0

  spec edge = edge_of(diameter, target_squared).mirrored()
  claim inner.is_left_of(edge)

  spec turn = inner.turn_from(edge)
  prove turn.whole == inner.ahead.scaled(diameter) and turn.scale == inner.left
  prove turn.whole.times(turn.whole).plus(turn.scale.times(turn.scale).scaled(-turn.radicand))
    == clearance(inner, diameter, target_squared)
}

proof fn aim_along_edge_is_near_enough(aim: Aim, along: Ray, diameter: Int, target_squared: Int) {
  require along.ahead.sign() > 0, along.turn_to(aim).sign() == 0
  require clearance(along, diameter, target_squared).sign() == 0
  claim is_near_enough(aim, diameter, target_squared)

  spec (r, tangent) = (diameter * diameter, target_squared - diameter * diameter)
  spec room = aim.ahead * aim.ahead * r - aim.left * aim.left * tangent
  spec sum = along.ahead.scaled(aim.left).plus(along.left.scaled(aim.ahead))
  prove along.ahead.times(along.ahead).scaled(room)
    == clearance(along, diameter, target_squared)
      .scaled(aim.ahead * aim.ahead)
      .plus(along.turn_to(aim).times(sum).scaled(-tangent))
}

proof fn sliver_is_shaded(triangle: Triangle) {
  require triangle.is_legal(), triangle.has_limit(), triangle.ball_squared > triangle.target_squared

  spec aim = triangle.sliver()
  claim aim.is_forward() and triangle.pair(aim).touches_target() and triangle.shades(aim)

  spec (crossing, diameter, tt) =
    (triangle.crossing_ray(), triangle.diameter, triangle.target_squared)
  prove triangle.limit() == crossing
  crossing_is_ahead(triangle)
  clearance_is_a_square(triangle)
  if triangle.facing().sign() == 0 {
    ray.exact_root_gives_aim(crossing, triangle.facing().whole, 2 * triangle.cross)
    aim_along_edge_is_near_enough(aim, crossing, diameter, tt)
  } else {
    aim_outside_clear_ray(crossing, diameter, tt)
  }

  near_enough_touches(triangle, aim)
}

proof fn aim_outside_clear_ray(inner: Ray, diameter: Int, target_squared: Int) {
  require diameter > 0, target_squared >= diameter * diameter, inner.ahead.sign() > 0
  require clearance(inner, diameter, target_squared).sign() > 0

  spec edge = edge_of(diameter, target_squared)
  spec aim = ray.aim_between(inner.mirrored(), edge.mirrored()).mirrored()
  claim aim.is_forward() and aim.versus(inner) > 0 and is_near_enough(aim, diameter, target_squared)

  edge_of_is_forward(diameter, target_squared)
  clear_ray_is_left_of_right_edge(inner.mirrored(), diameter, target_squared)
  ray.mirror_swaps_sides(aim.mirrored(), inner)
  ray.order_agrees(aim, inner, edge.mirrored())
  edges_bound_aims(aim, diameter, target_squared)
}

// A shot at the target that's along the ray or left of it. If the ray is an edge of the target, its
// root has to be root/unit.
pub spec fn aim_outside(
  inner: Ray,
  root: Int,
  unit: Int,
  diameter: Int,
  target_squared: Int,
) -> Aim {
  opaque

  spec inside = clearance(inner, diameter, target_squared).sign()

  require diameter > 0, target_squared >= diameter * diameter, inner.ahead.sign() > 0, unit > 0
  require inside > 0
    or (inside == 0 and Number { ..inner.ahead, whole: root, scale: -unit }.sign() == 0)

  claim result.is_forward()
      and result.versus(inner) >= 0
      and is_near_enough(result, diameter, target_squared) by {
    if inside == 0 {
      ray.exact_root_gives_aim(inner, root, unit)
      aim_along_edge_is_near_enough(result, inner, diameter, target_squared)
      ray.only_opposites_have_no_turn(result, inner)
    } else {
      aim_outside_clear_ray(inner, diameter, target_squared)
    }
  }

  if clearance(inner, diameter, target_squared).sign() == 0 { return inner.at(root, unit) }
  ray.aim_between(inner.mirrored(), edge_of(diameter, target_squared).mirrored()).mirrored()
}

proof fn edge_of_is_forward(diameter: Int, target_squared: Int) {
  require diameter > 0
  claim edge_of(diameter, target_squared).is_forward()
}

proof fn shadow_has_shots(setup: Setup, ball: Point, shadow: Shadow?) {
  claim if setup.has_room_for(ball) and is_cast_by(shadow, setup, ball) and shadow is some(cast) {
    cast.has_shots(setup)
  }

  if not (setup.has_room_for(ball) and triangle_of(setup, ball).has_limit()) { return }
  spec triangle = triangle_of(setup, ball)
  spec aim = triangle.witness()
  triangle_is_legal(setup, ball)
  if cross_of(setup, ball) >= 0 { pair_is_the_shot(setup, ball, aim, 1) }

  if cross_of(setup, ball) <= 0 {
    pair_is_the_shot(setup, ball, aim.mirrored(), -1)
    ray.mirror_swaps_sides(aim.mirrored(), triangle.limit())
  }
}

proof fn edges_are_exact(setup: Setup) {
  require setup.is_legal()

  spec (diameter, tt) = (setup.diameter, 10_000 * setup.cue.distance_squared(setup.target))
  spec edge = edge_of(diameter, tt)
  claim are_edges(edge, edge.mirrored(), setup)

  spec center = Aim { ahead: 1, left: 0 }
  edge_of_is_forward(diameter, tt)
  ray.order_agrees(center, edge, edge.mirrored())
  prove every aim: Aim {
    setup.is_on_target(aim)
      == (aim.is_forward() and aim.versus(edge) <= 0 and aim.versus(edge.mirrored()) >= 0)
  } by {
    on_target_is_near_enough(setup, aim)
    if aim.is_forward() { edges_bound_aims(aim, diameter, tt) }
  }
}

proof fn on_target_is_near_enough(setup: Setup, aim: Aim) {
  require setup.is_legal()

  spec (diameter, tt) = (setup.diameter, 10_000 * setup.cue.distance_squared(setup.target))
  claim setup.is_on_target(aim) == (aim.is_forward() and is_near_enough(aim, diameter, tt))

  spec played = setup.shot(aim)
  spec room =
    aim.ahead * aim.ahead * diameter * diameter - aim.left * aim.left * (tt - diameter * diameter)
  unfold setup.is_on_target(aim)
  prove tt > 0
  prove played.along(setup.target) == aim.ahead * tt
    and played.aside(setup.target) == -aim.left * tt
  prove played.slack(setup.target) == room * tt
  exact.sign_multiplies(aim.ahead, tt)
  exact.sign_multiplies(aim.left, tt)
  exact.sign_multiplies(room, tt)
}
