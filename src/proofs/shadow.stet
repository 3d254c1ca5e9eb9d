part of shadow

// In these lemmas, t and b run from the cue ball to the target and the ball, and r is a diameter
// squared.

proof fn shared_shot_means_cones_meet(
  cue: Point,
  target: Point,
  ball: Point,
  diameter: Int,
  p: Int,
  q: Int,
) {
  spec shot = Shot { cue, x: p, y: q, diameter }
  spec r = diameter * diameter
  spec tt = 10_000 * cue.distance_squared(target)
  spec bb = 10_000 * cue.distance_squared(ball)
  spec dot =
    10_000 * ((target.x - cue.x) * (ball.x - cue.x) + (target.y - cue.y) * (ball.y - cue.y))
  claim if are_apart(cue, ball, diameter)
      and bb <= tt
      and shot.touches(target)
      and shot.touches(ball) {
    dot + r >= 0 and (dot + r) * (dot + r) >= (tt - r) * (bb - r)
  }

  if not (are_apart(cue, ball, diameter)
      and bb <= tt
      and shot.touches(target)
      and shot.touches(ball)) {
    return
  }

  (target_x, target_y) = (100 * (target.x - cue.x), 100 * (target.y - cue.y))
  (ball_x, ball_y) = (100 * (ball.x - cue.x), 100 * (ball.y - cue.y))
  cones_meet_along_shot(
    p * p + q * q,
    p * target_x + q * target_y,
    p * target_y - q * target_x,
    p * ball_x + q * ball_y,
    p * ball_y - q * ball_x,
    tt,
    bb,
    dot,
    r,
  )
}

// Splits t and b into their parts along a shot and aside from it. The aim's length squared is n.
proof fn cones_meet_along_shot(
  n: Int,
  t_along: Int,
  t_aside: Int,
  b_along: Int,
  b_aside: Int,
  tt: Int,
  bb: Int,
  dot: Int,
  r: Int,
) {
  require n > 0, t_along >= 0, b_along >= 0, r <= bb, r <= tt
  require t_aside * t_aside <= r * n, b_aside * b_aside <= r * n
  require t_along * t_along + t_aside * t_aside == n * tt
  require b_along * b_along + b_aside * b_aside == n * bb
  require t_along * b_along + t_aside * b_aside == n * dot
  claim dot + r >= 0 and (dot + r) * (dot + r) >= (tt - r) * (bb - r)

  // The parts aside can take at most n·r off the dot product.
  prove t_along * b_along <= n * (dot + r)

  exact.products_keep_order(t_along * b_along, n * (dot + r), t_along * b_along, n * (dot + r))
  exact.products_keep_order(n * (tt - r), t_along * t_along, n * (bb - r), b_along * b_along)
}

// The products come from actual vectors.
spec fn Triangle.is_real(self) -> Bool {
  @diameter > 0
    and @target_squared >= 0
    and @target_squared + @ball_squared >= 2 * @dot
    and @cross * @cross + @dot * @dot == @target_squared * @ball_squared
}

spec fn Triangle.has_ball_behind(self) -> Bool {
  beyond = @dot - @target_squared
  beyond > 0 and beyond * beyond >= @diameter * @diameter * @target_squared
}

proof fn crossing_is_out_of_sight(triangle: Triangle) {
  spec r = triangle.diameter * triangle.diameter
  spec gap = triangle.target_squared + triangle.ball_squared - 2 * triangle.dot
  spec beyond = triangle.dot - triangle.target_squared
  spec cross = triangle.cross * triangle.cross
  claim if triangle.is_real() and triangle.has_ball_behind() and gap <= 4 * r {
    cross * (4 * (4 * r - gap)) < (4 * r + 2 * beyond) * (4 * r + 2 * beyond) * gap
  }

  if triangle.is_real() and triangle.has_ball_behind() and gap <= 4 * r {
    wedge_is_too_narrow(triangle.target_squared, gap, beyond, cross, r)
  }
}

// The gap and the cross product are squared, and `beyond` is t·(b - t).
proof fn wedge_is_too_narrow(tt: Int, gap: Int, beyond: Int, cross: Int, r: Int) {
  require tt >= 0, r > 0, 0 <= gap <= 4 * r, beyond > 0, beyond * beyond >= r * tt
  require cross >= 0, cross == tt * gap - beyond * beyond
  claim cross * (4 * (4 * r - gap)) < (4 * r + 2 * beyond) * (4 * r + 2 * beyond) * gap

  mul_monotonic(cross, tt * (gap - r), 4 * r - gap)

  // That square shows (gap - r)·(4r - gap) ≤ gap·r, and r·tt is at most beyond².
  prove cross * (4 * r - gap) <= beyond * beyond * gap
}
