part of cushion

// These lemmas show that an approach's limit divides the shots that its cushion stops from the
// rest.

// One shot of an approach. The cue ball starts at (0, 0), and rolls in the direction (p, q). It
// touches the cushion when its second coordinate is h. The target is at (w, h - g), and d is a
// diameter.
spec data Path { p: Int, q: Int, w: Int, h: Int, g: Int, d: Int }

spec fn Path.is_legal(self) -> Bool { @w >= 0 and @h >= 0 and @g >= 0 and @d > 0 }
spec fn Path.size(self) -> Int { @p * @p + @q * @q }
spec fn Path.along(self) -> Int { @p * @w + @q * (@h - @g) }
spec fn Path.aside(self) -> Int { @p * (@h - @g) - @q * @w }
spec fn Path.slack(self) -> Int { @d * @d * @size() - @aside() * @aside() }
spec fn Path.touches_target(self) -> Bool { @size() > 0 and @along() >= 0 and @slack() >= 0 }

// How far past the cushion the shot is when it's nearest to the target, times its size.
spec fn Path.depth(self) -> Int { @q * @along() - @h * @size() }

// This is `Setup.is_stopped_by_cushion`, with its root squared away.
spec fn Path.is_stopped(self) -> Bool {
  opaque
  @q >= 0 and @depth() >= 0 and @depth() * @depth() >= @q * @q * @slack()
}

// The cap's nearer end is at (w - √chord, h).
spec fn Path.chord(self) -> Int { @d * @d - @g * @g }
spec fn Path.needed(self) -> Int { @chord() + @g * @h }

// How far short of the target the shot meets the cushion, times q.
spec fn Path.short(self) -> Int { @q * @w - @h * @p }

spec fn Path.sees_end(self) -> Bool {
  @chord() >= 0 and @chord() * @w * @w >= @needed() * @needed()
}

// This is positive if the shot is left of the cap's end.
spec fn Path.turn(self) -> Number {
  Number { whole: @short(), scale: -@q, radicand: max(@chord(), 0) }
}

// A shot is stopped if it meets the cushion outside the cap, and is still nearing the target then.
proof fn stopped_outside_cap(path: Path) {
  require path.size() > 0

  spec (p, q, m) = (path.p, path.q, path.short())
  claim path.is_stopped() == (q >= 0 and p * m >= q * q * path.g and m * m >= q * q * path.chord())

  // Each of the two conditions in `is_stopped` is one of these, in other terms.
  spec outside = m * m - q * q * path.chord()
  prove path.depth() == p * m - q * q * path.g
  prove path.depth() * path.depth() - q * q * path.slack() == path.size() * outside
}

proof fn stopped_shot_has_a_cap(path: Path) {
  require path.is_legal(), path.touches_target(), path.is_stopped()
  claim path.chord() >= 0 and path.chord() * path.p * path.p >= path.g * path.g * path.q * path.q

  spec (p, q, g, m, c) = (path.p, path.q, path.g, path.short(), path.chord())
  stopped_outside_cap(path)
  prove c * p * p - g * g * q * q
    == path.slack() + (m * m - q * q * c) + 2 * g * (p * m - q * q * g)
}

proof fn stopped_shot_is_past_end(path: Path) {
  require path.is_legal(), path.h > 0, path.touches_target(), path.is_stopped()
  claim path.sees_end() and path.turn().sign() >= 0

  spec (p, q, w, h, g, m, c) = (path.p, path.q, path.w, path.h, path.g, path.short(), path.chord())
  stopped_outside_cap(path)
  stopped_shot_has_a_cap(path)
  prove q > 0
  spec spare = c * w * w - path.needed() * path.needed()
  prove q * q * spare
    == c * (m * m - q * q * c)
      + 2 * h * c * (p * m - q * q * g)
      + h * h * (c * p * p - g * g * q * q)
  mul_nonnegative(c, m * m - q * q * c)
  mul_nonnegative(h * c, p * m - q * q * g)
  exact.sign_multiplies(q * q, spare)
}

// How far the cue ball is outside the contact circle's tangent at the cap's end.
spec fn Path.outside(self) -> Number { Number { ..@turn(), whole: -@needed(), scale: @w } }

// How fast the shot closes on that tangent.
spec fn Path.inward(self) -> Number { Number { ..@turn(), whole: -@g * @q, scale: @p } }

proof fn end_in_sight_is_outside(path: Path) {
  require path.is_legal(), path.h > 0, path.sees_end()
  claim path.chord() > 0 and path.needed() > 0 and path.w > 0
  claim path.outside().sign() >= 0
}

proof fn shot_at_target_goes_inward(path: Path) {
  require path.is_legal(), path.h > 0, path.touches_target(), path.sees_end()
  claim path.inward().sign() >= 0

  spec (turn, inward) = (path.turn(), path.inward())
  end_in_sight_is_outside(path)
  spec squares = turn.times(turn).plus(inward.times(inward)).plus_whole(path.slack())
  prove inward.scaled(2 * path.along()) == squares.plus(path.outside().scaled(2 * path.size()))
}

proof fn shot_past_end_nears_cushion(path: Path) {
  require path.is_legal(), path.h > 0, path.touches_target(), path.sees_end()
  require path.turn().sign() >= 0
  claim path.q > 0

  if path.q > 0 { return }
  spec (outside, inward) = (path.outside(), path.inward())
  spec root = Number { ..inward, whole: 0, scale: 1 }
  end_in_sight_is_outside(path)
  shot_at_target_goes_inward(path)
  prove root.sign() == 1
  prove path.turn().times(root) == outside.scaled(path.q).plus(inward.scaled(-path.h))

  // Neither of those terms is positive, so both are 0.
  prove inward.sign() == 0
  prove path.q < 0
  prove outside.sign() == 0

  // That leaves only the shot straight away from the cap's end.
  spec behind = path.chord() * path.along() - path.q * path.h * path.d * path.d
  prove Number { ..root, whole: behind, scale: 0 }
    == outside.scaled(path.q * path.g).plus(inward.times(root).scaled(path.w))
  prove behind == 0
  mul_nonnegative(path.chord(), path.along())
}

proof fn shot_past_end_is_stopped(path: Path) {
  require path.is_legal(), path.h > 0, path.touches_target(), path.sees_end()
  require path.turn().sign() >= 0
  claim path.is_stopped()

  spec (p, q, g, m, c) = (path.p, path.q, path.g, path.short(), path.chord())
  shot_at_target_goes_inward(path)
  shot_past_end_nears_cushion(path)
  beyond_root(m, q, c)
  beyond_fraction(p, g * q, c)
  roots_multiply(p, q, g, m, c)
  stopped_outside_cap(path)
}

proof fn beyond_root(m: Int, q: Int, c: Int) {
  require c >= 0, q > 0, Number { whole: m, scale: -q, radicand: c }.sign() >= 0
  claim m >= 0 and m * m >= q * q * c
}

proof fn beyond_fraction(p: Int, n: Int, c: Int) {
  require c > 0, n >= 0, Number { whole: -n, scale: p, radicand: c }.sign() >= 0
  claim p >= 0 and p * p * c >= n * n
}

proof fn roots_multiply(p: Int, q: Int, g: Int, m: Int, c: Int) {
  require p >= 0, m >= 0, g >= 0, m * m >= q * q * c, p * p * c >= g * q * g * q
  claim p * m >= q * q * g

  mul_monotonic(q * q * c, m * m, p * p)
  exact.signed_squares(p * m, -q * q * g)
}

// A cue ball that starts against the cushion is stopped unless it plays away from it.
proof fn touching_cushion_is_first(path: Path) {
  require path.is_legal(), path.h == 0, path.touches_target()
  require path.w * path.w + path.g * path.g >= path.d * path.d
  claim path.is_stopped() == (path.q >= 0)

  mul_monotonic(path.slack(), path.along() * path.along(), path.q * path.q)
}

spec fn Approach.closing(self) -> Int { @cue_gap - @target_gap }
spec fn Approach.target_squared(self) -> Int { @run * @run + @closing() * @closing() }

// The two balls don't overlap.
spec fn Approach.is_legal(self) -> Bool { @target_squared() >= @diameter * @diameter }

spec fn Approach.path(self, aim: Aim) -> Path {
  Path {
    p: aim.ahead * @run - aim.left * @closing(),
    q: aim.ahead * @closing() + aim.left * @run,
    w: @run,
    h: @cue_gap,
    g: @target_gap,
    d: @diameter,
  }
}

// For the lengths that are the same in every path.
spec fn Approach.still(self) -> Path { @path(Aim { ahead: 0, left: 0 }) }

spec fn Approach.has_limit(self) -> Bool {
  @target_gap <= @diameter and (@cue_gap == 0 or @still().sees_end())
}

spec fn Approach.end_ray(self) -> Ray {
  radicand = max(@still().chord(), 0)
  Ray {
    ahead: Number { whole: @run * @run + @cue_gap * @closing(), scale: -@run, radicand },
    left: Number { whole: @run * @target_gap, scale: @closing(), radicand },
  }
}

spec fn Approach.parallel_ray(self) -> Ray {
  Ray {
    ahead: Number { whole: @run, scale: 0, radicand: 0 },
    left: Number { whole: @target_gap, scale: 0, radicand: 0 },
  }
}

spec fn Approach.limit(self) -> Ray {
  if @cue_gap == 0 { @parallel_ray() } else { @end_ray() }
}

spec fn Approach.shades(self, aim: Aim) -> Bool { @has_limit() and aim.versus(@limit()) >= 0 }

proof fn end_is_ahead(approach: Approach) {
  require approach.cue_gap > 0, approach.has_limit()
  claim approach.end_ray().ahead.sign() > 0

  spec path = approach.still()
  spec to_end = Number { ..path.turn(), whole: path.w, scale: -1 }
  end_in_sight_is_outside(path)
  prove path.h * path.h > 0
  prove approach.end_ray().ahead
    == to_end.times(to_end).plus_whole(path.h * path.h).plus(path.outside())
}

proof fn limit_is_forward(approach: Approach) {
  require approach.is_legal(), approach.has_limit()
  claim approach.limit().is_forward()

  if approach.cue_gap > 0 { end_is_ahead(approach) }
}

// A cushion that's square to the line of centers also stops the shot that's hard right, which its
// mirror image shades.
proof fn limit_divides_shots(approach: Approach, aim: Aim) {
  spec path = approach.path(aim)

  require approach.is_legal(), aim.is_forward(), path.touches_target()

  claim if approach.shades(aim) { path.is_stopped() }
  claim if path.is_stopped() {
    approach.shades(aim) or (approach.run == 0 and approach.shades(aim.mirrored()))
  }

  if path.is_stopped() { stopped_shot_has_a_cap(path) }
  if approach.cue_gap == 0 {
    touching_cushion_is_first(path)
    if approach.has_limit() { parallel_divides_shots(approach, aim) }
  } else {
    if path.is_stopped() { stopped_shot_is_past_end(path) }
    if approach.has_limit() { end_is_on_its_side(approach, aim) }
    if approach.shades(aim) { shot_past_end_is_stopped(path) }
  }
}

proof fn end_is_on_its_side(approach: Approach, aim: Aim) {
  require approach.cue_gap > 0, approach.has_limit(), aim.is_forward()
  claim aim.versus(approach.end_ray()) == approach.path(aim).turn().sign()

  end_is_ahead(approach)
  prove approach.end_ray().turn_to(aim) == approach.path(aim).turn()
}

proof fn parallel_divides_shots(approach: Approach, aim: Aim) {
  require approach.is_legal(), approach.cue_gap == 0, aim.is_forward()

  spec limit = approach.parallel_ray()
  claim (approach.path(aim).q >= 0)
    == (aim.versus(limit) >= 0 or (approach.run == 0 and aim.mirrored().versus(limit) >= 0))
}

spec fn run_of(setup: Setup, cushion: Cushion) -> Int {
  match cushion {
    :top => setup.target.x - setup.cue.x
    :bottom => setup.cue.x - setup.target.x
    :left => setup.target.y - setup.cue.y
    :right => setup.cue.y - setup.target.y
  }
}

spec fn Approach.is_of(self, setup: Setup, cushion: Cushion, area: Table) -> Bool {
  @run == 200 * run_of(setup, cushion).abs()
    and @cue_gap == shot.gap_to(cushion, setup.cue, area, setup.diameter)
    and @target_gap == shot.gap_to(cushion, setup.target, area, setup.diameter)
    and @diameter == 2 * setup.diameter
}

proof fn approach_is_legal(approach: Approach, setup: Setup, cushion: Cushion, area: Table) {
  require setup.is_legal(), approach.is_of(setup, cushion, area)
  claim approach.is_legal()
  claim approach.target_squared() == 40_000 * setup.cue.distance_squared(setup.target)
}

// The path is the shot, with each of its lengths doubled.
spec fn Path.is_like(self, played: Shot, target: Point, cushion: Cushion) -> Bool {
  @q == 2 * played.toward(cushion)
    and @size() == 4 * (played.x * played.x + played.y * played.y)
    and @along() == 4 * played.along(target)
    and @slack() == 16 * played.slack(target)
}

// The approach is the table itself if `side` is 1, and its mirror image if it's -1.
proof fn path_is_the_shot(
  approach: Approach,
  setup: Setup,
  cushion: Cushion,
  area: Table,
  aim: Aim,
  side: Int,
) {
  require setup.is_legal(), approach.is_of(setup, cushion, area)
  require (side == 1 and run_of(setup, cushion) >= 0)
    or (side == -1 and run_of(setup, cushion) <= 0)

  spec path = approach.path(if side == 1 { aim } else { aim.mirrored() })
  claim setup.is_on_target(aim) == path.touches_target()
  claim if setup.is_on_target(aim) {
    setup.is_stopped_by_cushion(aim, cushion, area) == path.is_stopped()
  }

  spec played = setup.shot(aim)
  spec tt = 10_000 * setup.cue.distance_squared(setup.target)
  approach_is_legal(approach, setup, cushion, area)
  path_has_lengths(approach, if side == 1 { aim } else { aim.mirrored() })
  prove path.q == 2 * played.toward(cushion)
  lengths_are_doubled(path, played, setup.target, cushion, aim, tt)
  like_path_is_stopped(path, played, setup.target, cushion, area)
}

// In terms of its aim, and of the squared distance between the balls.
spec fn Path.has_lengths(self, aim: Aim, tt: Int) -> Bool {
  @size() == (aim.ahead * aim.ahead + aim.left * aim.left) * tt
    and @along() == aim.ahead * tt
    and @aside() * @aside() == aim.left * aim.left * tt * tt
}

spec fn has_lengths(played: Shot, target: Point, aim: Aim, tt: Int) -> Bool {
  played.x * played.x + played.y * played.y == (aim.ahead * aim.ahead + aim.left * aim.left) * tt
    and played.along(target) == aim.ahead * tt
    and played.aside(target) == -aim.left * tt
}

proof fn path_has_lengths(approach: Approach, aim: Aim) {
  claim approach.path(aim).has_lengths(aim, approach.target_squared())
}

proof fn lengths_are_doubled(
  path: Path,
  played: Shot,
  target: Point,
  cushion: Cushion,
  aim: Aim,
  tt: Int,
) {
  require path.has_lengths(aim, 4 * tt), has_lengths(played, target, aim, tt)
  require path.d == 2 * played.diameter, path.q == 2 * played.toward(cushion)
  claim path.is_like(played, target, cushion)
}

proof fn like_path_is_stopped(
  path: Path,
  played: Shot,
  target: Point,
  cushion: Cushion,
  area: Table,
) {
  require path.is_like(played, target, cushion)
  require path.h == shot.gap_to(cushion, played.cue, area, played.diameter)
  claim path.touches_target() == played.touches(target)
  claim if played.touches(target) {
    path.is_stopped() == played.meets_first(cushion, area, target)
  }

  if not played.touches(target) { return }
  spec (toward, size) = (played.toward(cushion), played.x * played.x + played.y * played.y)
  spec depth = 2 * toward * played.along(target) - path.h * size
  prove path.depth() == 4 * depth
  root_squares_away(depth, 2 * toward, played.slack(target))
  unfold path.is_stopped()
}

proof fn root_squares_away(depth: Int, q: Int, slack: Int) {
  require slack >= 0
  claim if q >= 0 {
    (Number { whole: depth, scale: -q, radicand: slack }.sign() >= 0)
      == (depth >= 0 and depth * depth >= q * q * slack)
  }
}

proof fn path_is_forward(approach: Approach, aim: Aim) {
  require approach.is_legal()
  claim approach.path(aim).touches_target()
    == (aim.is_forward()
      and shadow.is_near_enough(aim, approach.diameter, approach.target_squared()))

  spec (path, tt, d) = (approach.path(aim), approach.target_squared(), approach.diameter)
  spec room = aim.ahead * aim.ahead * d * d - aim.left * aim.left * (tt - d * d)
  prove path.along() == aim.ahead * tt
  prove path.size() == (aim.ahead * aim.ahead + aim.left * aim.left) * tt
  prove path.slack() == room * tt
}

// What `cast` makes of the approach's limit.
spec fn Approach.casts(self, shadow: Shadow?, run: Int) -> Bool {
  some(cast) = shadow else return not @has_limit()
  @has_limit()
    and (cast.from_left_to is not none) == (run >= 0)
    and (cast.from_right_to is not none) == (run <= 0)
    and (if cast.from_left_to is some(limit) { limit.ray() == @limit() })
    and (if cast.from_right_to is some(limit) { limit.ray() == @limit().mirrored() })
}

proof fn shadow_is_exact(
  approach: Approach,
  setup: Setup,
  cushion: Cushion,
  area: Table,
  shadow: Shadow?,
  aim: Aim,
) {
  require setup.is_legal(), approach.is_of(setup, cushion, area)
  require approach.casts(shadow, run_of(setup, cushion)), setup.is_on_target(aim)
  claim setup.is_stopped_by_cushion(aim, cushion, area)
    == (shadow is some(cast) and cast.covers(aim))

  approach_is_legal(approach, setup, cushion, area)
  ray.mirror_swaps_sides(aim, approach.limit())
  if run_of(setup, cushion) >= 0 {
    path_is_the_shot(approach, setup, cushion, area, aim, 1)
    path_is_forward(approach, aim)
    limit_divides_shots(approach, aim)
  }

  if run_of(setup, cushion) <= 0 {
    path_is_the_shot(approach, setup, cushion, area, aim, -1)
    path_is_forward(approach, aim.mirrored())
    limit_divides_shots(approach, aim.mirrored())
  }
}

// A shot that's on target and in the cushion's shadow.
spec fn Approach.witness(self) -> Aim {
  opaque

  require @is_legal(), @has_limit()
  claim @path(result).touches_target() and @shades(result) by {
    path_is_forward(self, result)
    if @cue_gap == 0 { parallel_is_shaded(self) }
  }

  if @cue_gap == 0 { return Aim { ahead: @run, left: @target_gap } }
  proof end_is_ahead(self)
  proof end_is_on_target(self)
  shadow.aim_outside(@end_ray(), @still().needed(), @run, @diameter, @target_squared())
}

proof fn parallel_is_shaded(approach: Approach) {
  require approach.is_legal(), approach.has_limit(), approach.cue_gap == 0

  spec aim = Aim { ahead: approach.run, left: approach.target_gap }
  claim approach.path(aim).touches_target() and approach.shades(aim)

  spec (path, tt) = (approach.path(aim), approach.target_squared())
  prove path.p == tt and path.q == 0
  prove path.slack() == tt * tt * path.chord()
  mul_nonnegative(tt * tt, path.chord())
  unfold aim.versus(approach.parallel_ray())
}

// If the cap's end is on the target's edge, then its root is a fraction.
proof fn end_is_on_target(approach: Approach) {
  require approach.is_legal(), approach.has_limit(), approach.cue_gap > 0

  spec (path, end, tt) = (approach.still(), approach.end_ray(), approach.target_squared())
  spec inside = shadow.clearance(end, approach.diameter, tt)
  claim approach.run > 0 and inside.sign() >= 0
  claim if inside.sign() == 0 {
    Number { ..end.ahead, whole: path.needed(), scale: -approach.run }.sign() == 0
  }

  end_in_sight_is_outside(path)
  clearance_is_a_square(end, path.outside(), path.w, path.h, path.g, path.d, tt)
}

proof fn clearance_is_a_square(end: Ray, outside: Number, w: Int, h: Int, g: Int, d: Int, tt: Int) {
  spec radicand = d * d - g * g

  require radicand >= 0, tt > 0, tt == w * w + (h - g) * (h - g)
  require end.ahead == Number { whole: w * w + h * (h - g), scale: -w, radicand }
  require end.left == Number { whole: w * g, scale: h - g, radicand }
  require outside == Number { whole: -radicand - g * h, scale: w, radicand }

  claim shadow.clearance(end, d, tt).sign() == outside.sign().abs()

  prove shadow.clearance(end, d, tt) == outside.times(outside).scaled(tt)
}

proof fn shadow_has_shots(
  approach: Approach,
  setup: Setup,
  cushion: Cushion,
  area: Table,
  cast: Shadow,
) {
  require setup.is_legal(), approach.is_of(setup, cushion, area)
  require approach.casts(cast, run_of(setup, cushion))
  claim cast.has_shots(setup)

  approach_is_legal(approach, setup, cushion, area)
  spec aim = approach.witness()
  if run_of(setup, cushion) >= 0 { path_is_the_shot(approach, setup, cushion, area, aim, 1) }

  if run_of(setup, cushion) <= 0 {
    path_is_the_shot(approach, setup, cushion, area, aim.mirrored(), -1)
    ray.mirror_swaps_sides(aim.mirrored(), approach.limit())
  }
}
