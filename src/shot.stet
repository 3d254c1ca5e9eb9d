// What happens when a single shot is played, for claims. It knows nothing of shadows or lanes, and
// none of it is built into the program. Lengths are in hundredths of a millimeter.
import ./exact { Number }
import ./layout { Cushion, Diameter, Point, Table, are_apart, is_on_table }
import ./ray { Aim }

// The cue ball's center rolls from `cue` in the direction (x, y), which has any size.
pub spec data Shot { cue: Point, x: Int, y: Int, diameter: Int }

// How far the ball is along the shot, and to the left of it, times the length of (x, y).
pub spec fn Shot.along(self, ball: Point) -> Int {
  @x * 100 * (ball.x - @cue.x) + @y * 100 * (ball.y - @cue.y)
}

pub spec fn Shot.aside(self, ball: Point) -> Int {
  @x * 100 * (ball.y - @cue.y) - @y * 100 * (ball.x - @cue.x)
}

// This is 0 if the shot's line grazes the ball, and negative if it misses.
pub spec fn Shot.slack(self, ball: Point) -> Int {
  @diameter * @diameter * (@x * @x + @y * @y) - @aside(ball) * @aside(ball)
}

// The shot heads for the ball, and passes within a diameter of its center.
pub spec fn Shot.touches(self, ball: Point) -> Bool {
  (@x != 0 or @y != 0) and @along(ball) >= 0 and @slack(ball) >= 0
}

// How far the cue ball rolls before it touches the ball, times the length of (x, y).
pub spec fn Shot.roll(self, ball: Point) -> Number {
  require @slack(ball) >= 0

  Number { whole: @along(ball), scale: -1, radicand: @slack(ball) }
}

// The shot touches both, and the ball no later than the target.
pub spec fn Shot.is_stopped(self, target: Point, ball: Point) -> Bool {
  @touches(target) and @touches(ball) and @roll(target).minus(@roll(ball)).sign() >= 0
}

// With its center at (x, y)·steps/unit from its start, the cue ball touches or overlaps the ball.
pub spec fn Shot.is_in_contact(self, ball: Point, steps: Int, unit: Int) -> Bool {
  across = @x * steps - 100 * (ball.x - @cue.x) * unit
  up = @y * steps - 100 * (ball.y - @cue.y) * unit
  across * across + up * up <= @diameter * @diameter * unit * unit
}

// A check on `touches` and `roll`, by plain distances: anywhere on its way, the cue ball is in
// contact just if it's between its roll and the same distance on the far side of the ball.
pub proof fn roll_is_first_contact(shot: Shot, ball: Point, steps: Int, unit: Int) {
  require are_apart(shot.cue, ball, shot.diameter), shot.x != 0 or shot.y != 0, steps > 0, unit > 0

  spec size_squared = shot.x * shot.x + shot.y * shot.y
  spec rolled = steps * size_squared
  claim shot.is_in_contact(ball, steps, unit)
    == (shot.touches(ball)
      and shot.roll(ball).scaled(unit).plus_whole(-rolled).sign() <= 0
      and shot.roll(ball).scaled(unit).plus_whole(rolled - 2 * shot.along(ball) * unit).sign() <= 0)

  spec (x, y) = (100 * (ball.x - shot.cue.x), 100 * (ball.y - shot.cue.y))
  spec (across, up) = (shot.x * steps - x * unit, shot.y * steps - y * unit)
  spec reach_squared = shot.diameter * shot.diameter
  spec past = rolled - shot.along(ball) * unit
  exact.sign_multiplies(size_squared, across * across + up * up - reach_squared * unit * unit)
  prove shot.is_in_contact(ball, steps, unit) == (past * past <= shot.slack(ball) * unit * unit)
  mul_nonnegative(size_squared, x * x + y * y - reach_squared)
  stretch_of_contact(shot.along(ball), shot.slack(ball), rolled, unit)
}

proof fn stretch_of_contact(along: Int, slack: Int, rolled: Int, unit: Int) {
  require slack <= along * along, rolled > 0, unit > 0

  spec past = rolled - along * unit
  claim (past * past <= slack * unit * unit)
    == (along >= 0
      and slack >= 0
      and Number { whole: -past, scale: -unit, radicand: slack }.sign() <= 0
      and Number { whole: past, scale: -unit, radicand: slack }.sign() <= 0)
}

// Between the cushion and the surface of a ball, in half hundredths of a millimeter.
pub spec fn gap_to(cushion: Cushion, center: Point, area: Table, diameter: Int) -> Int {
  match cushion {
    :top => 200 * area.width - (200 * center.y + diameter)
    :bottom => 200 * center.y - diameter
    :left => 200 * center.x - diameter
    :right => 200 * area.length - (200 * center.x + diameter)
  }
}

// How much of (x, y) is toward the cushion.
pub spec fn Shot.toward(self, cushion: Cushion) -> Int {
  match cushion {
    :top => @y
    :bottom => -@y
    :left => -@x
    :right => @x
  }
}

// The shot doesn't head away from the cushion, and it has closed the gap when it reaches the ball.
pub spec fn Shot.meets_first(self, cushion: Cushion, area: Table, ball: Point) -> Bool {
  require @slack(ball) >= 0

  gap = gap_to(cushion, @cue, area, @diameter)
  @toward(cushion) >= 0
    and @roll(ball).scaled(2 * @toward(cushion)).plus_whole(-gap * (@x * @x + @y * @y)).sign() >= 0
}

// A check on `meets_first`, by plain coordinates: if no cushion is met first, then anywhere on its
// way to the ball, at (x, y)·steps/unit from its start, the cue ball is clear of all four.
pub proof fn way_is_clear_of_cushions(shot: Shot, ball: Point, area: Table, steps: Int, unit: Int) {
  spec size_squared = shot.x * shot.x + shot.y * shot.y

  require is_on_table(shot.cue, area, shot.diameter), shot.touches(ball), steps > 0, unit > 0
  require shot.roll(ball).scaled(unit).plus_whole(-steps * size_squared).sign() >= 0
  require every cushion: Cushion { not shot.meets_first(cushion, area, ball) }

  spec (x, y) = (100 * shot.cue.x * unit + shot.x * steps, 100 * shot.cue.y * unit + shot.y * steps)
  claim shot.diameter * unit < 2 * x < (200 * area.length - shot.diameter) * unit
  claim shot.diameter * unit < 2 * y < (200 * area.width - shot.diameter) * unit

  prove every cushion: Cushion {
    2 * shot.toward(cushion) * steps < gap_to(cushion, shot.cue, area, shot.diameter) * unit
  } by {
    gap_stays_open(
      shot.roll(ball),
      size_squared,
      shot.toward(cushion),
      gap_to(cushion, shot.cue, area, shot.diameter),
      steps,
      unit,
    )
  }

  prove 2 * shot.toward(:top) * steps < gap_to(:top, shot.cue, area, shot.diameter) * unit
  prove 2 * shot.toward(:bottom) * steps < gap_to(:bottom, shot.cue, area, shot.diameter) * unit
  prove 2 * shot.toward(:left) * steps < gap_to(:left, shot.cue, area, shot.diameter) * unit
  prove 2 * shot.toward(:right) * steps < gap_to(:right, shot.cue, area, shot.diameter) * unit
}

proof fn gap_stays_open(roll: Number, size: Int, toward: Int, gap: Int, steps: Int, unit: Int) {
  spec to_go = roll.scaled(unit).plus_whole(-steps * size)
  spec past = roll.scaled(2 * toward).plus_whole(-gap * size)

  require size > 0, gap >= 0, steps > 0, unit > 0, to_go.sign() >= 0, toward < 0 or past.sign() < 0

  claim 2 * toward * steps < gap * unit

  if toward < 0 { return }
  spec beyond = (2 * toward * steps - gap * unit) * size
  prove past.scaled(unit).plus(to_go.scaled(-2 * toward))
    == Number { ..roll, whole: beyond, scale: 0 }
  exact.sign_multiplies(2 * toward * steps - gap * unit, size)
}

// The cue ball and the ball that it's to hit.
pub spec data Setup { cue: Point, target: Point, diameter: Diameter }

pub spec fn Setup.is_legal(self) -> Bool { are_apart(@cue, @target, @diameter) }

pub spec fn Setup.has_room_for(self, ball: Point) -> Bool {
  @is_legal() and are_apart(@cue, ball, @diameter) and are_apart(@target, ball, @diameter)
}

pub spec fn Setup.fits_on(self, area: Table) -> Bool {
  @is_legal() and is_on_table(@cue, area, @diameter) and is_on_table(@target, area, @diameter)
}

// An aim is measured from the line of centers, so this turns it onto the table.
pub spec fn Setup.shot(self, aim: Aim) -> Shot {
  (x, y) = (100 * (@target.x - @cue.x), 100 * (@target.y - @cue.y))
  Shot {
    cue: @cue,
    x: aim.ahead * x - aim.left * y,
    y: aim.ahead * y + aim.left * x,
    diameter: @diameter,
  }
}

// So a claim about every aim covers every whole-number direction on the table.
pub proof fn every_shot_has_an_aim(setup: Setup, x: Int, y: Int) {
  spec shot = Shot { cue: setup.cue, x, y, diameter: setup.diameter }
  spec factor = 10_000 * setup.cue.distance_squared(setup.target)
  claim setup.shot(Aim { ahead: shot.along(setup.target), left: -shot.aside(setup.target) })
    == Shot { ..shot, x: x * factor, y: y * factor }
}

// The shot would touch the target if there were no other balls.
pub spec fn Setup.is_on_target(self, aim: Aim) -> Bool {
  opaque
  @shot(aim).touches(@target)
}

// The shot is on target, but it touches the ball first, or at the same instant.
pub spec fn Setup.is_stopped(self, aim: Aim, ball: Point) -> Bool {
  opaque

  claim if result { @is_on_target(aim) }

  shot = @shot(aim)
  shot.touches(@target)
    and shot.touches(ball)
    and shot.roll(@target).minus(shot.roll(ball)).sign() >= 0
}

// The shot is on target, but it touches the cushion first, or at the same instant.
pub spec fn Setup.is_stopped_by_cushion(self, aim: Aim, cushion: Cushion, area: Table) -> Bool {
  opaque
  @shot(aim).touches(@target) and @shot(aim).meets_first(cushion, area, @target)
}

// The ball stops some shot at the target.
pub spec fn Setup.is_blocked_by(self, ball: Point) -> Bool {
  opaque
  any aim: Aim { @is_stopped(aim, ball) }
}

// The ball stops some shot, and every one from there out to the target's left edge (1) or right
// edge (-1). An edge itself is seldom a whole-number direction.
pub spec fn Setup.has_edge_hidden_by(self, ball: Point, side: Int) -> Bool {
  opaque
  any aim: Aim { @is_stopped_from(aim, ball, side) }
}

pub spec fn Setup.is_stopped_from(self, aim: Aim, ball: Point, side: Int) -> Bool {
  opaque
  @is_stopped(aim, ball) and every outer: Aim {
    if @is_on_target(outer) and outer.versus_aim(aim) == side { @is_stopped(outer, ball) }
  }
}

// A direction on the table, of any size. Unlike an aim, it's the same whatever the target.
pub spec data Heading { x: Int, y: Int }

pub spec fn Setup.aim_of(self, heading: Heading) -> Aim {
  opaque
  shot = Shot { cue: @cue, x: heading.x, y: heading.y, diameter: @diameter }
  Aim { ahead: shot.along(@target), left: -shot.aside(@target) }
}

// Turning a shot into an aim and back only makes (x, y) longer, which changes nothing.
pub proof fn aim_is_the_same_shot(setup: Setup, heading: Heading, ball: Point) {
  spec (x, y) = (heading.x, heading.y)
  spec shot = Shot { cue: setup.cue, x, y, diameter: setup.diameter }
  spec aim = setup.aim_of(heading)

  require setup.is_legal()

  claim setup.is_on_target(aim) == shot.touches(setup.target)
  claim setup.is_stopped(aim, ball) == shot.is_stopped(setup.target, ball)

  spec factor = 10_000 * setup.cue.distance_squared(setup.target)
  spec longer = Shot { ..shot, x: x * factor, y: y * factor }
  prove setup.shot(aim) == longer
  length_is_ignored(shot, factor, setup.target)
  length_is_ignored(shot, factor, ball)
  if shot.touches(setup.target) and shot.touches(ball) {
    prove longer.roll(setup.target) == shot.roll(setup.target).stretched(factor)
    prove longer.roll(ball) == shot.roll(ball).stretched(factor)
    exact.difference_scales(shot.roll(setup.target), shot.roll(ball), factor)
  }

  prove longer.is_stopped(setup.target, ball) == shot.is_stopped(setup.target, ball)
}

proof fn length_is_ignored(shot: Shot, factor: Int, ball: Point) {
  spec longer = Shot { ..shot, x: shot.x * factor, y: shot.y * factor }

  require factor > 0

  claim longer.along(ball) == shot.along(ball) * factor
  claim longer.slack(ball) == shot.slack(ball) * factor * factor
  claim longer.touches(ball) == shot.touches(ball)
}
