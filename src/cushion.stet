// What one cushion hides of the target.
//
// The cue ball touches a cushion when its center reaches the line that's a radius inside it. That
// line may cut a cap off the target's contact circle, and a shot that would end in the cap touches
// the cushion first. The cap is at most half of the circle, and the cue ball is on the other side
// of the line. So like a ball's, a cushion's shadow always runs inward from an edge of the target.
part proofs/cushion

import ./direction { Direction, Vector }
import ./exact { Number }
import ./layout { Cushion, Diameter, Point, Table }
import ./ray { Aim, Ray }
import ./shadow { Shadow }
import ./shot { Setup, Shot }

// In half hundredths of a millimeter, so that a radius is a whole number.
type Span = i128 where 0 <= it <= 400_000_000
type Width = i128 where 2 <= it <= 200_000

// The cue ball and the target beside a cushion. It's mirrored if need be, so that the cushion is
// never on the right.
data Approach {
  run: Span,         // from one ball to the other, along the cushion
  cue_gap: Span,     // between the cue ball and the cushion
  target_gap: Span,  // between the target and the cushion
  diameter: Width,
}

// Returns none if the cushion stops no shot at the target.
pub fn cast(
  cue: Point,
  target: Point,
  cushion: Cushion,
  area: Table,
  diameter: Diameter,
) -> Shadow? {
  spec setup = Setup { cue, target, diameter }
  proved require setup.fits_on(area)

  // The shadow covers just the shots that the cushion stops.
  claim every aim: Aim {
    if setup.is_on_target(aim) {
      setup.is_stopped_by_cushion(aim, cushion, area) == (result is some(cast) and cast.covers(aim))
    }
  }

  // A cushion has a shadow only if it stops some shot.
  claim if result is some(cast) { cast.has_shots(setup) }

  // Its limits can be compared with other directions.
  claim if result is some(cast) { cast.is_forward() }

  // This is positive if the cushion is on the left.
  run = match cushion {
    :top => target.x - cue.x
    :bottom => cue.x - target.x
    :left => target.y - cue.y
    :right => cue.y - target.y
  }

  approach = Approach {
    run: 200 * run.abs(),
    cue_gap: 200 * distance_to(cushion, cue, area) - diameter,
    target_gap: 200 * distance_to(cushion, target, area) - diameter,
    diameter: 2 * diameter,
  }

  proof if approach.has_limit() { limit_is_forward(approach) }
  hidden = approach.shadow_limit().map(limit => Shadow {
    from_left_to: if run >= 0 { limit } else { none },
    from_right_to: if run <= 0 { limit.mirrored() } else { none },
  })

  prove every aim: Aim {
    if setup.is_on_target(aim) {
      setup.is_stopped_by_cushion(aim, cushion, area) == (hidden is some(cast) and cast.covers(aim))
    }
  } by {
    shadow_is_exact(approach, setup, cushion, area, hidden, aim)
  }

  proof if hidden is some(cast) { shadow_has_shots(approach, setup, cushion, area, cast) }
  hidden
}

fn distance_to(cushion: Cushion, center: Point, area: Table) -> Int {
  match cushion {
    :top => area.width - center.y
    :bottom => center.y
    :left => center.x
    :right => area.length - center.x
  }
}

// The direction to the nearer end of the cap, where the cue ball would meet both at once.
fn Approach.shadow_limit(self) -> Direction? {
  claim (result is not none) == @has_limit()
  claim if result is some(limit) { limit.ray() == @limit() }

  if @target_gap > @diameter { return none }

  // A cue ball that's against the cushion loses the shot along it, and every one into it.
  if @cue_gap == 0 { return Direction(Vector(@run, @target_gap), Vector(0, 0), 0) }

  // The end is in sight if the cue ball is on or outside the contact circle's tangent there.
  half_chord_squared = @diameter * @diameter - @target_gap * @target_gap
  needed = half_chord_squared + @target_gap * @cue_gap
  if half_chord_squared * @run * @run < needed * needed { return none }

  closing = @cue_gap - @target_gap
  Direction(
    Vector(@run * @run + @cue_gap * closing, @run * @target_gap),
    Vector(-@run, closing),
    half_chord_squared,
  )
}
