// Draws the whole position to scale, as an SVG whose unit is a millimeter. This only illustrates a
// verdict, so it works in floats.
import markup
import ./close_up
import ./label { Label }
import ./layout { Ball, Point, Position }
import ./legend
import ./palette
import ./placement { NamedBall, Obstacles }
import ./practice { Drill }
import ./shape { Circle, Frame, Place }
import ./svg { disk, line, mm, rectangle }
import ./view { Lane, View }

// The page's width, before it grows to hold the names.
const usual_pixels = 1200.0

// `ranked` has a view of each ball on, with the most open first.
pub fn draw(position: Position, ranked: [View], drills: [Drill]) -> Text {
  require not ranked.is_empty()

  cloth = cloth_of(position, drills)
  letter = max(cloth.width, cloth.height) / 80.0
  usual_page = page_around(cloth, letter)
  pixel = usual_page.width / usual_pixels

  balls = named_balls(position)
  marks = drills.flat_map(drill => marks_of(drill, position))

  // The font's size is written to a thousandth, which in a tiny picture can add several percent.
  labels = placement.labels(Obstacles { balls, marks, page: usual_page, letter: letter + 0.0005 })

  // The legend goes below all the names.
  named_page = grown(usual_page, labels.map(label => label.frame), pixel)
  close_view = if close_up.is_needed(position, ranked[0]) { ranked[0] } else { none }
  footer = legend.below(named_page, cloth.left, letter, close_view)

  // A later part covers an earlier one.
  var parts: List<Html> = [rectangle(footer.page, palette.rail), rectangle(cloth, palette.cloth)]
  parts.append(lanes(position, ranked))
  parts.append(colored_balls(balls, position, ranked))
  for drill in drills { parts.append(colored_marks(drill, position)) }
  parts.append(names(labels, letter, diameter_of(position)))
  parts.extend(footer.parts)
  document = svg.document(footer.page, pixel, letter, parts)
  document.text()
}

// The cloth and its rails, down to where the legend begins, and wide enough for that.
fn page_around(cloth: Frame, letter: F64) -> Frame {
  rail = 2.0 * letter
  Frame {
    left: cloth.left - rail,
    top: cloth.top - rail,
    width: max(cloth.width, legend.width(letter)) + 2.0 * rail,
    height: cloth.height + rail + letter,
  }
}

// The page grows by whole pixels to hold the frames, so that nothing on it is shown any smaller.
fn grown(page: Frame, frames: [Frame], pixel: F64) -> Frame {
  var left = 0.0, right = 0.0, top = 0.0, bottom = 0.0
  for frame in frames {
    left = max(left, ((page.left - frame.left) / pixel).ceil())
    right = max(right, ((frame.right() - page.right()) / pixel).ceil())
    top = max(top, ((page.top - frame.top) / pixel).ceil())
    bottom = max(bottom, ((frame.bottom() - page.bottom()) / pixel).ceil())
  }

  Frame {
    left: page.left - left * pixel,
    top: page.top - top * pixel,
    width: page.width + (left + right) * pixel,
    height: page.height + (top + bottom) * pixel,
  }
}

// The table, or if there's none, enough to hold all that's drawn.
fn cloth_of(position: Position, drills: [Drill]) -> Frame {
  if position.layout.bounds is some(area) {
    (width, height) = (F64(area.length), F64(area.width))
    return Frame { left: 0.0, top: -height, width, height }
  }

  var low = place_of(position.cue), high = place_of(position.cue)
  spots = drills.flat_map(drill => drill.spots.map(spot => spot.center))
  for point in position.layout.balls.map(ball => ball.center) + spots {
    at = place_of(point)
    low = Place { x: min(low.x, at.x), y: min(low.y, at.y) }
    high = Place { x: max(high.x, at.x), y: max(high.y, at.y) }
  }

  margin = 3.0 * diameter_of(position)
  Frame {
    left: low.x - margin,
    top: low.y - margin,
    width: high.x - low.x + 2.0 * margin,
    height: high.y - low.y + 2.0 * margin,
  }
}

// One ball's blocked shots may be open to another, so all the open lanes go on top.
fn lanes(position: Position, ranked: [View]) -> List<Html> {
  var parts = ranked.map(seen => wedge(position, seen.target, seen.whole, palette.blocked_shots))
  for seen in ranked {
    if seen.open is some(lane) {
      parts.push(wedge(position, seen.target, lane, palette.open_lane))
    }
  }

  parts
}

// The paths of the cue ball's center, as far as its contact with the target.
fn wedge(position: Position, ball: Ball, lane: Lane, color: Str) -> Html {
  cue = place_of(position.cue)
  target = place_of(ball.center)
  distance = (target.x - cue.x).hypot(target.y - cue.y)
  bearing = (target.y - cue.y).atan2(target.x - cue.x)
  diameter = diameter_of(position)
  (right, left) = (lane.right.degrees(), lane.left.degrees())

  var points = "{mm(cue.x)},{mm(cue.y)}"
  for step in 0..=32 {
    turn = (right + (left - right) * F64(step) / 32.0).to_radians()

    // At an edge, rounding can take what's under the root just below 0.
    roll =
      distance * turn.cos() - max(diameter * diameter - (distance * turn.sin()).powi(2), 0.0).sqrt()
    x = cue.x + roll * (bearing - turn).cos()
    y = cue.y + roll * (bearing - turn).sin()
    points.add(" {mm(x)},{mm(y)}")
  }

  // The outline keeps the thinnest lane visible.
  "<polygon points=\"{points}\" fill=\"{color}\" stroke=\"{color}\" stroke-width=\"{mm(diameter / 30.0)}\"/>\n"
}

fn named_balls(position: Position) -> List<NamedBall> {
  radius = diameter_of(position) / 2.0
  (position.layout.balls + [Ball { name: "cue", center: position.cue }]).map(ball => {
    NamedBall { name: ball.name, disk: Circle { center: place_of(ball.center), radius } }
  })
}

fn colored_balls(balls: [NamedBall], position: Position, ranked: [View]) -> List<Html> {
  targets = Set.of(position.targets.map(ball => ball.name))
  var blockers = Set<Text>()
  for seen in ranked {
    blockers.extend(seen.blockers.map(blocker => blocker.ball.name))
  }

  balls.map(ball => {
    color = if ball.name == "cue" {
      palette.cue_ball
    } else if targets.has(ball.name) {
      palette.target
    } else if blockers.has(ball.name) {
      palette.blocker
    } else {
      palette.other_ball
    }

    disk(ball.disk, color)
  })
}

// A dot for each practice position.
fn marks_of(drill: Drill, position: Position) -> List<Circle> {
  radius = diameter_of(position) / 7.0
  drill.spots.map(spot => Circle { center: place_of(spot.center), radius })
}

fn colored_marks(drill: Drill, position: Position) -> List<Html> {
  marks_of(drill, position).map(mark => disk(mark, palette.mark(drill.access)))
}

// Names and their ties are white with a dark outline, so they show on the cloth and on a lane.
fn names(labels: [Label], letter: F64, diameter: F64) -> List<Html> {
  ties = labels.filter_map(label => label.tie)
  var parts = ties.map(tie => line(tie, palette.outline, letter / 8.0))
  parts.extend(ties.map(tie => line(tie, palette.ink, letter / 16.0)))

  // A tie may pass over other balls, so a dot shows where it starts.
  radius = min(letter / 6.0, diameter / 7.0)
  parts.extend(ties.map(tie => disk(Circle { center: tie.start, radius }, palette.outline)))
  for label in labels {
    anchor = if label.runs_left { "end" } else { "start" }
    parts.push("""
      <text x="{mm(label.anchor.x)}" y="{mm(label.anchor.y)}" text-anchor="{anchor}" fill="{palette.ink}" stroke="{palette.outline}" stroke-width="{mm(letter / 4.0)}" stroke-linejoin="round" paint-order="stroke">{label.text}</text>

      """)
  }

  parts
}

fn diameter_of(position: Position) -> F64 { F64(position.layout.diameter) / 100.0 }
fn place_of(point: Point) -> Place { Place { x: F64(point.x), y: F64(-point.y) } }
