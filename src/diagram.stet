// Draws the whole position to scale, as an SVG whose unit is a millimeter. This only illustrates a
// verdict, so it works in floats.
import markup
import ./close_up
import ./label { Label }
import ./layout { Ball, Point, Position }
import ./palette
import ./placement { NamedBall, Obstacles }
import ./practice { Drill }
import ./shape { Circle, Frame, Place, Segment }
import ./view { Access, Lane, View }

// The page's width, before it grows to hold the names.
const usual_pixels = 1200.0

table difficulty(access: Access) -> Str {
  :full    => "easy"
  :partial => "medium"
  :hidden  => "hard"
}

// `ranked` has a view of each ball on, with the most open first.
pub fn draw(position: Position, ranked: [View], drills: [Drill]) -> Text {
  require not ranked.is_empty()

  diameter = F64(position.layout.diameter) / 100.0
  cloth = cloth_of(position, drills, diameter)
  letter = max(cloth.width, cloth.height) / 80.0

  // One ball's blocked shots may be open to another, so all the open lanes go on top.
  var parts: List<Html> = [rectangle(cloth, palette.cloth)]
  for seen in ranked {
    parts.push(wedge(position, seen.target, seen.whole, palette.blocked_shots))
  }

  for seen in ranked {
    if seen.open is some(lane) {
      parts.push(wedge(position, seen.target, lane, palette.open_lane))
    }
  }

  balls = (position.layout.balls + [Ball { name: "cue", center: position.cue }]).map(ball => {
    NamedBall {
      name: ball.name,
      disk: Circle { center: place_of(ball.center), radius: diameter / 2.0 },
    }
  })

  parts.extend(colored_balls(balls, position, ranked))
  var marks = List<Circle>()
  for drill in drills {
    for spot in drill.spots {
      mark = Circle { center: place_of(spot.center), radius: diameter / 7.0 }
      parts.push(disk(mark, palette.mark(drill.access)))
      marks.push(mark)
    }
  }

  // The cloth and its rails, down to where the key begins.
  rail = 2.0 * letter
  var page = Frame {
    left: cloth.left - rail,
    top: cloth.top - rail,
    width: max(cloth.width, 60.0 * letter) + 2.0 * rail,
    height: cloth.height + rail + letter,
  }

  // The font's size is written to a thousandth, which in a tiny picture can add several percent.
  labels = placement.labels(Obstacles { balls, marks, page, letter: letter + 0.0005 })
  parts.extend(names(labels, letter, diameter))
  pixel = page.width / usual_pixels
  page = grown(page, labels.map(label => label.frame), pixel)

  // The key and the close-up go below all the names.
  key_start = Place { x: cloth.left + letter, y: page.bottom() + letter }
  parts.extend(key(key_start, letter))
  page.height += letter + rail
  if close_up.is_needed(position, ranked[0]) {
    parts.extend(bar(ranked[0], Place { ..key_start, y: key_start.y + rail }, letter))
    page.height += rail
  }

  (width, height) = ((page.width / pixel).round(), (page.height / pixel).round())
  svg: Html = """
    <svg xmlns="http://www.w3.org/2000/svg" width="{width}" height="{height}" viewBox="{mm(page.left)} {mm(page.top)} {mm(page.width)} {mm(page.height)}" font-family="sans-serif" font-size="{mm(letter)}">
    {rectangle(page, palette.rail)}{parts}</svg>

    """
  svg.text()
}

// The page grows by whole pixels to hold the frames, so that nothing on it is shown any smaller.
fn grown(page: Frame, frames: [Frame], pixel: F64) -> Frame {
  var left = 0.0, right = 0.0, top = 0.0, bottom = 0.0
  for frame in frames {
    left = max(left, ((page.left - frame.left) / pixel).ceil())
    right = max(right, ((frame.right() - page.right()) / pixel).ceil())
    top = max(top, ((page.top - frame.top) / pixel).ceil())
    bottom = max(bottom, ((frame.bottom() - page.bottom()) / pixel).ceil())
  }

  Frame {
    left: page.left - left * pixel,
    top: page.top - top * pixel,
    width: page.width + (left + right) * pixel,
    height: page.height + (top + bottom) * pixel,
  }
}

// The table, or if there's none, enough to hold all that's drawn.
fn cloth_of(position: Position, drills: [Drill], diameter: F64) -> Frame {
  if position.layout.bounds is some(area) {
    (width, height) = (F64(area.length), F64(area.width))
    return Frame { left: 0.0, top: -height, width, height }
  }

  var low = place_of(position.cue), high = place_of(position.cue)
  spots = drills.flat_map(drill => drill.spots.map(spot => spot.center))
  for point in position.layout.balls.map(ball => ball.center) + spots {
    at = place_of(point)
    low = Place { x: min(low.x, at.x), y: min(low.y, at.y) }
    high = Place { x: max(high.x, at.x), y: max(high.y, at.y) }
  }

  margin = 3.0 * diameter
  Frame {
    left: low.x - margin,
    top: low.y - margin,
    width: high.x - low.x + 2.0 * margin,
    height: high.y - low.y + 2.0 * margin,
  }
}

fn colored_balls(balls: [NamedBall], position: Position, ranked: [View]) -> List<Html> {
  targets = Set.of(position.targets.map(ball => ball.name))
  var blockers = Set<Text>()
  for seen in ranked {
    blockers.extend(seen.blockers.map(blocker => blocker.ball.name))
  }

  balls.map(ball => {
    color = if ball.name == "cue" {
      palette.cue_ball
    } else if targets.has(ball.name) {
      palette.target
    } else if blockers.has(ball.name) {
      palette.blocker
    } else {
      palette.other_ball
    }

    disk(ball.disk, color)
  })
}

// Names and their ties are white with a dark outline, so they show on the cloth and on a lane.
fn names(labels: [Label], letter: F64, diameter: F64) -> List<Html> {
  ties = labels.filter_map(label => label.tie)
  var parts = ties.map(tie => line(tie, palette.outline, letter / 8.0))
  parts.extend(ties.map(tie => line(tie, palette.ink, letter / 16.0)))

  // A tie may pass over other balls, so a dot shows where it starts.
  radius = min(letter / 6.0, diameter / 7.0)
  parts.extend(ties.map(tie => disk(Circle { center: tie.start, radius }, palette.outline)))
  for label in labels {
    anchor = if label.runs_left { "end" } else { "start" }
    parts.push("""
      <text x="{mm(label.anchor.x)}" y="{mm(label.anchor.y)}" text-anchor="{anchor}" fill="{palette.ink}" stroke="{palette.outline}" stroke-width="{mm(letter / 4.0)}" stroke-linejoin="round" paint-order="stroke">{label.text}</text>

      """)
  }

  parts
}

// The paths of the cue ball's center, as far as its contact with the target.
fn wedge(position: Position, ball: Ball, lane: Lane, color: Str) -> Html {
  cue = place_of(position.cue)
  target = place_of(ball.center)
  distance = (target.x - cue.x).hypot(target.y - cue.y)
  bearing = (target.y - cue.y).atan2(target.x - cue.x)
  diameter = F64(position.layout.diameter) / 100.0
  (right, left) = (lane.right.degrees(), lane.left.degrees())

  var points = "{mm(cue.x)},{mm(cue.y)}"
  for step in 0..=32 {
    turn = (right + (left - right) * F64(step) / 32.0).to_radians()

    // At an edge, rounding can take what's under the root just below 0.
    roll =
      distance * turn.cos() - max(diameter * diameter - (distance * turn.sin()).powi(2), 0.0).sqrt()
    x = cue.x + roll * (bearing - turn).cos()
    y = cue.y + roll * (bearing - turn).sin()
    points.add(" {mm(x)},{mm(y)}")
  }

  // The outline keeps the thinnest lane visible.
  "<polygon points=\"{points}\" fill=\"{color}\" stroke=\"{color}\" stroke-width=\"{mm(diameter / 30.0)}\"/>\n"
}

fn key(start: Place, letter: F64) -> List<Html> {
  fixed: List<(Str, Str)> = [
    ("target", palette.target),
    ("blocker", palette.blocker),
    ("open lane", palette.open_lane),
    ("blocked", palette.blocked_shots),
  ]

  var parts = List<Html>()
  for index, (name, color) in fixed
      + Access.all.map(access => (difficulty(access), palette.mark(access))) {
    x = start.x + F64(index) * 8.0 * letter
    parts.push(disk(Circle { center: Place { x, y: start.y }, radius: letter / 2.0 }, color))
    parts.push(caption(Place { x: x + letter, y: start.y + letter / 3.0 }, name))
  }

  parts
}

fn bar(seen: View, start: Place, letter: F64) -> List<Html> {
  whole = Frame {
    left: start.x + 10.0 * letter,
    top: start.y - letter / 2.0,
    width: 36.0 * letter,
    height: letter,
  }

  baseline = start.y + letter / 3.0
  var parts: List<Html> = [
    caption(Place { x: start.x - letter / 2.0, y: baseline }, "Close up: left edge"),
    caption(Place { x: whole.left + whole.width + letter, y: baseline }, "right edge"),
    rectangle(whole, palette.blocked_shots),
  ]

  if close_up.open_stretch(seen) is some(open) {
    // The least width keeps the thinnest lane visible.
    width = max((open.end - open.start) * whole.width, letter / 15.0)
    left = whole.left + open.start * whole.width
    parts.push(rectangle(Frame { ..whole, left, width }, palette.open_lane))
  }

  parts
}

fn rectangle(frame: Frame, color: Str) -> Html {
  "<rect x=\"{mm(frame.left)}\" y=\"{mm(frame.top)}\" width=\"{mm(frame.width)}\" height=\"{mm(frame.height)}\" fill=\"{color}\"/>\n"
}

fn disk(circle: Circle, color: Str) -> Html {
  Circle { center: at, radius } = circle
  "<circle cx=\"{mm(at.x)}\" cy=\"{mm(at.y)}\" r=\"{mm(radius)}\" fill=\"{color}\"/>\n"
}

fn line(segment: Segment, color: Str, width: F64) -> Html {
  Segment { start, end } = segment
  "<line x1=\"{mm(start.x)}\" y1=\"{mm(start.y)}\" x2=\"{mm(end.x)}\" y2=\"{mm(end.y)}\" stroke=\"{color}\" stroke-width=\"{mm(width)}\"/>\n"
}

fn caption(at: Place, text: Str) -> Html {
  "<text x=\"{mm(at.x)}\" y=\"{mm(at.y)}\" fill=\"{palette.ink}\">{text}</text>\n"
}

fn place_of(point: Point) -> Place { Place { x: F64(point.x), y: F64(-point.y) } }
fn mm(length: F64) -> Text { length.to_fixed(3).without_trailing_zeros() }
