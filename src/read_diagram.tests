// Measures the SVG's shapes, and checks them against the referee. Colors are taken from its own
// key.
import ./read_numbers { number }
import ./referee { Disk, Scene, Span, blur }

// The SVG gives lengths to a thousandth of a millimeter.
pub const rounding = 0.002

// On the table, where y runs up.
data Place { x: F64, y: F64 }

// `ranked` has the shot at each ball on, with the most open first. `spots` has each practice
// position that's printed, and the name of its difficulty.
pub fn check(ranked: [Scene], svg: Str, spots: [(Disk, Text)]) {
  shapes = svg.lines()

  // A later shape covers an earlier one, so the open lanes have to come last.
  var expected = List<(Scene, Span, Text)>()
  for shot in ranked {
    expected.push(
      (shot, Span { left: shot.edge_degrees(), right: -shot.edge_degrees() }, "blocked")
    )
  }

  for shot in ranked {
    if shot.lane() is some(lane) { expected.push((shot, lane, "open lane")) }
  }

  wedges = shapes.filter(shape => shape.starts_with("<polygon"))
  expect wedges.size == expected.size
  for index, (shot, span, name) in expected {
    expect attribute(wedges[index], "fill") == key_color(shapes, name)
    check_wedge(shot, wedges[index], span)
  }

  scene = ranked[0]
  edge = scene.edge_degrees()
  expect shows_open_lane(scene, shapes) == (scene.lane() is not none)
  if rectangle_of(shapes, "blocked") is some(whole) and scene.lane() is some(lane) {
    check_bar(
      whole,
      rectangle_of(shapes, "open lane") else panic("the bar has no lane"),
      lane,
      edge,
    )
  }

  targets = ranked.map(shot => shot.target)
  blockers = ranked.flat_map(shot => shot.blockers())
  for ball in scene.others + [scene.cue] + targets {
    color = color_at(shapes, ball, scene.reach() / 2.0)
    expect color is not none
    expect (color == key_color(shapes, "target")) == targets.has(ball)
    expect (color == key_color(shapes, "blocker")) == blockers.has(ball)
  }

  for (spot, difficulty) in spots {
    expect color_at(shapes, spot, scene.reach() / 7.0) == key_color(shapes, difficulty)
  }

  // Nothing else is marked as a practice position. The key has a dot of each color too.
  for difficulty in ["easy", "medium", "hard"] {
    color = key_color(shapes, difficulty)
    expect shapes.count(shape => shape.starts_with("<circle") and attribute(shape, "fill") == color)
      == 1 + spots.count(spot => spot.1 == difficulty)
  }
}

// Apart from the key's dot, something of the lane's color is out from under the balls.
fn shows_open_lane(scene: Scene, shapes: [Str]) -> Bool {
  rectangle_of(shapes, "open lane") is not none or shapes.any(shape => {
    shape.starts_with("<polygon")
      and attribute(shape, "fill") == key_color(shapes, "open lane")
      and corners_of(shape).any(at => is_uncovered(scene, at))
  })
}

// The rectangle whose color has this name in the key.
fn rectangle_of(shapes: [Str], name: Str) -> Text? {
  try shapes.first_where(
    shape => shape.starts_with("<rect") and attribute(shape, "fill") == key_color(shapes, name)
  )
}

// The bar runs from the target's left edge to its right. A thin lane may be widened, to 1/500 of
// it.
fn check_bar(whole: Str, open: Str, lane: Span, edge: F64) {
  (start, length) = (number(attribute(whole, "x")), number(attribute(whole, "width")))
  (x, width) = (number(attribute(open, "x")), number(attribute(open, "width")))
  scale = length / (2.0 * edge)
  slack = rounding + 2.0 * blur * scale
  expect (x - start - (edge - lane.left) * scale).abs() <= slack
  true_width = (lane.left - lane.right) * scale
  expect width > 0.0 and true_width - slack <= width <= max(true_width, length / 500.0) + slack
}

fn is_uncovered(scene: Scene, at: Place) -> Bool {
  (scene.others + [scene.cue, scene.target]).all(
    ball => (at.x - F64(ball.x)).hypot(at.y - F64(ball.y)) > scene.reach() / 2.0
  )
}

fn corners_of(polygon: Str) -> List<Place> {
  attribute(polygon, "points").words().map(pair => place(pair.cut(',').0, pair.cut(',').1 else ""))
}

// A wedge runs from the cue ball's center to where it is at each contact with the target, from the
// right bound round to the left one.
fn check_wedge(scene: Scene, polygon: Str, span: Span) {
  corners = corners_of(polygon)
  expect corners[0] == center(scene.cue)
  contacts = corners[1..]
  for index, contact in contacts {
    degrees = span.right + (span.left - span.right) * F64(index) / F64(contacts.size - 1)
    (along, aside) = from_shot(scene, degrees, contact)
    expect aside.abs() <= rounding + along.abs() * blur.to_radians()
    expect -rounding <= along <= from_shot(scene, degrees, center(scene.target)).0 + rounding
    gap = (contact.x - F64(scene.target.x)).hypot(contact.y - F64(scene.target.y))
    expect (gap - scene.reach()).abs() <= rounding
  }
}

// How far a place is along a shot, and to the left of it.
fn from_shot(scene: Scene, degrees: F64, at: Place) -> (F64, F64) {
  angle = scene.bearing() + degrees.to_radians()
  (x, y) = (at.x - F64(scene.cue.x), at.y - F64(scene.cue.y))
  (x * angle.cos() + y * angle.sin(), y * angle.cos() - x * angle.sin())
}

fn color_at(shapes: [Str], ball: Disk, radius: F64) -> Text? {
  circle = try shapes.first_where(shape => {
    shape.starts_with("<circle")
      and place(attribute(shape, "cx"), attribute(shape, "cy")) == center(ball)
      and (number(attribute(shape, "r")) - radius).abs() <= rounding
  })

  attribute(circle, "fill")
}

// In the key, each name follows a dot of its color.
fn key_color(shapes: [Str], name: Str) -> Text {
  at = shapes.find_last_where(shape => shape.ends_with(">{name}</text>"))
    else panic("it's not in the key")
  attribute(shapes[at - 1], "fill")
}

pub fn attribute(shape: Str, name: Str) -> Text {
  (shape.cut_text(" {name}=\"").1 else panic("a shape lacks an attribute")).cut('"').0
}

fn place(x: Str, y: Str) -> Place { Place { x: number(x), y: -number(y) } }
fn center(ball: Disk) -> Place { Place { x: F64(ball.x), y: F64(ball.y) } }
