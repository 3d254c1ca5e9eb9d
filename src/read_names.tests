// Measures the names in an SVG, as DejaVu Sans would set them. It shares no code with the program.
import ./read_diagram { attribute, rounding }
import ./read_numbers { number }

// In the SVG, where y runs down.
data Area { left: F64, top: F64, right: F64, bottom: F64 }

data Writing { text: Text, area: Area, shape: Text }
data Circle { x: F64, y: F64, radius: F64 }

// In thousandths of the font's size: how far the pen moves, and how far the ink may go before it,
// after it, above the baseline and below it.
data Glyph { advance: Int, before: Int = 55, after: Int = 25, above: Int = 929, below: Int = 236 }

// From ! to ~.
const ascii_advances = [
  401, 460, 838, 637, 951, 780, 275, 391, 391, 500, 838, 318, 361, 318, 337, 637, 637, 637, 637,
  637, 637, 637, 637, 637, 637, 337, 337, 838, 838, 838, 531, 1000, 685, 687, 699, 771, 632, 576,
  775, 752, 295, 295, 656, 558, 863, 749, 788, 604, 788, 695, 635, 611, 732, 685, 989, 686, 611,
  686, 391, 337, 391, 838, 500, 500, 613, 635, 550, 635, 616, 353, 635, 634, 278, 278, 580, 278,
  975, 634, 612, 635, 635, 412, 521, 393, 634, 592, 818, 592, 592, 525, 637, 337, 637, 838,
]

// Beyond ASCII, these are the font's widest and tallest, and the ones that reach farthest sideways.
table glyph(c: Char) -> Glyph {
  ' '       => Glyph { advance: 318 }
  'Œ'       => Glyph { advance: 1070 }
  'Љ'       => Glyph { advance: 1094 }
  'Ǆ'       => Glyph { advance: 1423 }
  '‱'       => Glyph { advance: 1736 }
  'Ẳ'       => Glyph { advance: 685, above: 1075 }
  '\u{6b8}' => Glyph { advance: 727, below: 395 }
  '\u{488}' => Glyph { advance: 418, before: 1025, above: 1000, below: 300 }
  else      => Glyph { advance: ascii_advances[Int(c) - Int('!')] }
}

// Each of these balls is named once, and every word in the picture is wholly inside it.
pub fn check_whole(svg: Str, names: [Text]) {
  (labels, key) = writings(svg)
  expect labels.map(label => label.text).sorted() == names.sorted()

  page = page_of(svg)
  for writing in labels + key {
    area = writing.area
    expect page.left <= area.left and area.right <= page.right
    expect page.top <= area.top and area.bottom <= page.bottom
  }

  check_letter_size(svg)
}

// A letter is 1/80 of the cloth's longer side. A picture has 1200 pixels for the cloth, or the key
// if that's wider, and for the rails, so one that grows has to have more.
fn check_letter_size(svg: Str) {
  cloth = svg.lines().filter(shape => shape.starts_with("<rect"))[1]
  (width, height) = (number(attribute(cloth, "width")), number(attribute(cloth, "height")))
  letter = max(width, height) / 80.0
  expect number(attribute(svg, "font-size")) >= letter - rounding

  page = page_of(svg)
  pixel = (max(width, 60.0 * letter) + 4.0 * letter + rounding) / 1200.0
  expect page.right - page.left <= number(attribute(svg, "width")) * pixel + rounding
  expect page.bottom - page.top <= (number(attribute(svg, "height")) + 0.5) * pixel + rounding
}

// No name overlaps another, a ball, the key or the close-up, and it's plain whose each one is.
// `file` is the position that was drawn, with no comments.
pub fn check_clear(svg: Str, file: Str) {
  shapes = svg.lines()
  size = number(attribute(svg, "font-size"))
  balls = balls_of(file, shapes)
  (labels, key) = writings(svg)
  check_whole(svg, balls.keys())

  // The key's first dot is just before its first word.
  first_dot = (shapes.find(key[0].shape) else panic("there's no key")) - 1
  key_shapes = shapes[first_dot..].filter_map(shape => area_of(shape))
  taken = key.map(writing => writing.area) + key_shapes
  ties = shapes.filter(shape => shape.starts_with("<line"))
  for index, label in labels {
    expect not labels[..index].any(other => other.area.overlaps(label.area))
    expect not taken.any(area => area.overlaps(label.area))
    expect balls.all((_, ball) => label.area.gap_to(ball) > 0.0)

    own = balls[label.text]
    gap = label.area.gap_to(own)
    is_nearest = balls.all((name, ball) => name == label.text or label.area.gap_to(ball) > gap)
    expect (gap <= size and is_nearest) or ties.any(tie => is_tied(tie, own, label, labels, size))
  }
}

// The line is thin, starts inside the ball, and ends at this name and no nearer to another.
fn is_tied(tie: Str, ball: Circle, label: Writing, labels: [Writing], size: F64) -> Bool {
  (x, y) = (number(attribute(tie, "x1")), number(attribute(tie, "y1")))
  end = Circle { x: number(attribute(tie, "x2")), y: number(attribute(tie, "y2")), radius: 0.0 }
  gap = label.area.gap_to(end)
  0.0 < number(attribute(tie, "stroke-width")) <= size / 5.0
    and (x - ball.x).hypot(y - ball.y) < ball.radius
    and gap <= size / 2.0
    and labels.all(other => other.area.gap_to(end) >= gap)
}

// No name has a practice position under it, or another name's line through it. That isn't always
// possible.
pub fn check_tidy(svg: Str) {
  shapes = svg.lines()
  labels = writings(svg).0
  for shape in shapes.filter(shape => shape.starts_with("<circle")) {
    (x, y) = (number(attribute(shape, "cx")), number(attribute(shape, "cy")))
    circle = Circle { x, y, radius: number(attribute(shape, "r")) }
    expect labels.all(label => label.area.gap_to(circle) > 0.0)
  }

  for tie in shapes.filter(shape => shape.starts_with("<line")) {
    [x1, y1, x2, y2] = ["x1", "y1", "x2", "y2"].map(name => number(attribute(tie, name)))
      else panic("there are four")
    for step in 0..=100 {
      part = F64(step) / 100.0
      point = Circle { x: x1 + part * (x2 - x1), y: y1 + part * (y2 - y1), radius: 0.0 }
      expect labels.all(label => label.area.gap_to(point) > 0.0)
    }
  }
}

// No one color stands out on both the cloth and a lane, so a name needs an outline behind it. The
// least contrast is the one that WCAG asks of text.
pub fn check_contrast(svg: Str) {
  size = number(attribute(svg, "font-size"))
  for label in writings(svg).0 {
    expect label.shape.contains(` paint-order="stroke"`)
    expect number(attribute(label.shape, "stroke-width")) >= size / 6.0
    (fill, outline) = (attribute(label.shape, "fill"), attribute(label.shape, "stroke"))
    expect (luminance(fill) + 0.05) / (luminance(outline) + 0.05) >= 4.5
  }
}

fn luminance(color: Str) -> F64 {
  levels = [1, 3, 5].map(at => {
    (F64(color[at..at + 2].parse_digits(16) else panic("expected a color")) / 255.0).pow(2.2)
  })

  0.2126 * levels[0] + 0.7152 * levels[1] + 0.0722 * levels[2]
}

// The first circle is a ball's.
fn balls_of(file: Str, shapes: [Str]) -> Map<Text, Circle> {
  circle = shapes.first_where(shape => shape.starts_with("<circle")) else panic("there's no ball")
  radius = number(attribute(circle, "r"))
  var balls = Map<Text, Circle>()
  for line in file.lines() {
    if line.words().list() is [name, x, y] and name != "table" {
      balls[name] = Circle { x: number(x), y: -number(y), radius }
    }
  }

  balls
}

fn area_of(shape: Str) -> Area? {
  if shape.starts_with("<circle") {
    (x, y) = (number(attribute(shape, "cx")), number(attribute(shape, "cy")))
    radius = number(attribute(shape, "r"))
    return Area { left: x - radius, top: y - radius, right: x + radius, bottom: y + radius }
  }

  if not shape.starts_with("<rect") { return none }
  (left, top) = (number(attribute(shape, "x")), number(attribute(shape, "y")))
  (width, height) = (number(attribute(shape, "width")), number(attribute(shape, "height")))
  Area { left, top, right: left + width, bottom: top + height }
}

fn Area.overlaps(self, other: Area) -> Bool {
  @left < other.right and other.left < @right and @top < other.bottom and other.top < @bottom
}

fn Area.gap_to(self, circle: Circle) -> F64 {
  (x, y) = (circle.x.clamp(@left, @right), circle.y.clamp(@top, @bottom))
  (x - circle.x).hypot(y - circle.y) - circle.radius
}

fn page_of(svg: Str) -> Area {
  [left, top, width, height] =
    attribute(svg, "viewBox").words().map(word => number(word)) else panic("expected four numbers")
  Area { left, top, right: left + width, bottom: top + height }
}

// The balls' names, and then the words of the key and the close-up.
fn writings(svg: Str) -> (List<Writing>, List<Writing>) {
  size = number(attribute(svg, "font-size"))
  all = svg.lines()
    .filter(shape => shape.starts_with("<text"))
    .map(shape => writing_of(shape, size))
  key_start = all.find_last_where(writing => writing.text == "target") else panic("there's no key")
  (copy all[..key_start], copy all[key_start..])
}

fn writing_of(shape: Str, size: F64) -> Writing {
  escaped = (shape.cut('>').1 else panic("a tag isn't closed")).cut('<').0
  text = escaped.replace("&lt;", "<").replace("&gt;", ">").replace("&amp;", "&")
  (x, y) = (number(attribute(shape, "x")), number(attribute(shape, "y")))

  var pen = 0, left = 0, right = 0, above = 0, below = 0
  for c in text.chars {
    ink = glyph(c)
    left = min(left, pen - ink.before)
    pen += ink.advance
    right = max(right, pen + ink.after)
    above = max(above, ink.above)
    below = max(below, ink.below)
  }

  unit = size / 1000.0
  start = if shape.contains(` text-anchor="end"`) { x - F64(pen) * unit } else { x }
  area = Area {
    left: start + F64(left) * unit,
    top: y - F64(above) * unit,
    right: start + F64(right) * unit,
    bottom: y + F64(below) * unit,
  }

  Writing { text, area, shape }
}
