// Draws a view in text, turned so that the shot runs across the page. A long shot is squeezed to
// fit. This only illustrates a verdict, so it works in floats, with one ball's width as the unit.
import ./close_up
import ./layout { Point, Position }
import ./view { Lane, View }

const last_column = 71
const rows_each_side = 7
const row_height = 1.0 / 3.0
const bar_columns = 40

// A drawing ends with its key. This line can follow it, if several balls may be on.
pub const key_to_balls_on = "  t another ball on\n"

// From the cue ball, along the line of centers and to the left of it.
data Place { ahead: F64, left: F64 }
data Disk { center: Place, mark: Char }

pub fn draw(position: Position, seen: View) -> Text {
  distance = place_of(seen.target.center, position, seen).ahead

  // A character is about twice as tall as it's wide, so a short shot is drawn to scale.
  column_width = max((distance + 3.0) / F64(last_column), row_height / 2.0)
  disks = disks_of(position, seen)

  var rows = List<Text>()
  for row in reverse -rows_each_side..rows_each_side + 1 {
    var line = "  "
    for column in 0..=last_column {
      cell = Place { ahead: F64(column) * column_width - 1.5, left: F64(row) * row_height }
      disk = disks.first_where(each_one => each_one.covers(cell, column_width))
      line.push_char(disk?.mark else shot_mark(cell, distance, seen))
    }

    rows.push(line.trim_end())
  }

  first = rows.find_where(line => not line.is_empty()) else panic("the cue ball is drawn")
  last = rows.find_last_where(line => not line.is_empty()) else panic("the cue ball is drawn")
  var picture = rows[first..last + 1].join("\n")
  if close_up.is_needed(position, seen) {
    picture.add("\n\n  Close up:  left edge {bar(seen)} right edge")
  }

  picture.add("\n\n  C cue ball   T target   B blocker   o other   = open lane   . blocked\n")
  picture
}

// Any part of a column counts, so that even the thinnest lane shows.
fn bar(seen: View) -> Text {
  open = close_up.open_stretch(seen) else return ".".repeat(bar_columns)
  (start, end) = (open.start * F64(bar_columns), open.end * F64(bar_columns))
  var marks = ""
  for column in 0..bar_columns {
    marks.push(if start < F64(column + 1) and F64(column) < end { '=' } else { '.' })
  }

  marks
}

// Where two share a cell, the earlier one is drawn.
fn disks_of(position: Position, seen: View) -> List<Disk> {
  ends: List<(Point, Char)> = [(position.cue, 'C'), (seen.target.center, 'T')]
  marked = ends
    + seen.blockers.map(blocker => (blocker.ball.center, 'B'))
    + position.targets.map(ball => (ball.center, 't'))
    + position.others.map(ball => (ball.center, 'o'))
  marked.map(((center, mark)) => Disk { center: place_of(center, position, seen), mark })
}

fn place_of(point: Point, position: Position, seen: View) -> Place {
  target = seen.target.center
  (aim_x, aim_y) = (F64(target.x - position.cue.x), F64(target.y - position.cue.y))
  (x, y) = (F64(point.x - position.cue.x), F64(point.y - position.cue.y))
  unit = aim_x.hypot(aim_y) * F64(position.layout.diameter) / 100.0
  Place { ahead: (aim_x * x + aim_y * y) / unit, left: (aim_x * y - aim_y * x) / unit }
}

// A ball is widened if need be, so that it can't fall between two columns, and trimmed a little, so
// that it looks round.
fn Disk.covers(self, cell: Place, column_width: F64) -> Bool {
  half_width = max(0.5, 0.75 * column_width)
  ((cell.ahead - @center.ahead) / half_width).hypot((cell.left - @center.left) / 0.5) < 0.92
}

// Marks the paths of the cue ball's center, as far as its contact with the target.
fn shot_mark(cell: Place, distance: F64, seen: View) -> Char {
  is_past_contact = (cell.ahead - distance).hypot(cell.left) < 1.0
    or cell.ahead * cell.ahead + cell.left * cell.left > distance * distance - 1.0
  if cell.ahead <= 0.0 or is_past_contact { return ' ' }
  if seen.open is some(lane) and crosses(lane, cell) { return '=' }
  if crosses(seen.whole, cell) { '.' } else { ' ' }
}

// Any part of the cell's height counts, so that even the thinnest lane shows.
fn crosses(lane: Lane, cell: Place) -> Bool {
  (cell.left - row_height / 2.0).atan2(cell.ahead).to_degrees() <= lane.left.degrees()
    and (cell.left + row_height / 2.0).atan2(cell.ahead).to_degrees() >= lane.right.degrees()
}
