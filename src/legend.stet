// The rows at the foot of the picture: the key to its colors, and for a close shot, the close-up.
// Throughout, `letter` is the font's size.
import markup
import ./close_up
import ./palette
import ./shape { Circle, Frame, Place }
import ./svg { caption, disk, rectangle }
import ./view { View }

const key_entries: List<(Str, Str)> = [
  ("target", palette.target),
  ("blocker", palette.blocker),
  ("open lane", palette.open_lane),
  ("blocked", palette.blocked_shots),
  ("easy", palette.mark(:full)),
  ("medium", palette.mark(:partial)),
  ("hard", palette.mark(:hidden)),
]

// In letters.
const entry_width = 8.0
const spare_width = 4.0
const row_height = 2.0

pub data Legend {
  parts: List<Html>,
  page: Frame,  // made taller to hold them
}

// The room that the key needs. The close-up is narrower.
pub fn width(letter: F64) -> F64 { (F64(key_entries.size) * entry_width + spare_width) * letter }

// The rows line up with `left`. `close_view` is the view that needs a close-up, if there is one.
pub fn below(page: Frame, left: F64, letter: F64, close_view: View?) -> Legend {
  row = row_height * letter
  start = Place { x: left + letter, y: page.bottom() + letter }
  with_key = Legend { parts: key(start, letter), page: page.taller_by(letter + row) }

  seen = close_view else return with_key
  Legend {
    parts: with_key.parts + bar(seen, Place { ..start, y: start.y + row }, letter),
    page: with_key.page.taller_by(row),
  }
}

fn key(start: Place, letter: F64) -> List<Html> {
  var parts = List<Html>()
  for index, (meaning, color) in key_entries {
    x = start.x + F64(index) * entry_width * letter
    parts.push(disk(Circle { center: Place { x, y: start.y }, radius: letter / 2.0 }, color))
    parts.push(caption(Place { x: x + letter, y: start.y + letter / 3.0 }, meaning))
  }

  parts
}

fn bar(seen: View, start: Place, letter: F64) -> List<Html> {
  whole = Frame {
    left: start.x + 10.0 * letter,
    top: start.y - letter / 2.0,
    width: 36.0 * letter,
    height: letter,
  }

  baseline = start.y + letter / 3.0
  var parts: List<Html> = [
    caption(Place { x: start.x - letter / 2.0, y: baseline }, "Close up: left edge"),
    caption(Place { x: whole.left + whole.width + letter, y: baseline }, "right edge"),
    rectangle(whole, palette.blocked_shots),
  ]

  if close_up.open_stretch(seen) is some(open) {
    // The least width keeps the thinnest lane visible.
    width = max((open.end - open.start) * whole.width, letter / 15.0)
    left = whole.left + open.start * whole.width
    parts.push(rectangle(Frame { ..whole, left, width }, palette.open_lane))
  }

  parts
}
