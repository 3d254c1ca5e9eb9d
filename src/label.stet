// A ball's name in the picture. The viewer picks the font, so each name is given room for one as
// wide as DejaVu Sans.
import unicode
import ./shape { Frame, Place, Segment }

pub data Label {
  text: Text,
  anchor: Place,  // the end of the baseline that's nearer to the ball
  runs_left: Bool,
  frame: Frame,   // holds all of the ink, with its outline
  tie: Segment?,  // a line from the ball
}

// A text, and the room that it needs around its baseline, in units of the font's size.
pub type Measured { text: Text, length: F64, margin: F64, above: F64, below: F64 }

// The text is level with the end of the tie, and runs away from its start. So however much narrower
// the font is, the two stay together. `letter` is the font's size.
pub fn Label.new(measured: Measured, tie: Segment, letter: F64) -> Label {
  runs_left = tie.end.x < tie.start.x
  space = if runs_left { -0.15 } else { 0.15 }
  anchor = Place { x: tie.end.x + space * letter, y: tie.end.y + letter / 3.0 }

  start = if runs_left { anchor.x - measured.length * letter } else { anchor.x }
  frame = Frame {
    left: start - measured.margin * letter,
    top: anchor.y - measured.above * letter,
    width: (measured.length + 2.0 * measured.margin) * letter,
    height: (measured.above + measured.below) * letter,
  }

  Label { text: measured.text, anchor, runs_left, frame, tie }
}

pub fn measure(text: Str) -> Measured {
  // Other scripts reach farther from their places, and combining marks pile up.
  marks = text.char_count() - unicode.grapheme_count(text)
  spill = if text.chars.all(c => is_common(c)) { 0.0 } else { 1.0 + 0.35 * F64(marks) }

  var length = 0.0
  for c in text.chars { length += greatest_width(c) }
  Measured { text, length, margin: 0.25 + spill, above: 1.1 + spill, below: 0.4 + spill }
}

// Everyday Latin, Greek or Cyrillic.
fn is_common(c: Char) -> Bool { Int(c) is 0..=0x17f | 0x370..=0x45f }

fn greatest_width(c: Char) -> F64 {
  match c {
    'm' | 'w' => 1.0
    'a'..='z' | '0'..='9' => 0.66
    else => if is_common(c) { 1.1 } else { 1.75 }
  }
}
