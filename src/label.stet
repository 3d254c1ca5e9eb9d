// The balls' names in the picture. The viewer picks the font, so each name is given room for one as
// wide as DejaVu Sans.
import unicode
import ./shape { Frame, Place }

// `at` is the start of the baseline.
pub data Label { text: Text, at: Place }

// The room that a text needs around the start of its baseline, in units of the font's size.
data Extent { length: F64, margin: F64, above: F64, below: F64 }

// None of the label's ink is outside this. `letter` is the font's size.
pub fn Label.frame(self, letter: F64) -> Frame {
  extent = extent_of(@text)
  Frame {
    left: @at.x - extent.margin * letter,
    top: @at.y - extent.above * letter,
    width: (extent.length + 2.0 * extent.margin) * letter,
    height: (extent.above + extent.below) * letter,
  }
}

fn extent_of(text: Str) -> Extent {
  // Other scripts reach farther from their places, and combining marks pile up.
  marks = text.char_count() - unicode.grapheme_count(text)
  spill = if text.chars.all(c => is_common(c)) { 0.0 } else { 1.0 + 0.35 * F64(marks) }

  var length = 0.0
  for c in text.chars { length += greatest_width(c) }
  Extent { length, margin: 0.25 + spill, above: 1.1 + spill, below: 0.4 + spill }
}

// Everyday Latin, Greek or Cyrillic.
fn is_common(c: Char) -> Bool { Int(c) is 0..=0x17f | 0x370..=0x45f }

fn greatest_width(c: Char) -> F64 {
  match c {
    'm' | 'w' => 1.0
    'a'..='z' | '0'..='9' => 0.66
    else => if is_common(c) { 1.1 } else { 1.75 }
  }
}
