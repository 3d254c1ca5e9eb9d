// When the cue ball is close to the target, it covers its own short paths, and if the two touch,
// there are none. So both drawings add a bar that runs from the target's left edge to its right.
import ./layout { Position }
import ./view { View }

// A part of the bar, which has the left edge at 0 and the right edge at 1.
pub data Stretch { start: F64, end: F64 }

// There's less than a ball's width between the cue ball and the target.
pub fn is_needed(position: Position, seen: View) -> Bool {
  diameter = position.layout.diameter
  10_000 * position.cue.distance_squared(seen.target.center) < 4 * diameter * diameter
}

pub fn open_stretch(seen: View) -> Stretch? {
  lane = try seen.open
  edge = seen.whole.left.degrees()
  Stretch {
    start: (edge - lane.left.degrees()) / (2.0 * edge),
    end: (edge - lane.right.degrees()) / (2.0 * edge),
  }
}
