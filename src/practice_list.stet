// The practice positions as they're shown, with how they were chosen.
import ./layout { Position }
import ./practice { Distance, Drill, Search }
import ./rounding

pub data PracticeList { search: Search, rounded_to: Distance?, drills: List<Drill> }

// The cue ball can be put on each place, and the shots from there give the listed access.
pub spec fn PracticeList.is_sound(self, position: Position) -> Bool {
  every drill in @drills { practice.is_sound(drill, position) }
}

pub fn of(position: Position, search: Search, rounded_to: Distance?) -> PracticeList {
  // Rule 6, with `--round` or without.
  claim result.is_sound(position)

  var drills = practice.drills(position, search)
  if rounded_to is some(unit) {
    drills = drills.map(drill => rounding.of(drill, position, unit))
  }

  PracticeList { search, rounded_to, drills }
}
