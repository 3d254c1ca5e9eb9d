// Moves practice positions to round numbers, which are easier to measure and to call out.
part proofs/rounding

import ./layout { Coordinate, Point, Position }
import ./practice { Distance, Drill, Search, Spot }
import ./ruling
import ./view { Access }

// Rounds each spot to multiples of `unit`, if it can be, and puts the nearest first again.
pub fn of(drill: Drill, position: Position, unit: Distance) -> Drill {
  proved require practice.is_sound(drill, position)

  // Rule 6: the cue ball can be put on each place, and the shots from there give the listed access.
  claim result.access == drill.access and practice.is_sound(result, position)

  // The spots are the ones that were found, and none is lost.
  claim result.spots.size == drill.spots.size
  claim every found in drill.spots {
    any listed in result.spots { is_listed_at(listed.center, found, position, unit) }
  }

  claim every listed in result.spots {
    any found in drill.spots { is_listed_at(listed.center, found, position, unit) }
  }

  // They're in order, no two have come together, and none has come to the cue ball's own place.
  claim every search: Search {
    if drill.is_nearest(position, search) and unit <= search.step {
      result.is_ranked(position.cue, search.count)
        and every listed in result.spots { listed.center != position.cue }
    }
  }

  var spots = drill.spots.map(spot => try_rounding(spot, position, unit) else spot)
  spec unsorted = spots
  spots.sort_by(spot => spot.rank(position.cue))
  rounded = Drill { access: drill.access, spots }

  prove every search: Search {
    if drill.is_nearest(position, search) and unit <= search.step {
      rounded.is_ranked(position.cue, search.count)
        and every listed in rounded.spots { listed.center != position.cue }
    }
  } by {
    spots_stay_apart(drill, unsorted, position, search, unit)
  }

  rounded
}

// A spot is listed at its rounded place if that gives the same access, and otherwise where it was.
pub spec fn is_listed_at(listed: Point, found: Spot, position: Position, unit: Int) -> Bool {
  access = found.seen.access()
  if is_rounding_of(listed, found.center, unit) and gives(listed, access, position) { return true }
  listed == found.center and every place: Point {
    if is_rounding_of(place, found.center, unit) { not gives(place, access, position) }
  }
}

// The cue ball can be put there, and then the shots give this access.
pub spec fn gives(place: Point, access: Access, position: Position) -> Bool {
  position.with_cue_at(place) is some(moved) and ruling.true_access(moved) == access
}

pub spec fn is_rounding_of(place: Point, center: Point, unit: Int) -> Bool {
  is_nearest_multiple(place.x, center.x, unit) and is_nearest_multiple(place.y, center.y, unit)
}

// It's less than half a unit below the value, or up to half a unit above it.
pub spec fn is_nearest_multiple(multiple: Int, value: Int, unit: Int) -> Bool {
  unit > 0 and multiple % unit == 0 and -unit < 2 * (multiple - value) <= unit
}

// Returns none if the cue ball can't be put on the rounded place, or has another access from there.
fn try_rounding(spot: Spot, position: Position, unit: Distance) -> Spot? {
  claim if result is some(moved) {
    practice.is_fit(moved, position) and moved.seen.access() == spot.seen.access()
  }

  claim is_listed_at((result else spot).center, spot, position, unit)

  (x, y) = (nearest_multiple(spot.center.x, unit), nearest_multiple(spot.center.y, unit))
  rounded = try practice.spot_at(position, x, y)
  if rounded.seen.access() == spot.seen.access() { rounded } else { none }
}

// A half goes to the larger number.
fn nearest_multiple(value: Coordinate, unit: Distance) -> Int {
  claim is_nearest_multiple(result, value, unit)
  claim every other: Int {
    if is_nearest_multiple(other, value, unit) { other == result }
  }

  (value + unit / 2).floor_div(unit) * unit
}
