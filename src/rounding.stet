// Moves practice positions to round numbers, which are easier to measure and to call out.
import ./layout { Coordinate, Point, Position }
import ./practice { Distance, Drill, Spot }
import ./ruling

// Rounds each spot to multiples of `unit`, if it can be, and puts the nearest first again.
pub fn of(drill: Drill, position: Position, unit: Distance) -> Drill {
  var spots = drill.spots.map(spot => try_rounding(spot, position, unit) else spot)
  spots.sort_by(spot => spot.rank(position.cue))
  Drill { access: drill.access, spots }
}

// Returns none if the cue ball can't be put on the rounded place, or has another access from there.
fn try_rounding(spot: Spot, position: Position, unit: Distance) -> Spot? {
  center = Point {
    x: try Coordinate.of(nearest_multiple(spot.center.x, unit)),
    y: try Coordinate.of(nearest_multiple(spot.center.y, unit)),
  }

  seen = ruling.most_open(try position.with_cue_at(center))
  if seen.access() == spot.seen.access() { Spot { center, seen } } else { none }
}

// A half goes to the larger number.
fn nearest_multiple(value: Coordinate, unit: Distance) -> Int {
  (value + unit / 2).floor_div(unit) * unit
}
