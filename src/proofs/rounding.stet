part of rounding

// Rounded or not, the place is no farther off each way than rounding would take it.
spec fn is_near(listed: Point, found: Point, unit: Int) -> Bool {
  -unit < 2 * (listed.x - found.x) <= unit and -unit < 2 * (listed.y - found.y) <= unit
}

// Two places on the grid are a step apart, and rounding brings them less than a unit closer.
proof fn spots_stay_apart(
  drill: Drill,
  listed: [Spot],
  position: Position,
  search: Search,
  unit: Int,
) {
  require drill.is_nearest(position, search), unit <= search.step, listed.size == drill.spots.size
  require every i, spot in listed { is_near(spot.center, drill.spots[i].center, unit) }
  claim listed.size <= search.count
  claim every spot in listed { spot.center != position.cue }
  claim every j in 0..listed.size {
    every i in 0..j { listed[i].center != listed[j].center }
  }
}
