part of rounding

// Rounded or not, the place is no farther off each way than rounding would take it.
spec fn is_near(listed: Point, found: Point, unit: Int) -> Bool {
  -unit < 2 * (listed.x - found.x) <= unit and -unit < 2 * (listed.y - found.y) <= unit
}

spec fn are_apart(a: Point, b: Point, step: Int) -> Bool {
  (a.x - b.x).abs() >= step or (a.y - b.y).abs() >= step
}

proof fn multiples_are_apart(a: Int, b: Int, step: Int) {
  require step > 0, a % step == 0, b % step == 0
  claim a == b or (a - b).abs() >= step
}

proof fn grid_points_are_apart(
  a: Point,
  b: Point,
  access: Access,
  position: Position,
  search: Search,
) {
  require practice.suits(a, access, position, search), practice.suits(b, access, position, search)
  claim a == b or are_apart(a, b, search.step)
  claim are_apart(a, position.cue, search.step)

  unfold practice.suits(a, access, position, search)
  unfold practice.suits(b, access, position, search)
  multiples_are_apart(a.x - position.cue.x, b.x - position.cue.x, search.step)
  multiples_are_apart(a.y - position.cue.y, b.y - position.cue.y, search.step)
  multiples_are_apart(a.x - position.cue.x, 0, search.step)
  multiples_are_apart(a.y - position.cue.y, 0, search.step)
}

// Two places on the grid are a step apart, and rounding brings them less than a unit closer.
proof fn spots_stay_apart(
  drill: Drill,
  listed: [Spot],
  position: Position,
  search: Search,
  unit: Int,
) {
  require drill.is_nearest(position, search), unit <= search.step, listed.size == drill.spots.size
  require every i, spot in listed { is_near(spot.center, drill.spots[i].center, unit) }
  claim listed.size <= search.count
  claim every spot in listed { spot.center != position.cue }
  claim every j in 0..listed.size {
    every i in 0..j { listed[i].center != listed[j].center }
  }

  unfold drill.is_nearest(position, search)
  prove every j in 0..listed.size { listed[j].center != position.cue } by {
    grid_points_are_apart(
      drill.spots[j].center,
      drill.spots[j].center,
      drill.access,
      position,
      search,
    )
  }

  prove every j in 0..listed.size {
    every i in 0..j { listed[i].center != listed[j].center }
  } by {
    grid_points_are_apart(
      drill.spots[i].center,
      drill.spots[j].center,
      drill.access,
      position,
      search,
    )
  }
}

proof fn sorted_spots_are_ranked(unsorted: [Spot], sorted: Drill, origin: Point, count: Int) {
  require is_permutation(sorted.spots, unsorted), unsorted.size <= count
  require every j in 0..unsorted.size {
    every i in 0..j { unsorted[i].center != unsorted[j].center }
  }

  require every j in 0..sorted.spots.size {
    every i in 0..j {
      not practice.comes_before(sorted.spots[j].center, sorted.spots[i].center, origin)
    }
  }

  claim sorted.is_ranked(origin, count)
}
