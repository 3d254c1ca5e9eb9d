part of practice

// How many steps of the grid the place is from the cue ball, each way.
spec fn cell_of(center: Point, position: Position, search: Search) -> (Int, Int) {
  opaque
  ((center.x - position.cue.x) / search.step, (center.y - position.cue.y) / search.step)
}

spec fn is_on_ring(cell: (Int, Int), ring: Int) -> Bool {
  opaque
  ring * ring <= cell.0 * cell.0 + cell.1 * cell.1 < (ring + 1) * (ring + 1)
}

// The square of the distance at which a ring begins.
spec fn start_of(ring: Int, search: Search) -> Int {
  opaque
  (ring * search.step) * (ring * search.step)
}

spec fn are_distinct(cells: [(Int, Int)]) -> Bool {
  opaque
  every j in 0..cells.size {
    every i in 0..j { cells[i] != cells[j] }
  }
}

// Each cell of the ring is there once.
spec fn is_ring(cells: [(Int, Int)], ring: Int) -> Bool {
  opaque
  are_distinct(cells) and every cell: (Int, Int) { cells.has(cell) == is_on_ring(cell, ring) }
}

// Where quarter turns take the cell, so that it's right of the middle and not below it.
spec fn turned(cell: (Int, Int)) -> (Int, Int) {
  (x, y) = cell
  if x > 0 and y >= 0 { return (x, y) }
  if y > 0 { return (y, -x) }
  if x < 0 { (-x, -y) } else { (-y, x) }
}

// Like `is_ring`, but only for the cells that turn to an earlier column, or to lower in this one.
spec fn is_ring_before(cells: [(Int, Int)], ring: Int, across: Int, up: Int) -> Bool {
  opaque
  are_distinct(cells) and every cell: (Int, Int) {
    cells.has(cell)
      == (is_on_ring(turned(cell), ring) and 0 < turned(cell).0 and turned(cell) < (across, up))
  }
}

// None of the column is on the ring below `inner`, or from `outer` on.
proof fn gap_is_skipped(cells: [(Int, Int)], ring: Int, across: Int, inner: Int, outer: Int) {
  require inner >= 0,
    every up: Int {
      is_on_ring((across, up), ring) == (inner <= up.abs() < outer)
    }

  claim if is_ring_before(cells, ring, across, 0) { is_ring_before(cells, ring, across, inner) }
  claim if is_ring_before(cells, ring, across, outer) { is_ring_before(cells, ring, across + 1, 0) }
}

spec fn is_least_root(root: Int, square: Int) -> Bool {
  root >= 0 and square <= root * root and (root == 0 or (root - 1) * (root - 1) < square)
}

proof fn column_of_ring(ring: Int, across: Int, inner: Int, outer: Int) {
  require ring > 0, is_least_root(inner, ring * ring - across * across)
  require is_least_root(outer, (ring + 1) * (ring + 1) - across * across)
  claim inner <= outer
  claim every up: Int {
    is_on_ring((across, up), ring) == (inner <= up.abs() < outer)
  }
}

proof fn ring_is_bounded(ring: Int) {
  require ring > 0
  claim every cell: (Int, Int) {
    if is_on_ring(cell, ring) { cell.0 <= ring and cell != (0, 0) }
  }
}

// There's a spot just if the place is in range, is nearby and has room.
spec fn is_spot_at(tried: Spot?, across: Int, up: Int, position: Position, within: Int) -> Bool {
  (x, y) = (position.cue.x + across, position.cue.y + up)
  if max(x.abs(), y.abs()) > 1_000_000 or across * across + up * up > within * within {
    return tried is none
  }

  some(moved) = position.with_cue_at(Point { x, y }) else return tried is none
  tried is some(spot)
    and spot.center == Point { x, y }
    and spot.seen.access() == ruling.true_access(moved)
}

// The spot is the one place in the cell that suits a drill, if there is one.
spec fn is_outcome(tried: Spot?, cell: (Int, Int), position: Position, search: Search) -> Bool {
  opaque
  (if tried is some(spot) {
    suits(spot.center, spot.seen.access(), position, search)
      and cell_of(spot.center, position, search) == cell
  })
    and every center: Point, access: Access {
      if suits(center, access, position, search) and cell_of(center, position, search) == cell {
        tried is some(spot) and spot.center == center and spot.seen.access() == access
      }
    }
}

proof fn outcome_of_trying(tried: Spot?, across: Int, up: Int, position: Position, search: Search) {
  require across != 0 or up != 0
  require is_spot_at(tried, across * search.step, up * search.step, position, search.within)
  claim is_outcome(tried, (across, up), position, search)

  whole_steps(across, search.step)
  whole_steps(up, search.step)
}

proof fn whole_steps(count: Int, step: Int) {
  require step > 0
  claim count * step % step == 0 and count * step / step == count
  claim if count != 0 { (count * step) * (count * step) > 0 }
}

proof fn ring_goes_by_distance(
  center: Point,
  access: Access,
  ring: Int,
  position: Position,
  search: Search,
) {
  require suits(center, access, position, search)

  spec cell = cell_of(center, position, search)
  claim is_on_ring(cell, ring)
    == (start_of(ring, search)
      <= center.distance_squared(position.cue)
      < start_of(ring + 1, search))

  unfold suits(center, access, position, search)
  spec (size, area) = (cell.0 * cell.0 + cell.1 * cell.1, search.step * search.step)
  prove center.distance_squared(position.cue) == size * area
}

spec fn have_own_places(spots: [Spot]) -> Bool {
  every j in 0..spots.size {
    every i in 0..j { spots[i].center != spots[j].center }
  }
}

// The spots are the places in these cells that give a wanted access, once each.
spec fn are_spots_in(
  spots: [Spot],
  cells: [(Int, Int)],
  wanted: [Access],
  position: Position,
  search: Search,
) -> Bool {
  opaque
  have_own_places(spots)
    and (every spot in spots {
      suits(spot.center, spot.seen.access(), position, search)
        and cells.has(cell_of(spot.center, position, search))
    })
    and every center: Point, access: Access {
      if suits(center, access, position, search)
          and wanted.has(access)
          and cells.has(cell_of(center, position, search)) {
        spots.any(spot => spot.center == center and spot.seen.access() == access)
      }
    }
}

// The same for a whole ring, which is known by its distances.
spec fn are_spots_on_ring(
  spots: [Spot],
  ring: Int,
  wanted: [Access],
  position: Position,
  search: Search,
) -> Bool {
  opaque
  (low, high) = (start_of(ring, search), start_of(ring + 1, search))
  have_own_places(spots)
    and (every spot in spots {
      suits(spot.center, spot.seen.access(), position, search)
        and low <= spot.center.distance_squared(position.cue) < high
    })
    and every center: Point, access: Access {
      if suits(center, access, position, search)
          and wanted.has(access)
          and low <= center.distance_squared(position.cue) < high {
        spots.any(spot => spot.center == center and spot.seen.access() == access)
      }
    }
}

proof fn cell_is_new(cells: [(Int, Int)], ring: Int, index: Int) {
  require is_ring(cells, ring), 0 <= index < cells.size
  claim is_on_ring(cells[index], ring) and not cells[..index].has(cells[index])
}

proof fn cell_is_tried(
  spots: [Spot],
  tried: Spot?,
  ring: Int,
  cells: [(Int, Int)],
  index: Int,
  wanted: [Access],
  position: Position,
  search: Search,
) {
  require ring > 0, is_ring(cells, ring), 0 <= index < cells.size
  require are_spots_in(spots, cells[..index], wanted, position, search)
  require is_spot_at(
    tried,
    cells[index].0 * search.step,
    cells[index].1 * search.step,
    position,
    search.within,
  )
  claim if tried is some(spot) and wanted.has(spot.seen.access()) {
    are_spots_in(spots + [spot], cells[..index + 1], wanted, position, search)
  } else {
    are_spots_in(spots, cells[..index + 1], wanted, position, search)
  }

  ring_is_bounded(ring)
  cell_is_new(cells, ring, index)
  outcome_of_trying(tried, cells[index].0, cells[index].1, position, search)
}

proof fn ring_is_tried(
  spots: [Spot],
  ring: Int,
  cells: [(Int, Int)],
  wanted: [Access],
  position: Position,
  search: Search,
) {
  require is_ring(cells, ring), are_spots_in(spots, cells, wanted, position, search)
  claim are_spots_on_ring(spots, ring, wanted, position, search)

  prove every center: Point, access: Access {
    if suits(center, access, position, search) {
      cells.has(cell_of(center, position, search))
        == (start_of(ring, search)
          <= center.distance_squared(position.cue)
          < start_of(ring + 1, search))
    }
  } by {
    ring_goes_by_distance(center, access, ring, position, search)
  }
}

// Like `is_nearest`, but only among the places inside this ring.
spec fn Drill.is_nearest_inside(self, ring: Int, position: Position, search: Search) -> Bool {
  opaque
  @is_ranked(position.cue, search.count)
    and (every spot in @spots {
      suits(spot.center, @access, position, search)
        and spot.center.distance_squared(position.cue) < start_of(ring, search)
    })
    and every center: Point {
      if suits(center, @access, position, search)
          and center.distance_squared(position.cue) < start_of(ring, search) {
        @accounts_for(center, position.cue, search.count)
      }
    }
}

// No two are in one place, and each is farther away than all of those that are kept.
spec fn are_beyond(farther: [Spot], kept: [Spot], origin: Point) -> Bool {
  have_own_places(farther) and every far in farther {
    every near in kept {
      near.center.distance_squared(origin) < far.center.distance_squared(origin)
    }
  }
}

proof fn search_starts_empty(found: [Drill], position: Position, search: Search) {
  require every drill in found { drill.spots.is_empty() }
  claim every drill in found { drill.is_nearest_inside(1, position, search) }
}

proof fn filled_drill_is_nearest(
  before: Drill,
  after: Drill,
  spots: [Spot],
  ring: Int,
  wanted: [Access],
  position: Position,
  search: Search,
) {
  spec (cue, count) = (position.cue, search.count)

  require ring > 0, before.is_nearest_inside(ring, position, search)
  require are_spots_on_ring(spots, ring, wanted, position, search)
  require wanted.has(before.access) or before.spots.size >= count
  require after.access == before.access
  require every kept in after.spots {
    before.spots.has(kept) or (spots.has(kept) and kept.seen.access() == after.access)
  }

  require if before.is_ranked(cue, count) and are_beyond(spots, before.spots, cue) {
    after.is_ranked(cue, count)
      and (every spot in spots {
        if spot.seen.access() == after.access { after.accounts_for(spot.center, cue, count) }
      })
      and every center: Point {
        if before.accounts_for(center, cue, count) { after.accounts_for(center, cue, count) }
      }
  }

  claim after.is_nearest_inside(ring + 1, position, search)
}

proof fn full_drill_is_nearest(drill: Drill, ring: Int, position: Position, search: Search) {
  require drill.is_nearest_inside(ring, position, search), drill.spots.size >= search.count
  claim drill.is_nearest(position, search)
}

proof fn last_ring_is_far_enough(drill: Drill, position: Position, search: Search) {
  spec ring = search.within / search.step + 1

  require drill.is_nearest_inside(ring, position, search)

  claim drill.is_nearest(position, search)
}
