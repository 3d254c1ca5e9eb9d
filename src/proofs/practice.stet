part of practice

import ../exact

// How many steps of the grid the place is from the cue ball, each way.
spec fn cell_of(center: Point, position: Position, search: Search) -> (Int, Int) {
  opaque
  ((center.x - position.cue.x) / search.step, (center.y - position.cue.y) / search.step)
}

spec fn ring_of(cell: (Int, Int)) -> Int { max(cell.0.abs(), cell.1.abs()) }

spec fn is_tried(cell: (Int, Int), ring: Int, cells: [(Int, Int)]) -> Bool {
  ring_of(cell) < ring or cells.has(cell)
}

// Like `is_nearest`, but only among the places inside this ring, and these cells of it.
spec fn Drill.is_nearest_tried(
  self,
  ring: Int,
  cells: [(Int, Int)],
  position: Position,
  search: Search,
) -> Bool {
  opaque
  @is_ranked(position.cue, search.count)
    and (every spot in @spots {
      suits(spot.center, @access, position, search)
        and is_tried(cell_of(spot.center, position, search), ring, cells)
    })
    and every center: Point {
      if suits(center, @access, position, search)
          and is_tried(cell_of(center, position, search), ring, cells) {
        @accounts_for(center, position.cue, search.count)
      }
    }
}

// Each cell of the ring is there once.
spec fn is_ring(cells: [(Int, Int)], ring: Int) -> Bool {
  opaque
  (every j in 0..cells.size {
    ring_of(cells[j]) == ring and every i in 0..j { cells[i] != cells[j] }
  })
    and every across in -ring..=ring {
      every up in -ring..=ring {
        if ring_of((across, up)) == ring { cells.has((across, up)) }
      }
    }
}

spec fn ring_cell(ring: Int, at: Int) -> (Int, Int) {
  i = at / 4 - ring
  if at % 4 == 0 {
    (i, -ring)
  } else if at % 4 == 1 {
    (ring, i)
  } else if at % 4 == 2 {
    (-i, ring)
  } else {
    (-ring, -i)
  }
}

spec fn ring_index(ring: Int, across: Int, up: Int) -> Int {
  if up == -ring and across < ring { return 4 * (across + ring) }
  if across == ring and up < ring { return 4 * (up + ring) + 1 }
  if up == ring and across > -ring { 4 * (ring - across) + 2 } else { 4 * (ring - up) + 3 }
}

proof fn cells_make_ring(cells: [(Int, Int)], ring: Int) {
  require ring > 0, cells.size == 8 * ring, every at, cell in cells { cell == ring_cell(ring, at) }
  claim is_ring(cells, ring)

  prove every across in -ring..=ring {
    every up in -ring..=ring {
      if ring_of((across, up)) == ring { cells[ring_index(ring, across, up)] == (across, up) }
    }
  }
}

// There's a spot just if the place is in range, is nearby and has room.
spec fn is_spot_at(tried: Spot?, across: Int, up: Int, position: Position, within: Int) -> Bool {
  (x, y) = (position.cue.x + across, position.cue.y + up)
  if max(x.abs(), y.abs()) > 1_000_000 or across * across + up * up > within * within {
    return tried is none
  }

  some(moved) = position.with_cue_at(Point { x, y }) else return tried is none
  tried is some(spot)
    and spot.center == Point { x, y }
    and spot.seen.access() == ruling.true_access(moved)
}

// The spot is the one place in the cell that suits a drill, if there is one.
spec fn is_outcome(tried: Spot?, cell: (Int, Int), position: Position, search: Search) -> Bool {
  opaque
  (if tried is some(spot) {
    suits(spot.center, spot.seen.access(), position, search)
      and cell_of(spot.center, position, search) == cell
  })
    and every center: Point, access: Access {
      if suits(center, access, position, search) and cell_of(center, position, search) == cell {
        tried is some(spot) and spot.center == center and spot.seen.access() == access
      }
    }
}

proof fn outcome_of_trying(tried: Spot?, across: Int, up: Int, position: Position, search: Search) {
  require ring_of((across, up)) > 0
  require is_spot_at(tried, across * search.step, up * search.step, position, search.within)
  claim is_outcome(tried, (across, up), position, search)

  whole_steps(across, search.step)
  whole_steps(up, search.step)
  if tried is some(spot) {
    prove suits(spot.center, spot.seen.access(), position, search)
  }
}

proof fn whole_steps(count: Int, step: Int) {
  require step > 0
  claim count * step % step == 0 and count * step / step == count
  claim if count != 0 { (count * step) * (count * step) > 0 }
}

proof fn suitable_place_is_on_a_ring(
  center: Point,
  access: Access,
  position: Position,
  search: Search,
) {
  require suits(center, access, position, search)

  spec cell = cell_of(center, position, search)
  spec least = ring_of(cell) * search.step
  claim center.x == position.cue.x + cell.0 * search.step
    and center.y == position.cue.y + cell.1 * search.step
  claim 1 <= ring_of(cell) <= search.within / search.step
  claim least * least <= center.distance_squared(position.cue)

  unfold suits(center, access, position, search)
  prove least * least <= center.distance_squared(position.cue)
  exact.signed_squares(least, -search.within)
}

spec fn are_nearest_tried(
  found: [Drill],
  ring: Int,
  cells: [(Int, Int)],
  position: Position,
  search: Search,
) -> Bool {
  has_each_access(found)
    and every drill in found { drill.is_nearest_tried(ring, cells, position, search) }
}

// Trying a cell settles it for every drill but the one that its spot belongs in.
proof fn cell_is_tried(
  found: [Drill],
  tried: Spot?,
  ring: Int,
  cells: [(Int, Int)],
  index: Int,
  position: Position,
  search: Search,
) {
  require ring > 0, is_ring(cells, ring), 0 <= index < cells.size
  require are_nearest_tried(found, ring, cells[..index], position, search)
  require is_spot_at(
    tried,
    cells[index].0 * search.step,
    cells[index].1 * search.step,
    position,
    search.within,
  )
  claim is_outcome(tried, cells[index], position, search)
  claim every drill in found {
    if tried is some(spot) and spot.seen.access() == drill.access {
      drill.is_ranked(position.cue, search.count)
        and not drill.spots.any(kept => kept.center == spot.center)
    } else {
      drill.is_nearest_tried(ring, cells[..index + 1], position, search)
    }
  } by {
    if tried is some(spot) and spot.seen.access() == drill.access {
      spot_is_new(drill, spot, ring, cells, index, position, search)
    } else {
      other_drill_is_unchanged(drill, tried, ring, cells, index, position, search)
    }
  }

  outcome_of_trying(tried, cells[index].0, cells[index].1, position, search)
}

proof fn other_drill_is_unchanged(
  drill: Drill,
  tried: Spot?,
  ring: Int,
  cells: [(Int, Int)],
  index: Int,
  position: Position,
  search: Search,
) {
  require 0 <= index < cells.size, drill.is_nearest_tried(ring, cells[..index], position, search)
  require is_outcome(tried, cells[index], position, search)
  require if tried is some(spot) { spot.seen.access() != drill.access }
  claim drill.is_nearest_tried(ring, cells[..index + 1], position, search)
}

proof fn spot_is_new(
  drill: Drill,
  spot: Spot,
  ring: Int,
  cells: [(Int, Int)],
  index: Int,
  position: Position,
  search: Search,
) {
  require 0 <= index < cells.size, drill.is_nearest_tried(ring, cells[..index], position, search)
  require is_ring(cells, ring), is_outcome(spot, cells[index], position, search)
  claim drill.is_ranked(position.cue, search.count)
    and not drill.spots.any(kept => kept.center == spot.center)
}

proof fn offered_drill_is_nearest(
  before: Drill,
  after: Drill,
  spot: Spot,
  ring: Int,
  cells: [(Int, Int)],
  index: Int,
  position: Position,
  search: Search,
) {
  spec (cue, count) = (position.cue, search.count)

  require 0 <= index < cells.size, before.is_nearest_tried(ring, cells[..index], position, search)
  require is_outcome(spot, cells[index], position, search)
  require after.access == before.access, after.access == spot.seen.access()
  require every kept in after.spots { kept == spot or before.spots.has(kept) }
  require after.is_ranked(cue, count), after.accounts_for(spot.center, cue, count)
  require every center: Point {
    if before.accounts_for(center, cue, count) { after.accounts_for(center, cue, count) }
  }

  claim after.is_nearest_tried(ring, cells[..index + 1], position, search)

  unfold before.is_nearest_tried(ring, cells[..index], position, search)
}

proof fn ring_is_tried(
  drill: Drill,
  ring: Int,
  cells: [(Int, Int)],
  position: Position,
  search: Search,
) {
  require is_ring(cells, ring), drill.is_nearest_tried(ring, cells, position, search)
  claim drill.is_nearest_tried(ring + 1, [], position, search)
}

proof fn settled_drill_is_nearest(drill: Drill, ring: Int, position: Position, search: Search) {
  spec least = ring * search.step

  require ring > 0,
    drill.is_nearest_tried(ring, [], position, search),
    drill.spots.size == search.count
  require every spot in drill.spots { spot.center.distance_squared(position.cue) < least * least }

  claim drill.is_nearest(position, search)

  prove every center: Point {
    if suits(center, drill.access, position, search)
        and ring_of(cell_of(center, position, search)) >= ring {
      least * least <= center.distance_squared(position.cue)
    }
  } by {
    suitable_place_is_on_a_ring(center, drill.access, position, search)
  }
}

proof fn last_ring_is_far_enough(drill: Drill, position: Position, search: Search) {
  spec ring = search.within / search.step + 1

  require drill.is_nearest_tried(ring, [], position, search)

  claim drill.is_nearest(position, search)

  prove every center: Point {
    if suits(center, drill.access, position, search) {
      ring_of(cell_of(center, position, search)) < ring
    }
  } by {
    suitable_place_is_on_a_ring(center, drill.access, position, search)
  }
}

proof fn ring_is_tried_for_all(
  found: [Drill],
  ring: Int,
  cells: [(Int, Int)],
  position: Position,
  search: Search,
) {
  require is_ring(cells, ring), are_nearest_tried(found, ring, cells, position, search)
  claim are_nearest_tried(found, ring + 1, [], position, search)

  prove every drill in found { drill.is_nearest_tried(ring + 1, [], position, search) } by {
    ring_is_tried(drill, ring, cells, position, search)
  }
}
