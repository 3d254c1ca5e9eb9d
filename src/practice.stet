// Finds other places for the cue ball, near its own, that give each kind of access.
part proofs/practice

import ./layout { Coordinate, Point, Position }
import ./ruling
import ./view { Access, View }

// In millimeters. Five meters spans any table.
pub type Distance = Int where 1 <= it <= 5000
pub type Count = Int where 0 <= it

// Tries a square grid around the cue ball, with lines `step` apart.
pub data Search { within: Distance, step: Distance, count: Count }

// The view is of the most open ball from there. Only `spot_at` makes one.
pub type Spot { pub readonly center: Point, pub readonly seen: View }

// The nearest spots with one kind of access, nearest first.
pub data Drill { access: Access, spots: List<Spot> }

// Returns a drill for each kind of access, from the easiest to the hardest.
pub fn drills(position: Position, search: Search) -> List<Drill> {
  claim every drill in result { is_sound(drill, position) }
  claim has_each_access(result)
  claim every drill in result { drill.is_nearest(position, search) }

  // Each ring is farther out than all the ones before it, so its spots go at the ends of the lists.
  var found = Access.all.map(access => Drill { access, spots: [] })
  proof search_starts_empty(found, position, search)
  for ring in 1..search.within / search.step + 1 {
    invariant every drill in found { is_sound(drill, position) }

    // Each drill is right for all the places inside this ring.
    invariant every drill in found { drill.is_nearest_inside(ring, position, search) }

    wanted =
      found.filter_map(drill => if drill.spots.size < search.count { drill.access } else { none })
    if wanted.is_empty() {
      prove every drill in found { drill.is_nearest(position, search) } by {
        full_drill_is_nearest(drill, ring, position, search)
      }

      return found
    }

    spots = spots_on_ring(ring, wanted, position, search)
    spec before = found
    for at in 0..found.size {
      invariant found.size == before.size and found[at..] == before[at..]
      invariant every i in 0..at {
        found[i].access == before[i].access
          and is_sound(found[i], position)
          and found[i].is_nearest_inside(ring + 1, position, search)
      }

      found[at].fill(spots, position.cue, search.count)
      proof filled_drill_is_nearest(before[at], found[at], spots, ring, wanted, position, search)
    }
  }

  prove every drill in found { drill.is_nearest(position, search) } by {
    last_ring_is_far_enough(drill, position, search)
  }

  found
}

pub spec fn has_each_access(found: [Drill]) -> Bool {
  found.size == 3
    and found[0].access == :full
    and found[1].access == :partial
    and found[2].access == :hidden
}

// The drill has the nearest places that suit it, in order, and as many as were asked for if there
// are that many.
pub spec fn Drill.is_nearest(self, position: Position, search: Search) -> Bool {
  opaque
  @is_ranked(position.cue, search.count)
    and (every spot in @spots { suits(spot.center, @access, position, search) })
    and every center: Point {
      if suits(center, @access, position, search) {
        @accounts_for(center, position.cue, search.count)
      }
    }
}

// The place is on the grid and nearby, but isn't where the cue ball is. The cue ball can be put
// there, and then the shots give this access.
pub spec fn suits(center: Point, access: Access, position: Position, search: Search) -> Bool {
  opaque
  (across, up) = (center.x - position.cue.x, center.y - position.cue.y)
  across % search.step == 0
    and up % search.step == 0
    and 0 < across * across + up * up <= search.within * search.within
    and position.with_cue_at(center) is some(moved)
    and ruling.true_access(moved) == access
}

// Each spot comes strictly before the next, so none is there twice.
pub spec fn Drill.is_ranked(self, origin: Point, count: Int) -> Bool {
  @spots.size <= count and every j in 0..@spots.size {
    every i in 0..j { comes_before(@spots[i].center, @spots[j].center, origin) }
  }
}

// The place is listed, or else the list is full of better ones.
pub spec fn Drill.accounts_for(self, center: Point, origin: Point, count: Int) -> Bool {
  @spots.any(spot => spot.center == center)
    or (@spots.size == count and every spot in @spots { comes_before(spot.center, center, origin) })
}

// Nearest first, then by x, and then by y.
pub spec fn comes_before(a: Point, b: Point, origin: Point) -> Bool {
  (to_a, to_b) = (a.distance_squared(origin), b.distance_squared(origin))
  to_a < to_b or (to_a == to_b and (a.x < b.x or (a.x == b.x and a.y < b.y)))
}

// Each spot is listed under the access that it gives.
pub spec fn is_sound(drill: Drill, position: Position) -> Bool {
  every spot in drill.spots {
    is_fit(spot, position) and spot.seen.access() == drill.access
  }
}

// The spot has room for the cue ball, and its view is the best one from there.
pub spec fn is_fit(spot: Spot, position: Position) -> Bool {
  position.layout.has_room(spot.center)
    and position.with_cue_at(spot.center) is some(moved)
    and spot.seen == ruling.most_open(moved)
    and spot.seen.is_true_of(moved)
    and spot.seen.access() == ruling.true_access(moved)
}

// Returns none if a file couldn't hold the place, or there's no room for the cue ball there.
pub fn spot_at(position: Position, x: Int, y: Int) -> Spot? {
  claim (result is not none)
    == (max(x.abs(), y.abs()) <= 1_000_000 and position.layout.has_room(Point { x, y }))
  claim if result is some(spot) {
    spot.center.x == x and spot.center.y == y and is_fit(spot, position)
  }

  center = Point { x: try Coordinate.of(x), y: try Coordinate.of(y) }
  Spot { center, seen: ruling.most_open(try position.with_cue_at(center)) }
}

// The spots on one ring of the grid that give a wanted access, in no order.
fn spots_on_ring(
  ring: Distance,
  wanted: [Access],
  position: Position,
  search: Search,
) -> List<Spot> {
  claim every spot in result { is_fit(spot, position) }
  claim are_spots_on_ring(result, ring, wanted, position, search)

  var spots = List<Spot>()
  cells = ring_cells(ring)
  for index, (across, up) in cells {
    // The spots are right for the cells that were tried.
    invariant are_spots_in(spots, cells[..index], wanted, position, search)

    tried = try_spot(position, across * search.step, up * search.step, search.within)
    proof cell_is_tried(spots, tried, ring, cells, index, wanted, position, search)
    if take tried is some(spot) and wanted.has(spot.seen.access()) { spots.push(spot) }
  }

  proof ring_is_tried(spots, ring, cells, wanted, position, search)
  spots
}

fn try_spot(position: Position, across: Int, up: Int, within: Distance) -> Spot? {
  claim if result is some(spot) { is_fit(spot, position) }
  claim is_spot_at(result, across, up, position, within)

  if across * across + up * up > within * within { return none }
  spot_at(position, position.cue.x + across, position.cue.y + up)
}

// The grid points that are at least `ring` steps from the middle, and less than one step more.
fn ring_cells(ring: Distance) -> List<(Int, Int)> {
  claim is_ring(result, ring)

  // These loops go over one quarter of the ring, and turn each cell to the other three.
  var cells = List<(Int, Int)>()
  cells.reserve(8 * ring)
  for across in 1..ring + 1 {
    invariant is_ring_before(cells, ring, across, 0)

    inner = least_root(ring * ring - across * across)
    outer = least_root((ring + 1) * (ring + 1) - across * across)
    proof column_of_ring(ring, across, inner, outer)
    for up in inner..outer {
      invariant is_ring_before(cells, ring, across, up)

      cells.extend([(across, up), (-up, across), (-across, -up), (up, -across)])
    }

    proof gap_is_skipped(cells, ring, across, inner, outer)
  }

  cells
}

// The least size that a whole number can have, if its square is at least `square`.
fn least_root(square: Int) -> Int {
  claim is_least_root(result, square)

  if square <= 0 { 0 } else { (square - 1).isqrt() + 1 }
}

// Adds the nearest of these spots that have the drill's access, until it has `count`.
fn Drill.fill(edit self, farther: [Spot], origin: Point, count: Count) {
  claim @access == old @access
  claim every kept in @spots {
    (old @spots).has(kept) or (farther.has(kept) and kept.seen.access() == @access)
  }

  claim if (old self).is_ranked(origin, count) and are_beyond(farther, old @spots, origin) {
    @is_ranked(origin, count)
      and (every spot in farther {
        if spot.seen.access() == @access { @accounts_for(spot.center, origin, count) }
      })
      and every center: Point {
        if (old self).accounts_for(center, origin, count) { @accounts_for(center, origin, count) }
      }
  }

  var added = farther.filter(spot => spot.seen.access() == @access)
  added.sort_by(spot => spot.rank(origin))
  @spots.append(added)
  @spots.truncate(count)
}

pub fn Spot.rank(self, origin: Point) -> (Int, Int, Int) {
  (@center.distance_squared(origin), @center.x, @center.y)
}
