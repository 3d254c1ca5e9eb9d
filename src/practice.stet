// Finds other places for the cue ball, near its own, that give each kind of access.
part proofs/practice

import ./layout { Coordinate, Point, Position }
import ./ruling
import ./view { Access, View }

// In millimeters. Five meters spans any table.
pub type Distance = Int where 1 <= it <= 5000
pub type Count = Int where 0 <= it

// Tries a square grid around the cue ball, with lines `step` apart.
pub data Search { within: Distance, step: Distance, count: Count }

// The view is of the most open ball from there.
pub data Spot { center: Point, seen: View }

// The nearest spots with one kind of access, nearest first.
pub data Drill { access: Access, spots: List<Spot> }

// Returns a drill for each kind of access, from the easiest to the hardest.
pub fn drills(position: Position, search: Search) -> List<Drill> {
  claim every drill in result { is_sound(drill, position) }
  claim has_each_access(result)
  claim every drill in result { drill.is_nearest(position, search) }

  var found = Access.all.map(access => Drill { access, spots: [] })
  for ring in 1..search.within / search.step + 1 {
    invariant every drill in found { is_sound(drill, position) }
    invariant are_nearest_tried(found, ring, [], position, search)

    // No spot on this ring or a later one is nearer than this.
    least = ring * search.step
    if found.all(drill => drill.is_settled(position.cue, least, search.count)) {
      prove every drill in found { drill.is_nearest(position, search) } by {
        settled_drill_is_nearest(drill, ring, position, search)
      }

      return found
    }

    cells = square_ring(ring)
    for index, (across, up) in cells {
      invariant every drill in found { is_sound(drill, position) }

      // Each drill is right for the inner rings, and for the cells of this one that were tried.
      invariant are_nearest_tried(found, ring, cells[..index], position, search)

      tried = try_spot(position, across * search.step, up * search.step, search.within)
      proof cell_is_tried(found, tried, ring, cells, index, position, search)
      spot = tried else continue
      at = found.find_where(drill => drill.access == spot.seen.access())
        else panic("there's a drill for each kind of access")
      spec before = found[at]
      found[at].offer(spot, position.cue, search.count)
      proof offered_drill_is_nearest(before, found[at], spot, ring, cells, index, position, search)
    }

    proof ring_is_tried_for_all(found, ring, cells, position, search)
  }

  prove every drill in found { drill.is_nearest(position, search) } by {
    last_ring_is_far_enough(drill, position, search)
  }

  found
}

pub spec fn has_each_access(found: [Drill]) -> Bool {
  found.size == 3
    and found[0].access == :full
    and found[1].access == :partial
    and found[2].access == :hidden
}

// The drill has the nearest places that suit it, in order, and as many as were asked for if there
// are that many.
pub spec fn Drill.is_nearest(self, position: Position, search: Search) -> Bool {
  opaque
  @is_ranked(position.cue, search.count)
    and (every spot in @spots { suits(spot.center, @access, position, search) })
    and every center: Point {
      if suits(center, @access, position, search) {
        @accounts_for(center, position.cue, search.count)
      }
    }
}

// The place is on the grid and nearby, but isn't where the cue ball is. The cue ball can be put
// there, and then the shots give this access.
pub spec fn suits(center: Point, access: Access, position: Position, search: Search) -> Bool {
  opaque
  (across, up) = (center.x - position.cue.x, center.y - position.cue.y)
  across % search.step == 0
    and up % search.step == 0
    and 0 < across * across + up * up <= search.within * search.within
    and position.with_cue_at(center) is some(moved)
    and ruling.true_access(moved) == access
}

// Each spot comes strictly before the next, so none is there twice.
pub spec fn Drill.is_ranked(self, origin: Point, count: Int) -> Bool {
  @spots.size <= count and every j in 0..@spots.size {
    every i in 0..j { comes_before(@spots[i].center, @spots[j].center, origin) }
  }
}

// The place is listed, or else the list is full of better ones.
pub spec fn Drill.accounts_for(self, center: Point, origin: Point, count: Int) -> Bool {
  @spots.any(spot => spot.center == center)
    or (@spots.size == count and every spot in @spots { comes_before(spot.center, center, origin) })
}

// Nearest first, then by x, and then by y.
pub spec fn comes_before(a: Point, b: Point, origin: Point) -> Bool {
  (to_a, to_b) = (a.distance_squared(origin), b.distance_squared(origin))
  to_a < to_b or (to_a == to_b and (a.x < b.x or (a.x == b.x and a.y < b.y)))
}

// Each spot is listed under the access that it gives.
pub spec fn is_sound(drill: Drill, position: Position) -> Bool {
  every spot in drill.spots {
    is_fit(spot, position) and spot.seen.access() == drill.access
  }
}

// The spot has room for the cue ball, and its view is the best one from there.
pub spec fn is_fit(spot: Spot, position: Position) -> Bool {
  position.layout.has_room(spot.center)
    and position.with_cue_at(spot.center) is some(moved)
    and spot.seen == ruling.most_open(moved)
    and spot.seen.is_true_of(moved)
    and spot.seen.access() == ruling.true_access(moved)
}

fn try_spot(position: Position, across: Int, up: Int, within: Distance) -> Spot? {
  claim if result is some(spot) { is_fit(spot, position) }
  claim is_spot_at(result, across, up, position, within)

  center = Point {
    x: try Coordinate.of(position.cue.x + across),
    y: try Coordinate.of(position.cue.y + up),
  }

  if center.distance_squared(position.cue) > within * within { return none }
  Spot { center, seen: ruling.most_open(try position.with_cue_at(center)) }
}

// The grid points on the border of the square that's `ring` steps out from the middle.
fn square_ring(ring: Int) -> List<(Int, Int)> {
  claim if ring > 0 { is_ring(result, ring) }

  var points = List<(Int, Int)>()
  for i in -ring..ring {
    // The four sides take turns, so a point's index says where it is.
    invariant points.size == 4 * (i + ring)
      and every at, point in points { point == ring_cell(ring, at) }

    points.extend([(i, -ring), (ring, i), (-i, ring), (-ring, -i)])
  }

  proof if ring > 0 { cells_make_ring(points, ring) }
  points
}

fn Drill.offer(edit self, spot: Spot, origin: Point, count: Count) {
  claim @access == old @access
  claim every kept in @spots { kept == spot or (old @spots).has(kept) }
  claim if (old self).is_ranked(origin, count)
      and not (old @spots).any(kept => kept.center == spot.center) {
    @is_ranked(origin, count)
      and @accounts_for(spot.center, origin, count)
      and every center: Point {
        if (old self).accounts_for(center, origin, count) { @accounts_for(center, origin, count) }
      }
  }

  at = @spots.partition_point(kept => kept.rank(origin) < spot.rank(origin))
  if at >= count { return }
  @spots.insert(at, spot)
  @spots.truncate(count)
}

fn Drill.is_settled(self, origin: Point, least: Int, count: Count) -> Bool {
  @spots.size == count and @spots.all(spot => spot.center.distance_squared(origin) < least * least)
}

pub fn Spot.rank(self, origin: Point) -> (Int, Int, Int) {
  (@center.distance_squared(origin), @center.x, @center.y)
}
