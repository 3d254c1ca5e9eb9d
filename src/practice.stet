// Finds other places for the cue ball, near its own, that give each kind of access to the target.
import ./layout { Coordinate, Point, Position }
import ./view { Access, View }

// In millimeters. Five meters spans any table.
pub type Distance = Int where 1 <= it <= 5000
pub type Count = Int where 0 <= it

// Tries a square grid around the cue ball, with lines `step` apart.
pub data Search { within: Distance, step: Distance, count: Count }

pub data Spot { center: Point, seen: View }

// The nearest spots with one kind of access, nearest first.
pub data Drill { access: Access, spots: List<Spot> }

// Returns a drill for each kind of access, from the easiest to the hardest.
pub fn drills(position: Position, search: Search) -> List<Drill> {
  claim every drill in result { is_sound(drill, position, search.within) }

  var found = Access.all.map(access => Drill { access, spots: [] })
  for ring in 1..search.within / search.step + 1 {
    invariant every drill in found { is_sound(drill, position, search.within) }

    // No spot on this ring or a later one is nearer than this.
    least = ring * search.step
    if found.all(drill => drill.is_settled(position.cue, least, search.count)) { break }

    for (across, up) in square_ring(ring) {
      spot = try_spot(position, across * search.step, up * search.step, search.within) else continue
      at = found.find_where(drill => drill.access == spot.seen.access())
        else panic("there's a drill for each kind of access")
      found[at].offer(spot, position.cue, search.count)
    }
  }

  found
}

// Each spot is listed under the access that it gives.
pub spec fn is_sound(drill: Drill, position: Position, within: Int) -> Bool {
  every spot in drill.spots {
    is_fit(spot, position, within) and spot.seen.access() == drill.access
  }
}

// The spot is nearby and has room for the cue ball, and its view is the one from there.
pub spec fn is_fit(spot: Spot, position: Position, within: Int) -> Bool {
  position.layout.has_room(spot.center)
    and position.with_cue_at(spot.center) is some(moved)
    and spot.seen == view.of(moved)
    and spot.center.distance_squared(position.cue) <= within * within
}

fn try_spot(position: Position, across: Int, up: Int, within: Distance) -> Spot? {
  claim if result is some(spot) { is_fit(spot, position, within) }

  center = Point {
    x: try Coordinate.of(position.cue.x + across),
    y: try Coordinate.of(position.cue.y + up),
  }

  if center.distance_squared(position.cue) > within * within { return none }
  Spot { center, seen: view.of(try position.with_cue_at(center)) }
}

// The grid points on the border of the square that's `ring` steps out from the middle.
fn square_ring(ring: Int) -> List<(Int, Int)> {
  var points = List<(Int, Int)>()
  for i in -ring..ring {
    points.extend([(i, -ring), (ring, i), (-i, ring), (-ring, -i)])
  }

  points
}

fn Drill.offer(edit self, spot: Spot, origin: Point, count: Count) {
  claim @access == old @access
  claim every kept in @spots { kept == spot or (old @spots).has(kept) }

  at = @spots.partition_point(kept => kept.rank(origin) < spot.rank(origin))
  if at >= count { return }
  @spots.insert(at, spot)
  @spots.truncate(count)
}

fn Drill.is_settled(self, origin: Point, least: Int, count: Count) -> Bool {
  @spots.size == count and @spots.all(spot => spot.center.distance_squared(origin) < least * least)
}

fn Spot.rank(self, origin: Point) -> (Int, Int, Int) {
  (@center.distance_squared(origin), @center.x, @center.y)
}
