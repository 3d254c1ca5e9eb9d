import random
import ./layout_file

pub fn centers(drill: Drill) -> List<(Int, Int)> {
  drill.spots.map(spot => (spot.center.x, spot.center.y))
}

test "each drill has its nearest spots, and never the cue ball's own" {
  position = layout_file.parse("diameter 50\ncue 0 0\nred 1000 0\nblue 500 50", :ball("red"))
  found = drills(position, Search { within: 300, step: 30, count: 1 })

  // The blue is halfway, so it clears an edge at about y = -50, and covers both at about y = 50.
  expect found.map(drill => centers(drill)) == [[(0, -60)], [(-30, 0)], [(0, 60)]]
}

test "the search stays inside the range of coordinates" {
  position = layout_file.parse("cue 1000000 1000000\nred 0 0", :ball("red"))
  expect centers(drills(position, Search { within: 1, step: 1, count: 9 })[0])
    == [(999_999, 1_000_000), (1_000_000, 999_999)]
}

// The best of the balls on, each in a file without the others.
fn best_access(reds: [Text], rest: Str) -> Access {
  found = reds.map(red => {
    position = layout_file.parse("{rest}\nred {red}", :ball("red"))
    view.of(position, position.targets[0]).access()
  })

  if found.has(:full) { :full } else if found.has(:partial) { :partial } else { :hidden }
}

// Tries every point of the grid, in a file of its own. `reds` has the x and y of each ball on, and
// `rest` has the other lines of the file, with a blue among them.
fn check_against_grid(reds: [Text], rest: Str, cue: (Int, Int), search: Search) {
  var balls = Text(rest)
  for index, red in reds { balls.add("\nred{index + 1} {red}") }

  var expected = List<(Access, Int, Int, Int)>()
  for across in -10..=10 {
    for up in -10..=10 {
      distance_squared = (across * across + up * up) * search.step * search.step
      if not (0 < distance_squared <= search.within * search.within) { continue }
      (x, y) = (cue.0 + across * search.step, cue.1 + up * search.step)

      // A ball on takes up room, as any other does.
      _ = layout_file.parse("{balls}\ncue {x} {y}", :ball("blue")) catch _ { continue }
      expected.push((best_access(reds, "{rest}\ncue {x} {y}"), distance_squared, x, y))
    }
  }

  expected.sort_by(row => (row.1, row.2, row.3))
  found = drills(layout_file.parse("{balls}\ncue {cue.0} {cue.1}", :any_of("red")), search)
  expect found.map(drill => drill.access) == [Access.full, Access.partial, Access.hidden]
  for drill in found {
    rows = expected.filter(row => row.0 == drill.access)
    expect centers(drill) == rows.first_items(search.count).map(row => (row.2, row.3))
  }
}

test "matches trying every grid point in a file of its own" (seed: u64) {
  var rng = random.new(seed)
  reds: List<Text> = ["340 {30 + rng.below(190)}"]
  rest = "table 400 250\nblue {150 + rng.below(130)} {30 + rng.below(190)}"
  cue = (27 + rng.below(70), 27 + rng.below(196))
  search = Search { within: 1 + rng.below(150), step: 15 + rng.below(30), count: rng.below(12) }
  check_against_grid(reds, rest, cue, search)
}

test "with several balls on, matches trying each one alone from every grid point" (seed: u64) {
  var rng = random.new(seed)
  rest = "table 400 250\nblue 200 {60 + rng.below(130)}\npink 260 {60 + rng.below(130)}"
  reds: List<Text> = ["340 {30 + rng.below(70)}", "{315 + rng.below(50)} {155 + rng.below(60)}"]
  cue = (27 + rng.below(110), 27 + rng.below(196))
  search = Search { within: 100 + rng.below(250), step: 35 + rng.below(30), count: rng.below(40) }
  check_against_grid(reds, rest, cue, search)
}
