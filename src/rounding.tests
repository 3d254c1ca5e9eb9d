import random
import ./layout_file { Target }
import ./practice { Search, centers }
import ./view { Access }

expect [24, 25, 26, 30].map(x => nearest_multiple(x, 10)) == [20, 30, 30, 30]
expect [-4, -5, -6, -25, -26].map(x => nearest_multiple(x, 10)) == [0, 0, -10, -20, -30]
expect [-3, -2, 2, 3].map(x => nearest_multiple(x, 5)) == [-5, 0, 0, 5]

// The four places that are a step from the cue ball, rounded, from the easiest drill to the
// hardest. Semicolons separate the lines of the file.
fn neighbors(lines: Str, step: Distance, unit: Distance) -> List<List<(Int, Int)>> {
  position = layout_file.parse(lines.replace(";", "\n"), :ball("red"))
  found = practice.drills(position, Search { within: step, step, count: 4 })
  found.map(drill => centers(of(drill, position, unit)))
}

test "spots are put in order by their rounded places" {
  expect neighbors("cue 0 0; red 1000 0", step: 25, unit: 10)[0]
    == [(-20, 0), (0, -20), (0, 30), (30, 0)]
}

test "a spot isn't rounded into a cushion" {
  expect neighbors("table 3569 1778; cue 503 27; red 1500 400", step: 25, unit: 25)[0]
    == [(500, 50), (478, 27), (528, 27)]
}

test "a spot isn't rounded into a ball, but may come to touch one" {
  expect neighbors("diameter 50; cue 0 0; red 79 0", step: 25, unit: 10)[0]
    == [(-20, 0), (0, -20), (25, 0), (0, 30)]
  expect neighbors("diameter 50; cue 0 0; red 80 0", step: 25, unit: 10)[0]
    == [(-20, 0), (0, -20), (0, 30), (30, 0)]
}

test "a spot isn't rounded out of the range of coordinates" {
  expect neighbors("cue 999994 0; red 0 0", step: 6, unit: 6)[0]
    == [(999_990, 0), (1_000_000, 0), (999_996, -6), (999_996, 6)]
}

test "a spot isn't rounded to a place with another access" {
  // The blue clears an edge at about y = -50, and covers both at about y = 50.
  expect neighbors("diameter 50; cue 3 0; red 1000 0; blue 500 50", step: 55, unit: 40)
    == [[(3, -55)], [(40, 0), (-40, 0)], [(3, 55)]]
}

// Tries each number that's near enough, from the largest down.
fn slow_nearest_multiple(value: Int, unit: Int) -> Int {
  var best = (value / unit + 2) * unit
  for other in reverse value - unit..=value + unit {
    if other % unit == 0 and (other - value).abs() < (best - value).abs() { best = other }
  }

  best
}

// Returns none if a file with the cue ball there is refused.
fn access_from(balls: Str, x: Int, y: Int, target: Target) -> Access? {
  position = layout_file.parse("{balls}\ncue {x} {y}", target) catch _ { return none }
  ruling.ranked(position)[0].access()
}

test "matches trying each rounded place in a file of its own" (seed: u64, is_any: Bool) {
  var rng = random.new(seed)
  balls = """
    {each("", "table 400 250")}
    red1 340 {30 + rng.below(70)}
    red2 {315 + rng.below(50)} {155 + rng.below(60)}
    blue 200 {60 + rng.below(130)}
    pink 260 {60 + rng.below(130)}
    """
  (cue_x, cue_y) = (27 + rng.below(110), 27 + rng.below(196))
  search = Search { within: 100 + rng.below(250), step: 25 + rng.below(40), count: rng.below(30) }
  unit = 1 + rng.below(search.step)

  target: Target = if is_any { :any_of("red") } else { :ball("red1") }
  position = layout_file.parse("{balls}\ncue {cue_x} {cue_y}", target)
  for drill in practice.drills(position, search) {
    var expected = centers(drill).map(((x, y)) => {
      place = (slow_nearest_multiple(x, unit), slow_nearest_multiple(y, unit))
      if access_from(balls, place.0, place.1, target) == drill.access { place } else { (x, y) }
    })

    expected.sort_by(((x, y)) => ((x - cue_x).pow(2) + (y - cue_y).pow(2), x, y))
    expect centers(of(drill, position, unit)) == expected
  }
}
