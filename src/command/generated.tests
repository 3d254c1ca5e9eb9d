// Reads back all that the command shows for generated positions, and checks it against the referee.
import server/scenarios { read_file }
import ../read_diagram
import ../read_report
import ../read_sketch
import ../referee { Disk, Scene }
import ./tool { report_on, with_tool }

fn generated_scenes(seed: u64) -> List<Scene> {
  [
    referee.tiny_crowd(seed),
    referee.close_shot(seed),
    referee.short_shot(seed),
    referee.real_shot(seed),
  ]
}

// Everything that a user reads is checked against the referee's shots. Unless `is_any`, the scene
// has just one red.
fn check_output(scene: Scene, is_any: Bool = false, more_options: Str = "") {
  target = if is_any { "red --any" } else { "red" }
  arguments = "{target} --count 2 --step 40 --within 80 --svg shot.svg {more_options}"
  parts = report_on(scene.file(), arguments).split_text("\n\n").map(part => Text(part))
  [headline, .., _key, practice] = parts else panic("there's no report")

  var ranked: List<Disk> = [scene.target]
  if is_any {
    ranked = read_report.check_ruling(scene, headline, list: parts[1], verdict: parts[2])
  } else {
    read_report.check_verdict(scene, headline, verdict: parts[1])
  }

  spots = read_report.check_practice(scene, practice, is_any)
  if is_any { check_named_balls(scene, practice, spots) }

  drawing_start = if is_any { 3 } else { 2 }
  drawing = parts[drawing_start..parts.size - 2].join("\n\n")
  read_sketch.check(scene.alone(ranked[0]), drawing, also_on: ranked[1..])
  picture = read_file("shot.svg") else panic("there's no picture")
  read_diagram.check(ranked.map(red => scene.alone(red)), picture, spots)
  expect picture.contains("Close up") == drawing.contains("Close up")
}

// Running from a practice position puts the same ball first, with the same shares and blockers.
fn check_named_balls(scene: Scene, practice: Str, spots: [(Disk, Text)]) {
  for index, line in practice.lines().filter(line => line.starts_with("    cue ")) {
    there = report_on(Scene { ..scene, cue: spots[index].0 }.file(), "red --any --count 0")
    first = there.lines()[3].cut_text(", screened by ").0
    expect line.ends_with(" mm away, {first.trim().replace(":", "")}")
  }
}

test "what's shown agrees with the shots, on generated positions" (seed: u64) with scenarios {
  with_tool(() => {
    for scene in generated_scenes(seed) { check_output(scene) }
  })
}

test "what's shown agrees with the shots, on generated tables" (seed: u64) with scenarios {
  with_tool(() => {
    for scene in generated_scenes(seed) { check_output(scene.on_tight_table(seed)) }
  })
}

test "with any red on, what's shown agrees with the shots" (seed: u64) with scenarios {
  with_tool(() => {
    for scene in generated_scenes(seed) { check_output(scene.with_more_reds(seed), is_any: true) }
  })
}

test "with any red on, what's shown agrees with the shots, on generated tables" (seed: u64)
    with scenarios {
  with_tool(() => {
    for scene in generated_scenes(seed) {
      check_output(scene.with_more_reds(seed).on_tight_table(seed), is_any: true)
    }
  })
}

// Anything up to the step that `check_output` uses.
fn generated_unit(seed: u64) -> Int { 1 + Int(seed % 40) }

test "with --round, what's shown agrees with the shots" (seed: u64, has_table: Bool)
    with scenarios {
  with_tool(() => {
    for drawn in generated_scenes(seed) {
      scene = if has_table { drawn.on_tight_table(seed) } else { drawn }
      check_output(scene, more_options: "--round {generated_unit(seed)}")
    }
  })
}

test "with --round and any red on, what's shown agrees with the shots" (seed: u64, has_table: Bool)
    with scenarios {
  with_tool(() => {
    for drawn in generated_scenes(seed).map(scene => scene.with_more_reds(seed)) {
      scene = if has_table { drawn.on_tight_table(seed) } else { drawn }
      check_output(scene, is_any: true, more_options: "--round {generated_unit(seed)}")
    }
  })
}
