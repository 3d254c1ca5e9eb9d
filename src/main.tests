// These tests run the real main on a simulated machine.
import server/scenarios {
  CommandResult, main_host, read_file, read_file_bytes, run_command, write_file,
}
import ./read_diagram
import ./read_names
import ./read_report
import ./read_sketch
import ./referee { Disk, Scene }
import ./command/tool { frame, report_on, with_tool }

test "practice positions are listed by difficulty" with scenarios {
  with_tool(() => {
    expect run_command("frame red --count 1 --step 30").stdout.ends_with("""
      Practice positions within 300 mm, on a 30 mm grid:
        Easy (full access)
          cue 0 -60        60 mm away, 100% open
        Medium (partial access)
          cue -30 0        30 mm away, 50% open, blocked by blue
        Hard (no access)
          cue 0 60         60 mm away, 0% open, blocked by blue

      """)

    expect report_on("diameter 50; cue 0 0; red 1000 0", "red")
      .ends_with("Hard (no access)\n    none found\n")
    expect not report_on("diameter 50; cue 0 0; red 1000 0", "red --count 0").contains("Practice")
  })
}

test "--svg saves a picture as well, but never over the input" with scenarios {
  with_tool(() => {
    expect run_command("frame red --svg shot.svg") == run_command("frame red")
    expect read_file("shot.svg") is some(svg) and svg.starts_with("<svg ")

    expect run_command("frame red --svg ./frame") == CommandResult {
      exit_code: 2,
      stderr: "snookered: --svg names the input file, or a copy of it, which isn't a picture\n",
    }

    expect read_file("frame") == frame
    expect run_command("frame red --svg missing/shot.svg").exit_code == 3
  })
}

test "the positions are never lost to the picture, however they're given" (seed: u64)
    with scenarios {
  (source, picture) = (each("shot", "./shot", "-"), each("shot", "./shot"))

  // A ball's name can make a record begin as a picture does.
  record = each("", "<svg 9000 9000\n") + referee.real_shot(seed).file()
  with_tool(() => {
    write_file("shot", record)
    outcome = run_command("{source} red --count 0 --svg {picture}", input: record)
    expect read_file("shot") == record
    expect outcome.exit_code == 2 and outcome.stdout == ""
  })
}

test "--svg keeps another frame's record, and replaces an old picture" with scenarios {
  record = "table 2000 1000\ndiameter 50\ncue 500 25\nred 1100 76\n"
  with_tool(() => {
    write_file("one.txt", "table 3569 1778\ncue 500 200\nred 1500 60\nblue 1300 50\n")
    write_file("two.txt", record)
    outcome = run_command("one.txt red --svg two.txt")
    expect read_file("two.txt") == record
    expect outcome == CommandResult {
      exit_code: 2,
      stderr: "snookered: --svg names a file that isn't a picture\n",
    }

    write_file("old.svg", "<svg xmlns=\"http://www.w3.org/2000/svg\"></svg>\n")
    expect run_command("one.txt red --count 0 --svg old.svg")
      == run_command("one.txt red --count 0 --svg new.svg")
    expect read_file("old.svg") is some(svg) and read_file("new.svg") == svg
  })
}

test "a file is replaced just if it's empty or begins as a picture does" (rest: List<u8>)
    with scenarios {
  start = each("", "<", "<sv", "<svg", "<SVG", " <svg", "\u{feff}<svg", "<?xml?><svg", frame)
  contents = concat([start, rest])
  with_tool(() => {
    write_file("shot.svg", contents)
    outcome = run_command("frame red --count 0 --svg shot.svg")
    if contents.is_empty() or contents.starts_with("<svg") {
      expect outcome.exit_code == 0
      expect read_file("shot.svg") is some(svg) and svg.ends_with("</svg>\n")
    } else {
      expect read_file_bytes("shot.svg") == contents
      expect outcome.exit_code == 2 and outcome.stdout == ""
      expect outcome.stderr.contains("isn't a picture")
    }
  })
}

fn old_picture(size: Size) -> Text { "<svg".pad_end(size).first_bytes(size) }

test "an earlier picture is replaced, however the positions are given" with scenarios {
  (source, size) = (each("frame", "-"), each(0, frame.size, 9999))
  with_tool(() => {
    write_file("shot.svg", old_picture(size))
    expect run_command("{source} red --svg shot.svg", input: frame).exit_code == 0
    expect read_file("shot.svg") is some(svg) and svg.ends_with("</svg>\n")
  })
}

test "the exit code says which file is at fault" with scenarios {
  (path, exit_code) = each(("in", 2), ("in/frame", 2), ("out", 3), ("out/shot.svg", 3))

  // An old picture has to be read before it's replaced, and all of it if it's the input's size.
  size = each(0, frame.size, 9999)
  with_tool(() => {
    write_file("in/frame", frame)
    write_file("out/shot.svg", old_picture(size))
    main_host().edit_disk(disk => { disk.denied = [path] })
    outcome = run_command("in/frame red --svg out/shot.svg")
    expect outcome.exit_code == exit_code and outcome.stdout == ""
  })
}

test "a missing file or a wrong command line exits with 2" with scenarios {
  with_tool(() => {
    expect run_command("x red")
      == CommandResult { exit_code: 2, stderr: "snookered: \"x\": no such file or folder\n" }
    for arguments in ["", "red --step 0", "red --within 5001", "red --count=-1"] {
      expect run_command("frame {arguments}".trim()).exit_code == 2
    }

    expect run_command("--help").stdout.contains("usage")
  })
}

fn picture_of(lines: Str, arguments: Str) -> Text {
  expect report_on(lines, "{arguments} --svg shot.svg") == report_on(lines, arguments)
  read_file("shot.svg") else panic("there's no picture")
}

test "a name on the right cushion is whole in the picture" with scenarios {
  balls = "table 3569 1778; cue 1900 620; red1 2950 1010; red12 3542 500"
  with_tool(() => {
    expect report_on(balls, "red --any --count 1")
      .contains("Balls on:\n  red1: 100% open\n  red12: 100% open, over 99% playable\n")
    read_names.check_whole(picture_of(balls, "red --any --count 1"), ["cue", "red1", "red12"])
  })
}

test "at the break, the names are clear of each other and the balls" with scenarios {
  var file = """
    table 3569 1778
    cue 600 700
    yellow 737 597
    green 737 1181
    brown 737 889
    blue 1784 889
    pink 2676 889
    black 3245 889
    """
  for row in 0..5 {
    for i in 0..=row {
      file.add("\nred{row * (row + 1) / 2 + i + 1} {2730 + 46 * row} {889 + 27 * (2 * i - row)}")
    }
  }

  with_tool(() => {
    picture = picture_of(file, "red --any --count {each(3, 30)}")
    read_names.check_clear(picture, file)
    read_names.check_tidy(picture)
  })
}

test "a name stands out on an open lane" with scenarios {
  file = "table 3569 1778\ncue 600 900\nred1 3000 1000\nred2 2400 920\nred3 2700 905"
  with_tool(() => {
    picture = picture_of(file, "red --any")
    read_names.check_contrast(picture)
    read_names.check_clear(picture, file)
  })
}

const odd_frame = "table 3569 1778; cue 1903 621; red 2950 1010; blue 2380 850; pink 2790 860"

test "--round lists the practice positions in round numbers" with scenarios {
  with_tool(() => {
    expect report_on(odd_frame, "red --count 2 --round 10") == """
      red: partial access, snookered

      Left edge:   blocked by blue
      Right edge:  blocked by pink
      Blockers:    blue, pink
      Open lane:   0.431° right to 2.026° right, 30% of the target
      Table:       3569 by 1778 mm, with 52.5 mm balls

                                          B
                                         BBB                     ..........
                                         BB .............................
            CC         .................................................  TT
            CC==========================================================  TT
            CC         ....=============================================  TT
                                            ..........===================
                                                                 ..........
                                                               BB
                                                               BB
                                                               BB

        C cue ball   T target   B blocker   o other   = open lane   . blocked

      Practice positions within 300 mm, on a 25 mm grid, rounded to 10 mm:
        Easy (full access)
          cue 1900 870    249 mm away, 100% open
          cue 1880 870    250 mm away, 100% open
        Medium (partial access)
          cue 1900 600     21 mm away, 45% open, blocked by blue, pink
          cue 1880 620     23 mm away, 24% open, blocked by blue, pink
        Hard (no access)
          cue 1900 670     49 mm away, 0% open, blocked by blue, pink
          cue 1850 650     60 mm away, 0% open, blocked by blue, pink

      """
  })
}

// Checks that the rest of the report is the same without `--round`.
fn rounded_list(lines: Str, arguments: Str, unit: Int) -> Text {
  report = report_on(lines, "{arguments} --round {unit}")
  start = report.find_bytes("Practice positions") else panic("there's no list")
  expect report[..start] == report_on(lines, arguments).cut_text("Practice positions").0
  report[start..]
}

test "without --round, the grid goes by the cue ball" with scenarios {
  with_tool(() => {
    expect report_on(odd_frame, "red --count 2").ends_with("""
      Practice positions within 300 mm, on a 25 mm grid:
        Easy (full access)
          cue 1903 871    250 mm away, 100% open
          cue 1878 871    251 mm away, 100% open
        Medium (partial access)
          cue 1878 621     25 mm away, 22% open, blocked by blue, pink
          cue 1903 596     25 mm away, 49% open, blocked by blue, pink
        Hard (no access)
          cue 1903 671     50 mm away, 0% open, blocked by blue, pink
          cue 1853 646     56 mm away, 0% open, blocked by blue, pink

      """)
  })
}

test "a half is rounded up, even beyond --within" with scenarios {
  balls = "cue 0 0; red 1000 0"
  with_tool(() => {
    expect rounded_list(balls, "red --count 4 --within 25", 10) == """
      Practice positions within 25 mm, on a 25 mm grid, rounded to 10 mm:
        Easy (full access)
          cue -20 0        20 mm away, 100% open
          cue 0 -20        20 mm away, 100% open
          cue 0 30         30 mm away, 100% open
          cue 30 0         30 mm away, 100% open
        Medium (partial access)
          none found
        Hard (no access)
          none found

      """
  })
}

test "a rounded position names the most open ball from there" with scenarios {
  balls = "table 3569 1778; cue 1897 623; red1 2950 1010; red2 2600 950; red3 3200 1000; blue 2380 850; pink 2790 860"
  with_tool(() => {
    expect rounded_list(balls, "red --any --count 2 --step 50", 5) == """
      Practice positions within 300 mm, on a 50 mm grid, rounded to 5 mm:
        Easy (full access)
          cue 1895 875    252 mm away, red1 100% open
          cue 1845 875    257 mm away, red1 100% open
        Medium (partial access)
          cue 1895 575     48 mm away, red1 62% open, blocked by blue, pink
          cue 1845 625     52 mm away, red3 13% open, blocked by pink
        Hard (no access)
          cue 1895 675     52 mm away, red2 0% open, blocked by blue
          cue 1945 675     71 mm away, red2 0% open, blocked by blue

      """
  })
}

test "--round may be the whole step, and gives the playable share from there" with scenarios {
  balls = "table 3569 1778; cue 512 43; red 2000 27"
  with_tool(() => {
    expect rounded_list(balls, "red --count 3 --within 100 --step 50", 50) == """
      Practice positions within 100 mm, on a 50 mm grid, rounded to 50 mm:
        Easy (full access)
          cue 550 50       39 mm away, 100% open, 52% playable
          cue 500 100      58 mm away, 100% open, 53% playable
          cue 450 50       62 mm away, 100% open, 52% playable
        Medium (partial access)
          none found
        Hard (no access)
          none found

      """
  })
}

test "--round is a whole number from 1 up to the step" with scenarios {
  wrong = each("50", "26", "0", "-5", "2.5", "ten", "5001", "11 --step 10", "26 --count 0", "")
  with_tool(() => {
    outcome = run_command("frame red --round {wrong}".trim())
    expect outcome.exit_code == 2 and outcome.stdout == "" and outcome.stderr.contains("--round")
  })
}

test "--round is in the help, and the heading gives it even if it's 1" with scenarios {
  with_tool(() => {
    expect run_command("--help").stdout.contains("--round MM")
    expect run_command("frame red --round 1").stdout
      == run_command("frame red").stdout.replace(" mm grid:", " mm grid, rounded to 1 mm:")
    expect run_command("frame red --count 0 --round 25") == run_command("frame red --count 0")
  })
}

fn generated_scenes(seed: u64) -> List<Scene> {
  [
    referee.tiny_crowd(seed),
    referee.close_shot(seed),
    referee.short_shot(seed),
    referee.real_shot(seed),
  ]
}

// Everything that a user reads is checked against the referee's shots. Unless `is_any`, the scene
// has just one red.
fn check_output(scene: Scene, is_any: Bool = false, more_options: Str = "") {
  target = if is_any { "red --any" } else { "red" }
  arguments = "{target} --count 2 --step 40 --within 80 --svg shot.svg {more_options}"
  parts = report_on(scene.file(), arguments).split_text("\n\n").map(part => Text(part))
  [headline, .., _key, practice] = parts else panic("there's no report")

  var ranked: List<Disk> = [scene.target]
  if is_any {
    ranked = read_report.check_ruling(scene, headline, list: parts[1], verdict: parts[2])
  } else {
    read_report.check_verdict(scene, headline, verdict: parts[1])
  }

  spots = read_report.check_practice(scene, practice, is_any)
  if is_any { check_named_balls(scene, practice, spots) }

  drawing_start = if is_any { 3 } else { 2 }
  drawing = parts[drawing_start..parts.size - 2].join("\n\n")
  read_sketch.check(scene.alone(ranked[0]), drawing, also_on: ranked[1..])
  picture = read_file("shot.svg") else panic("there's no picture")
  read_diagram.check(ranked.map(red => scene.alone(red)), picture, spots)
  expect picture.contains("Close up") == drawing.contains("Close up")
}

// Running from a practice position puts the same ball first, with the same shares and blockers.
fn check_named_balls(scene: Scene, practice: Str, spots: [(Disk, Text)]) {
  for index, line in practice.lines().filter(line => line.starts_with("    cue ")) {
    there = report_on(Scene { ..scene, cue: spots[index].0 }.file(), "red --any --count 0")
    first = there.lines()[3].cut_text(", screened by ").0
    expect line.ends_with(" mm away, {first.trim().replace(":", "")}")
  }
}

test "what's shown agrees with the shots, on generated positions" (seed: u64) with scenarios {
  with_tool(() => {
    for scene in generated_scenes(seed) { check_output(scene) }
  })
}

test "what's shown agrees with the shots, on generated tables" (seed: u64) with scenarios {
  with_tool(() => {
    for scene in generated_scenes(seed) { check_output(scene.on_tight_table(seed)) }
  })
}

test "with any red on, what's shown agrees with the shots" (seed: u64) with scenarios {
  with_tool(() => {
    for scene in generated_scenes(seed) { check_output(scene.with_more_reds(seed), is_any: true) }
  })
}

test "with any red on, what's shown agrees with the shots, on generated tables" (seed: u64)
    with scenarios {
  with_tool(() => {
    for scene in generated_scenes(seed) {
      check_output(scene.with_more_reds(seed).on_tight_table(seed), is_any: true)
    }
  })
}

// Anything up to the step that these tests use.
fn generated_unit(seed: u64) -> Int { 1 + Int(seed % 40) }

test "with --round, what's shown agrees with the shots" (seed: u64, has_table: Bool)
    with scenarios {
  with_tool(() => {
    for drawn in generated_scenes(seed) {
      scene = if has_table { drawn.on_tight_table(seed) } else { drawn }
      check_output(scene, more_options: "--round {generated_unit(seed)}")
    }
  })
}

test "with --round and any red on, what's shown agrees with the shots" (seed: u64, has_table: Bool)
    with scenarios {
  with_tool(() => {
    for drawn in generated_scenes(seed).map(scene => scene.with_more_reds(seed)) {
      scene = if has_table { drawn.on_tight_table(seed) } else { drawn }
      check_output(scene, is_any: true, more_options: "--round {generated_unit(seed)}")
    }
  })
}

test "--round changes nothing above the practice positions, and loses none of them" (seed: u64)
    with scenarios {
  arguments = "{each("red", "red --any")} --count 2 --step 40 --within 80"
  file = referee.real_shot(seed).with_more_reds(seed).on_tight_table(seed).file()
  with_tool(() => {
    expect rounded_list(file, arguments, generated_unit(seed)).count("    cue ")
      == report_on(file, arguments).count("    cue ")
  })
}
