// The list of practice positions, with --round and without.
import server/scenarios { run_command }
import ../referee
import ./tool { report_on, with_tool }

test "practice positions are listed by difficulty" with scenarios {
  with_tool(() => {
    expect run_command("frame red --count 1 --step 30").stdout.ends_with("""
      Practice positions within 300 mm, on a 30 mm grid:
        Easy (full access)
          cue 0 -60        60 mm away, 100% open
        Medium (partial access)
          cue -30 0        30 mm away, 50% open, blocked by blue
        Hard (no access)
          cue 0 60         60 mm away, 0% open, blocked by blue

      """)

    expect report_on("diameter 50; cue 0 0; red 1000 0", "red")
      .ends_with("Hard (no access)\n    none found\n")
    expect not report_on("diameter 50; cue 0 0; red 1000 0", "red --count 0").contains("Practice")
  })
}

const odd_frame = "table 3569 1778; cue 1903 621; red 2950 1010; blue 2380 850; pink 2790 860"

test "without --round, the grid goes by the cue ball" with scenarios {
  with_tool(() => {
    expect report_on(odd_frame, "red --count 2").ends_with("""
      Practice positions within 300 mm, on a 25 mm grid:
        Easy (full access)
          cue 1903 871    250 mm away, 100% open
          cue 1878 871    251 mm away, 100% open
        Medium (partial access)
          cue 1878 621     25 mm away, 22% open, blocked by blue, pink
          cue 1903 596     25 mm away, 49% open, blocked by blue, pink
        Hard (no access)
          cue 1903 671     50 mm away, 0% open, blocked by blue, pink
          cue 1853 646     56 mm away, 0% open, blocked by blue, pink

      """)
  })
}

test "--round lists the practice positions in round numbers" with scenarios {
  with_tool(() => {
    expect report_on(odd_frame, "red --count 2 --round 10") == """
      red: partial access, snookered

      Left edge:   blocked by blue
      Right edge:  blocked by pink
      Blockers:    blue, pink
      Open lane:   0.431° right to 2.026° right, 30% of the target
      Table:       3569 by 1778 mm, with 52.5 mm balls

                                          B
                                         BBB                     ..........
                                         BB .............................
            CC         .................................................  TT
            CC==========================================================  TT
            CC         ....=============================================  TT
                                            ..........===================
                                                                 ..........
                                                               BB
                                                               BB
                                                               BB

        C cue ball   T target   B blocker   o other   = open lane   . blocked

      Practice positions within 300 mm, on a 25 mm grid, rounded to 10 mm:
        Easy (full access)
          cue 1900 870    249 mm away, 100% open
          cue 1880 870    250 mm away, 100% open
        Medium (partial access)
          cue 1900 600     21 mm away, 45% open, blocked by blue, pink
          cue 1880 620     23 mm away, 24% open, blocked by blue, pink
        Hard (no access)
          cue 1900 670     49 mm away, 0% open, blocked by blue, pink
          cue 1850 650     60 mm away, 0% open, blocked by blue, pink

      """
  })
}

// Checks that the rest of the report is the same without `--round`.
fn rounded_list(lines: Str, arguments: Str, unit: Int) -> Text {
  report = report_on(lines, "{arguments} --round {unit}")
  start = report.find_bytes("Practice positions") else panic("there's no list")
  expect report[..start] == report_on(lines, arguments).cut_text("Practice positions").0
  report[start..]
}

test "a position stays unrounded if the rounded place has another access" with scenarios {
  lines = "table 3569 1778; cue 1900 620; red 2950 1010; blue 2380 850; pink 2790 860"
  with_tool(() => {
    expect report_on(lines, "red --count 2 --round 20") == """
      red: partial access, snookered

      Left edge:   blocked by blue
      Right edge:  blocked by pink
      Blockers:    blue, pink
      Open lane:   0.435° right to 2.020° right, 29% of the target
      Table:       3569 by 1778 mm, with 52.5 mm balls

                                          B
                                         BBB                     ..........
                                         BB .............................
            CC         .................................................  TT
            CC==========================================================  TT
            CC         ....=============================================  TT
                                            ..........===================
                                                                 ..........
                                                               BB
                                                               BB
                                                               BB

        C cue ball   T target   B blocker   o other   = open lane   . blocked

      Practice positions within 300 mm, on a 25 mm grid, rounded to 20 mm:
        Easy (full access)
          cue 1900 880    260 mm away, 100% open
          cue 1880 880    261 mm away, 100% open
        Medium (partial access)
          cue 1880 620     20 mm away, 24% open, blocked by blue, pink
          cue 1900 600     20 mm away, 45% open, blocked by blue, pink
        Hard (no access)
          cue 1850 645     56 mm away, 0% open, blocked by blue, pink
          cue 1900 680     60 mm away, 0% open, blocked by blue, pink

      """
  })
}

test "a half is rounded up, even beyond --within" with scenarios {
  balls = "cue 0 0; red 1000 0"
  with_tool(() => {
    expect rounded_list(balls, "red --count 4 --within 25", 10) == """
      Practice positions within 25 mm, on a 25 mm grid, rounded to 10 mm:
        Easy (full access)
          cue -20 0        20 mm away, 100% open
          cue 0 -20        20 mm away, 100% open
          cue 0 30         30 mm away, 100% open
          cue 30 0         30 mm away, 100% open
        Medium (partial access)
          none found
        Hard (no access)
          none found

      """
  })
}

test "a rounded position names the most open ball from there" with scenarios {
  balls = "table 3569 1778; cue 1897 623; red1 2950 1010; red2 2600 950; red3 3200 1000; blue 2380 850; pink 2790 860"
  with_tool(() => {
    expect rounded_list(balls, "red --any --count 2 --step 50", 5) == """
      Practice positions within 300 mm, on a 50 mm grid, rounded to 5 mm:
        Easy (full access)
          cue 1895 875    252 mm away, red1 100% open
          cue 1845 875    257 mm away, red1 100% open
        Medium (partial access)
          cue 1895 575     48 mm away, red1 62% open, blocked by blue, pink
          cue 1845 625     52 mm away, red3 13% open, blocked by pink
        Hard (no access)
          cue 1895 675     52 mm away, red2 0% open, blocked by blue
          cue 1945 675     71 mm away, red2 0% open, blocked by blue

      """
  })
}

test "--round may be the whole step, and gives the playable share from there" with scenarios {
  balls = "table 3569 1778; cue 512 43; red 2000 27"
  with_tool(() => {
    expect rounded_list(balls, "red --count 3 --within 100 --step 50", 50) == """
      Practice positions within 100 mm, on a 50 mm grid, rounded to 50 mm:
        Easy (full access)
          cue 550 50       39 mm away, 100% open, 52% playable
          cue 500 100      58 mm away, 100% open, 53% playable
          cue 450 50       62 mm away, 100% open, 52% playable
        Medium (partial access)
          none found
        Hard (no access)
          none found

      """
  })
}

test "--round changes nothing above the practice positions, and loses none of them" (seed: u64)
    with scenarios {
  arguments = "{each("red", "red --any")} --count 2 --step 40 --within 80"
  unit = 1 + Int(seed % 40)
  file = referee.real_shot(seed).with_more_reds(seed).on_tight_table(seed).file()
  with_tool(() => {
    expect rounded_list(file, arguments, unit).count("    cue ")
      == report_on(file, arguments).count("    cue ")
  })
}

test "--round is a whole number from 1 up to the step" with scenarios {
  wrong = each("50", "26", "0", "-5", "2.5", "ten", "5001", "11 --step 10", "26 --count 0", "")
  with_tool(() => {
    outcome = run_command("frame red --round {wrong}".trim())
    expect outcome.exit_code == 2 and outcome.stdout == "" and outcome.stderr.contains("--round")
  })
}

test "--round is in the help, and the heading gives it even if it's 1" with scenarios {
  with_tool(() => {
    expect run_command("--help").stdout.contains("--round MM")
    expect run_command("frame red --round 1").stdout
      == run_command("frame red").stdout.replace(" mm grid:", " mm grid, rounded to 1 mm:")
    expect run_command("frame red --count 0 --round 25") == run_command("frame red --count 0")
  })
}
