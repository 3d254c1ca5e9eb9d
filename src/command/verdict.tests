// The verdict on a single target: its access, its lanes and the table that was used.
import server/scenarios { run_command }
import ../referee { Scene }
import ./tool { report_on, with_tool }

// The start of a file, to which a test adds the object balls.
const at_origin = "diameter 50; cue 0 0"

test "each kind of access is reported, with its edges, blockers and lane" with scenarios {
  with_tool(() => {
    expect report_on("{at_origin}; red 100 0", "red").starts_with("""
      red: full access, not snookered

      Left edge:   open
      Right edge:  open
      Blockers:    none
      Open lane:   30.000° left to 30.000° right, 100% of the target
      """)

    expect run_command("frame red").stdout.starts_with("""
      red: partial access, snookered

      Left edge:   blocked by blue
      Right edge:  open
      Blockers:    blue
      Open lane:   center to 2.866° right, 50% of the target
      """)

    expect report_on("{at_origin}; red 1000 0; pink 700 -40; blue 300 0; black 1100 0", "red")
      .starts_with("""
        red: no access, fully snookered

        Left edge:   blocked by blue
        Right edge:  blocked by blue, pink
        Blockers:    blue, pink
        Open lane:   none
        """)
  })
}

test "partial access is never rounded to all or nothing" with scenarios {
  with_tool(() => {
    expect report_on("{at_origin}; red 1000 -50; blue 400 50", "red")
      .contains("over 99% of the target")
    expect report_on("{at_origin}; red 1000 0; blue 501 25", "red")
      .contains("under 1% of the target")
  })
}

test "the lane is drawn below the verdict" with scenarios {
  with_tool(() => { expect run_command("frame red").stdout.contains("CCC=====") })
}

test "a gap of exactly one ball's width gives no access" with scenarios {
  lines = "diameter 50; cue 0 0; red 1000 0; pink 600 -50; blue 300 50"
  with_tool(() => {
    expect report_on(lines, "red --count 0") == """
      red: no access, fully snookered

      Left edge:   blocked by blue
      Right edge:  blocked by pink
      Blockers:    blue, pink
      Open lane:   none
      Table:       none given, with 50 mm balls

                               BB
                              BBB                                ..........
                               BB           .............................
            CC         .................................................  TT
            CCC......................................................... TTT
            CC         .................................................  TT
                                            .....BB......................
                                                 BBB             ..........
                                                 BB

        C cue ball   T target   B blocker   o other   = open lane   . blocked

      """
  })
}

test "a ball beside the target can block, and balls behind either end don't" with scenarios {
  lines = "diameter 50; cue 0 0; red 1000 0; black 1050 0; pink 1020 65; brown -30 40"
  with_tool(() => {
    expect report_on(lines, "red --count 0") == """
      red: partial access, snookered

      Left edge:   blocked by pink
      Right edge:  open
      Blockers:    pink
      Open lane:   2.542° left to 2.866° right, 94% of the target
      Table:       none given, with 50 mm balls

                                                                           BB
                                                                           BBB
          ooo                                                    ......====BB
          ooo                               ....=========================
            CC         ..===============================================  TT oo
            CCC========================================================= TTT oo
            CC         =================================================  TT oo
                                            =============================
                                                                 ==========

        C cue ball   T target   B blocker   o other   = open lane   . blocked

      """
  })
}

test "a close shot gets a close-up" with scenarios {
  lines = "cue 0 0; red 60 0; blue 30 50"
  with_tool(() => {
    expect report_on(lines, "red --count 0") == """
      red: partial access, snookered

      Left edge:   blocked by blue
      Right edge:  open
      Blockers:    blue
      Open lane:   18.546° left to 61.045° right, 65% of the target
      Table:       none given, with 52.5 mm balls

                   BBB
                  BBBBBB
                   BBBB
                CCC   TTTT
               CCCCC  TTTTT
                CCC   TTTT

        Close up:  left edge .............=========================== right edge

        C cue ball   T target   B blocker   o other   = open lane   . blocked

      """
  })
}

// The verdict's lines, from the open lane on.
fn from_open_lane(report: Str) -> Text { report.cut_text("\n\n ").0.lines()[5..].join("\n") }

test "a lane that runs into a cushion is open, but isn't playable" with scenarios {
  with_tool(() => {
    input = "table 3569 1778\ncue 500 27\nred 2000 27\nblue 1500 62\n"
    expect run_command("- red --count 2 --step 100 --within 500", input: input).stdout == """
      red: partial access, snookered

      Left edge:   blocked by blue
      Right edge:  open
      Blockers:    blue
      Open lane:   1.003° right to 2.006° right, 25% of the target
      Playable:    none, because of a cushion
      Table:       3569 by 1778 mm, with 52.5 mm balls

                                                      B          ...........
                                            ..........BB..................
           CC          ...............................B................... TT
           CC====================......................................... TT
           CC          =================================================== TT
                                            ==============================
                                                                 ===========

        C cue ball   T target   B blocker   o other   = open lane   . blocked

      Practice positions within 500 mm, on a 100 mm grid:
        Easy (full access)
          cue 500 427     400 mm away, 100% open, 64% playable
          cue 600 427     412 mm away, 100% open, 65% playable
        Medium (partial access)
          cue 400 27      100 mm away, 26% open, 0% playable, blocked by blue
          cue 600 27      100 mm away, 24% open, 0% playable, blocked by blue
        Hard (no access)
          cue 500 127     100 mm away, 0% open, blocked by blue
          cue 400 127     141 mm away, 0% open, blocked by blue

      """
  })
}

test "cushions cut a lane from either side, and without a table there are none" with scenarios {
  with_tool(() => {
    along_cushion = report_on("table 3569 1778; cue 500 27; red 1500 27", "red --count 0")
    expect from_open_lane(along_cushion) == """
      Open lane:   3.009° left to 3.009° right, 100% of the target
      Playable:    3.009° left to 0.045° right, 51% of the target, because of a cushion
      Table:       3569 by 1778 mm, with 52.5 mm balls
      """

    in_corner = report_on("table 3569 1778; cue 3100 1380; red 3530 1742", "red --count 0")
    expect from_open_lane(in_corner) == """
      Open lane:   5.359° left to 5.359° right, 100% of the target
      Playable:    4.398° left to 5.001° right, 88% of the target, because of a cushion
      Table:       3569 by 1778 mm, with 52.5 mm balls
      """

    misspelled =
      report_on("tabel 2540 1270; diameter 57.15; cue 500 29; red 1500 29", "red --count 0")
    expect from_open_lane(misspelled) == """
      Open lane:   3.276° left to 3.276° right, 100% of the target
      Table:       none given, with 57.15 mm balls
      """
  })
}

test "a single shot that a cushion stops is reported" with scenarios {
  with_tool(() => {
    grazing = report_on("table 2000 1000; diameter 50; cue 500 25; red 1100 75", "red --count 0")
    expect from_open_lane(grazing) == """
      Open lane:   4.764° left to 4.764° right, 100% of the target
      Playable:    4.764° left to 4.764° right, over 99% of the target, because of a cushion
      Table:       2000 by 1000 mm, with 50 mm balls
      """

    clear = report_on("table 2000 1000; diameter 50; cue 500 25; red 1100 76", "red --count 0")
    expect from_open_lane(clear) == """
      Open lane:   4.763° left to 4.763° right, 100% of the target
      Table:       2000 by 1000 mm, with 50 mm balls
      """
  })
}

test "the verdict ends with the table that was used, so a misspelled one is noticed"
    with scenarios {
  with_tool(() => {
    balls = "cue 100 30\nred 1500 300\n"
    expect run_command("- red", input: "table 3569 1778\n{balls}").stdout
      .contains("of the target\nTable:       3569 by 1778 mm, with 52.5 mm balls\n\n")
    expect run_command("- red", input: "tabel 3569 1778\n{balls}").stdout
      .contains("of the target\nTable:       none given, with 52.5 mm balls\n\n")
  })
}

test "the diameter is given without trailing zeros" with scenarios {
  (written, shown) = each(
    ("57.15", "57.15"),
    ("52.50", "52.5"),
    ("50.05", "50.05"),
    ("100.00", "100"),
    ("1000", "1000"),
    ("0.01", "0.01"),
  )
  with_tool(() => {
    outcome = run_command("- red --count 0", input: "diameter {written}\ncue 0 0\nred 2000 0")
    expect outcome.stdout.contains("Table:       none given, with {shown} mm balls\n")
  })
}

// The report down to the end of its drawing, without the two lines that are about the table.
fn snooker_lines(scene: Scene) -> List<Text> {
  report_on(scene.file(), "red --count 0").lines().filter_map(line => {
    if line.starts_with("Playable:") or line.starts_with("Table:") { none } else { Text(line) }
  })
}

test "a cushion never snookers" (seed: u64) with scenarios {
  scene = each(referee.tiny_crowd(seed), referee.real_shot(seed)).on_tight_table(seed)
  with_tool(() => {
    expect snooker_lines(scene) == snooker_lines(Scene { ..scene, bounds: none })
  })
}
