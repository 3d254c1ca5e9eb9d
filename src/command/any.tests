// Several balls on, with --any.
import server/scenarios { CommandResult, run_command }
import ./tool { report_on, with_tool }

const three_reds =
  "table 3569 1778; cue 1900 889; red1 2800 889; red2 2700 916; red3 2700 862; black 3245 889"

test "with --any, a red never snookers another" with scenarios {
  with_tool(() => {
    expect report_on(three_reds, "red --any --count 0") == """
      any red: full access, not snookered

      Balls on:
        red2: 100% open, screened by red3
        red3: 100% open, screened by red2
        red1: 100% open, screened by red2, red3

      Most open:   red2
      Left edge:   open
      Right edge:  open
      Blockers:    none
      Open lane:   3.761° left to 3.761° right, 100% of the target
      Table:       3569 by 1778 mm, with 52.5 mm balls

                                                                =========
                                            ===========================
             CCC        ==============================================  TTT
             CCC======================================================  TTT
             CCC        ==============================================  TTT    t
                                            =========================== ttt    t
                                                                ========ttt
                                                                        ttt

        C cue ball   T target   B blocker   o other   = open lane   . blocked
        t another ball on

      """
  })
}

test "without --any, another red still blocks" with scenarios {
  with_tool(() => {
    expect report_on(three_reds, "red2 --count 0") == """
      red2: partial access, snookered

      Left edge:   open
      Right edge:  blocked by red3
      Blockers:    red3
      Open lane:   3.761° left to 1.933° right, 76% of the target
      Table:       3569 by 1778 mm, with 52.5 mm balls

                                                                =========
                                            ===========================
             CCC        ==============================================  TTT
             CCC======================================================  TTT
             CCC        ..........====================================  TTT    o
                                            ........................... BBB    o
                                                                ........BBB
                                                                        BBB

        C cue ball   T target   B blocker   o other   = open lane   . blocked

      """
  })
}

test "each ball on is listed, and a practice position names its most open" with scenarios {
  balls = "table 3569 1778; cue 1900 620; red1 2950 1010; red2 2600 950; red3 3200 1000; blue 2380 850; pink 2790 860"
  with_tool(() => {
    expect report_on(balls, "red --any --count 2 --step 50") == """
      any red: partial access, snookered

      Balls on:
        red1: 29% open, blocked by blue, pink, screened by red2
        red3: 4% open, blocked by pink, screened by red1
        red2: 0% open, blocked by blue

      Most open:   red1
      Left edge:   blocked by blue
      Right edge:  blocked by pink
      Blockers:    blue, pink
      Open lane:   0.435° right to 2.020° right, 29% of the target
      Table:       3569 by 1778 mm, with 52.5 mm balls

                                                       t
                                          B           ttt
                                         BBB           tt        ..........
                                         BB .............................
            CC         .................................................  TT
            CC==========================================================  TT
            CC         ....=============================================  TT
                                            ..........===================
                                                                 ..........
                                                               BB
                                                               BB
                                                               BB

        C cue ball   T target   B blocker   o other   = open lane   . blocked
        t another ball on

      Practice positions within 300 mm, on a 50 mm grid:
        Easy (full access)
          cue 1900 870    250 mm away, red1 100% open
          cue 1850 870    255 mm away, red1 100% open
        Medium (partial access)
          cue 1850 620     50 mm away, red1 16% open, blocked by blue, pink
          cue 1900 570     50 mm away, red1 68% open, blocked by blue, pink
        Hard (no access)
          cue 1900 670     50 mm away, red2 0% open, blocked by blue
          cue 2000 720    141 mm away, red2 0% open, blocked by blue

      """
  })
}

test "only the balls that are on are let off as blockers" with scenarios {
  balls = "cue 0 0; red07 1000 -20; red 1000 40; red2 1000 100; red10 1000 -100; red1x 200 30; Red1 200 -30; reds 600 300"
  with_tool(() => {
    expect report_on(balls, "red --any --count 0") == """
      any red: no access, fully snookered

      Balls on:
        red07: 0% open, blocked by red1x, Red1, screened by red, red10
        red: 0% open, blocked by red1x, Red1, screened by red07, red2
        red2: 0% open, blocked by red1x, Red1, screened by red
        red10: 0% open, blocked by red1x, Red1, screened by red07

      Most open:   red07
      Left edge:   blocked by red1x, Red1
      Right edge:  blocked by red1x, Red1
      Blockers:    red1x, Red1
      Open lane:   none
      Table:       none given, with 52.5 mm balls

                                                                         ttt
                                                                         ttt

                                                                         ttt
                         BB                                     .........ttt
                        BBB                 ............................
            CC          BBB.............................................  TT
            CCC........................................................  TTT
            CC          BBB.............................................  TT
                        BBB                 ............................
                                                                ...........
                                                                         ttt
                                                                         ttt

        C cue ball   T target   B blocker   o other   = open lane   . blocked
        t another ball on

      """
  })
}

test "a cushion never changes the ranking" with scenarios {
  balls = "table 3569 1778; cue 500 27; red1 2000 27; red2 1800 420; blue 1500 62; pink 1200 204"
  with_tool(() => {
    expect report_on(balls, "red --any --count 1 --step 100 --within 500") == """
      any red: partial access, snookered

      Balls on:
        red1: 25% open, 0% playable, blocked by blue
        red2: 15% open, blocked by pink

      Most open:   red1
      Left edge:   blocked by blue
      Right edge:  open
      Blockers:    blue
      Open lane:   1.003° right to 2.006° right, 25% of the target
      Playable:    none, because of a cushion
      Table:       3569 by 1778 mm, with 52.5 mm balls

                                                      B          ...........
                                            ..........BB..................
           CC          ...............................B................... TT
           CC====================......................................... TT
           CC          =================================================== TT
                                            ==============================
                                                                 ===========

        C cue ball   T target   B blocker   o other   = open lane   . blocked
        t another ball on

      Practice positions within 500 mm, on a 100 mm grid:
        Easy (full access)
          cue 400 127     141 mm away, red2 100% open
        Medium (partial access)
          cue 400 27      100 mm away, red2 39% open, blocked by pink
        Hard (no access)
          cue 900 127     412 mm away, red2 0% open, blocked by pink

      """
  })
}

test "pool balls are put on by their numbers" with scenarios {
  balls = "table 2540 1270; diameter 57.15; cue 635 635; 1 1900 635; 2 2000 700; 3 300 1100; 10 1300 600; 12 450 900; 8 1700 740"
  with_tool(() => {
    expect report_on(balls, "1,2,3,2 --any --count 0") == """
      any 1,2,3,2: partial access, snookered

      Balls on:
        2: 14% open, blocked by 10, 8, screened by 1
        1: 13% open, blocked by 10, 8
        3: 0% open, blocked by 12

      Most open:   2
      Left edge:   blocked by 8
      Right edge:  blocked by 10
      Blockers:    10, 8
      Open lane:   0.157° right to 0.816° right, 14% of the target
      Table:       2540 by 1270 mm, with 57.15 mm balls

                                                             B
                                                             BB  ..........
                                            .................BB...........
            C          ..................................................  T
           CCC=========================================================== TTT
            C          ....................==============================  T
                                            ..........................t...
                                          BB                     .....tt...
                                          BB                          tt

        C cue ball   T target   B blocker   o other   = open lane   . blocked
        t another ball on

      """
  })
}

test "balls on take up room, and the most open gets the close-up" with scenarios {
  balls = "table 3569 1778; cue 1000 500; red1 1060 500; red2 1000 560; pink 1075 552"
  with_tool(() => {
    expect report_on(balls, "red --any --count 3 --step 60 --within 130") == """
      any red: full access, not snookered

      Balls on:
        red1: 100% open, screened by red2
        red2: 100% open, screened by red1

      Most open:   red1
      Left edge:   open
      Right edge:  open
      Blockers:    none
      Open lane:   61.045° left to 61.045° right, 100% of the target
      Table:       3569 by 1778 mm, with 52.5 mm balls

               ttttt    oooo
               ttttt   oooooo
                        oooo
                CCC   TTTT
               CCCCC  TTTTT
                CCC   TTTT

        Close up:  left edge ======================================== right edge

        C cue ball   T target   B blocker   o other   = open lane   . blocked
        t another ball on

      Practice positions within 130 mm, on a 60 mm grid:
        Easy (full access)
          cue 940 500      60 mm away, red2 100% open
          cue 1000 440     60 mm away, red1 100% open
          cue 940 440      85 mm away, red1 100% open
        Medium (partial access)
          cue 1120 500    120 mm away, red1 96% open, blocked by pink
        Hard (no access)
          none found

      """
  })
}

test "a single ball on is still listed" with scenarios {
  with_tool(() => {
    report = run_command("frame red --any --count 1 --step 30").stdout
    expect report.starts_with("""
      any red: partial access, snookered

      Balls on:
        red: 50% open, blocked by blue

      Most open:   red
      Left edge:   blocked by blue
      """)

    expect report.contains(". blocked\n  t another ball on\n\n")
    expect report.contains("    cue 0 -60        60 mm away, red 100% open\n")
  })
}

test "a word that's refused is named, and exits with 1" with scenarios {
  (words, message) = each(
    ("red,pink", "`pink` puts no ball on"),
    ("red,cue", "the cue ball can't be on"),
    ("red,", "TARGET has an empty word"),
  )
  with_tool(() => {
    expect run_command("- {words} --any", input: three_reds.replace(";", "\n"))
      == CommandResult { exit_code: 1, stderr: "snookered: {message}\n" }
  })
}
