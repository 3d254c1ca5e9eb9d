// What the command accepts in a file, and how it refuses the rest.
import server/scenarios { CommandResult, run_command }
import ./tool { report_on, with_tool }

test "a refused position prints no verdict, and exits with 1" with scenarios {
  with_tool(() => {
    expect run_command("- red", input: "cue 0 0\nred 500 0\nblue 500 52")
      == CommandResult { exit_code: 1, stderr: "snookered: line 3: blue overlaps red\n" }
    expect run_command("frame pink")
      == CommandResult { exit_code: 1, stderr: "snookered: no ball is named pink\n" }
    expect run_command("- red", input: [0xff])
      == CommandResult { exit_code: 1, stderr: "snookered: the input isn't UTF-8 text\n" }
  })
}

test "a name with an unseen character is refused, with its line and the code" with scenarios {
  (input, line, code) = each(
    ("cue 500 900\nred1\u{a0} 1000 900\nred2 1500 900\n", 2, "U+00A0"),
    ("cue 500 900\nred2 1500 900\n\u{feff}red1 1000 900\n", 3, "U+FEFF"),
    ("cue 500 900\nred 1500 900\nbl\u{200b}ue 1000 300\n", 3, "U+200B"),
  )
  arguments = each("- red --any --count 0", "- red --count 0")
  with_tool(() => {
    expect run_command(arguments, input: input) == CommandResult {
      exit_code: 1,
      stderr: "snookered: line {line}: a name can't have the unseen character {code}\n",
    }
  })
}

test "a byte order mark, a pasted comment and other alphabets are fine" with scenarios {
  balls = "\u{feff}röd1 1500 900;cue 500 900 # pasted\u{a0}note\u{200b};röd2 1000 900;蓝 1250 940"
  with_tool(() => {
    expect report_on(balls, "röd --any --count 0").starts_with("""
      any röd: full access, not snookered

      Balls on:
        röd2: 100% open
        röd1: 34% open, blocked by 蓝, screened by röd2

      Most open:   röd2
      """)
  })
}

test "a pool ball that's written with # is refused, and isn't dropped" with scenarios {
  (input, line, number) = each(
    ("cue 500 900\n#8 1000 900\n9 1500 900\n", 2, 8),
    ("cue 500 900\n9 1500 900\n  #12 -1000 900  # by the rail\n", 3, 12),
  )
  advice = "write `{number}` for a ball, or `# {number}` for a comment"
  with_tool(() => {
    expect run_command("- 9 --count 0", input: input) == CommandResult {
      exit_code: 1,
      stderr: "snookered: line {line}: `#{number}` is unclear: {advice}\n",
    }
  })
}

test "every other comment is still one" with scenarios {
  lines = "#1 shot today;cue 500 900 #7 800 900;# 8 1000 900;#blue 1200 900;#3 10 20 30;9 1500 900"
  with_tool(() => {
    expect report_on(lines, "9 --count 0") == report_on("cue 500 900;9 1500 900", "9 --count 0")
  })
}

test "a comment ends at a bare carriage return" with scenarios {
  lines = "diameter 50\rcue 0 0\rred 1000 0 # the last one\rblue 501 25\r"
  with_tool(() => {
    expect report_on(lines, "red --count 0") == """
      red: partial access, snookered

      Left edge:   blocked by blue
      Right edge:  open
      Blockers:    blue
      Open lane:   2.864° right to 2.866° right, under 1% of the target
      Table:       none given, with 50 mm balls

                                                                 ..........
                                           BB............................
            CC         ....................BB...........................  TT
            CCC========................................................. TTT
            CC         =====================............................  TT
                                            =====================........
                                                                 ==========

        C cue ball   T target   B blocker   o other   = open lane   . blocked

      """
  })
}

test "a ball in a cushion, or a disguised table, is refused with its line" with scenarios {
  (input, message) = each(
    ("table 900 900\ncue 27 99\nred 500 874\n", "red isn't inside the cushions"),
    (
      "cue 99 99\nred 500 99\n\u{a0}table 900 900\n",
      "expected `table`, in lower case and with no hidden characters",
    ),
  )
  with_tool(() => {
    expect run_command("- red", input: input)
      == CommandResult { exit_code: 1, stderr: "snookered: line 3: {message}\n" }
  })
}
