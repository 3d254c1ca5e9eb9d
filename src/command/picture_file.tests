// Which files --svg may replace, and what happens when it can't.
import server/scenarios {
  CommandResult, main_host, read_file, read_file_bytes, run_command, write_file,
}
import ../referee
import ./tool { frame, with_tool }

test "--svg saves a picture as well, but never over the input" with scenarios {
  with_tool(() => {
    expect run_command("frame red --svg shot.svg") == run_command("frame red")
    expect read_file("shot.svg") is some(svg) and svg.starts_with("<svg ")

    expect run_command("frame red --svg ./frame") == CommandResult {
      exit_code: 2,
      stderr: "snookered: --svg names the input file, or a copy of it, which isn't a picture\n",
    }

    expect read_file("frame") == frame
    expect run_command("frame red --svg missing/shot.svg").exit_code == 3
  })
}

test "the positions are never lost to the picture, however they're given" (seed: u64)
    with scenarios {
  (source, picture) = (each("shot", "./shot", "-"), each("shot", "./shot"))

  // A ball's name can make a record begin as a picture does.
  record = each("", "<svg 9000 9000\n") + referee.real_shot(seed).file()
  with_tool(() => {
    write_file("shot", record)
    outcome = run_command("{source} red --count 0 --svg {picture}", input: record)
    expect read_file("shot") == record
    expect outcome.exit_code == 2 and outcome.stdout == ""
  })
}

test "--svg keeps another frame's record, and replaces an old picture" with scenarios {
  record = "table 2000 1000\ndiameter 50\ncue 500 25\nred 1100 76\n"
  with_tool(() => {
    write_file("one.txt", "table 3569 1778\ncue 500 200\nred 1500 60\nblue 1300 50\n")
    write_file("two.txt", record)
    outcome = run_command("one.txt red --svg two.txt")
    expect read_file("two.txt") == record
    expect outcome == CommandResult {
      exit_code: 2,
      stderr: "snookered: --svg names a file that isn't a picture\n",
    }

    write_file("old.svg", "<svg xmlns=\"http://www.w3.org/2000/svg\"></svg>\n")
    expect run_command("one.txt red --count 0 --svg old.svg")
      == run_command("one.txt red --count 0 --svg new.svg")
    expect read_file("old.svg") is some(svg) and read_file("new.svg") == svg
  })
}

test "a file is replaced just if it's empty or begins as a picture does" (rest: List<u8>)
    with scenarios {
  start = each("", "<", "<sv", "<svg", "<SVG", " <svg", "\u{feff}<svg", "<?xml?><svg", frame)
  contents = concat([start, rest])
  with_tool(() => {
    write_file("shot.svg", contents)
    outcome = run_command("frame red --count 0 --svg shot.svg")
    if contents.is_empty() or contents.starts_with("<svg") {
      expect outcome.exit_code == 0
      expect read_file("shot.svg") is some(svg) and svg.ends_with("</svg>\n")
    } else {
      expect read_file_bytes("shot.svg") == contents
      expect outcome.exit_code == 2 and outcome.stdout == ""
      expect outcome.stderr.contains("isn't a picture")
    }
  })
}

fn old_picture(size: Size) -> Text { "<svg".pad_end(size).first_bytes(size) }

test "an earlier picture is replaced, however the positions are given" with scenarios {
  (source, size) = (each("frame", "-"), each(0, frame.size, 9999))
  with_tool(() => {
    write_file("shot.svg", old_picture(size))
    expect run_command("{source} red --svg shot.svg", input: frame).exit_code == 0
    expect read_file("shot.svg") is some(svg) and svg.ends_with("</svg>\n")
  })
}

test "the exit code says which file is at fault" with scenarios {
  (path, exit_code) = each(("in", 2), ("in/frame", 2), ("out", 3), ("out/shot.svg", 3))

  // An old picture has to be read before it's replaced, and all of it if it's the input's size.
  size = each(0, frame.size, 9999)
  with_tool(() => {
    write_file("in/frame", frame)
    write_file("out/shot.svg", old_picture(size))
    main_host().edit_disk(disk => { disk.denied = [path] })
    outcome = run_command("in/frame red --svg out/shot.svg")
    expect outcome.exit_code == exit_code and outcome.stdout == ""
  })
}
