// The balls' names in the --svg picture.
import server/scenarios { read_file }
import ../read_names
import ./tool { report_on, with_tool }

fn picture_of(lines: Str, arguments: Str) -> Text {
  expect report_on(lines, "{arguments} --svg shot.svg") == report_on(lines, arguments)
  read_file("shot.svg") else panic("there's no picture")
}

test "a name on the right cushion is whole in the picture" with scenarios {
  balls = "table 3569 1778; cue 1900 620; red1 2950 1010; red12 3542 500"
  with_tool(() => {
    expect report_on(balls, "red --any --count 1")
      .contains("Balls on:\n  red1: 100% open\n  red12: 100% open, over 99% playable\n")
    read_names.check_whole(picture_of(balls, "red --any --count 1"), ["cue", "red1", "red12"])
  })
}

test "at the break, the names are clear of each other and the balls" with scenarios {
  var file = """
    table 3569 1778
    cue 600 700
    yellow 737 597
    green 737 1181
    brown 737 889
    blue 1784 889
    pink 2676 889
    black 3245 889
    """
  for row in 0..5 {
    for i in 0..=row {
      file.add("\nred{row * (row + 1) / 2 + i + 1} {2730 + 46 * row} {889 + 27 * (2 * i - row)}")
    }
  }

  with_tool(() => {
    picture = picture_of(file, "red --any --count {each(3, 30)}")
    read_names.check_clear(picture, file)
    read_names.check_tidy(picture)
  })
}

test "a name stands out on an open lane" with scenarios {
  file = "table 3569 1778\ncue 600 900\nred1 3000 1000\nred2 2400 920\nred3 2700 905"
  with_tool(() => {
    picture = picture_of(file, "red --any")
    read_names.check_contrast(picture)
    read_names.check_clear(picture, file)
  })
}
