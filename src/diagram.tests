import ./crowds
import ./layout_file
import ./read_names
import ./ruling

fn diagram_of(text: Str) -> Text { diagram_of_file("diameter 50\n{text}") }

fn diagram_of_file(file: Str) -> Text {
  position = layout_file.parse(file, :any_of("red"))
  search = practice.Search { within: 300, step: 70, count: 1 }
  draw(position, ruling.ranked(position), practice.drills(position, search))
}

test "balls and spots are to scale, with y up, and colored by their part in the shot" {
  svg = diagram_of("table 2000 1000\ncue 100 200\nred 1100 200\nblue 600 250\npink 900 900")
  expect svg.contains(`<rect x="0" y="-1000" width="2000" height="1000"`)
  expect svg.contains(`<circle cx="100" cy="-200" r="25" fill="#ffffff"/>`)
  expect svg.contains("<circle cx=\"1100\" cy=\"-200\" r=\"25\" fill=\"{palette.target}\"/>")
  expect svg.contains("<circle cx=\"600\" cy=\"-250\" r=\"25\" fill=\"{palette.blocker}\"/>")
  expect svg.contains(`<circle cx="900" cy="-900" r="25" fill="#9aa8a0"/>`)
  expect svg.contains("<circle cx=\"100\" cy=\"-130\" r=\"7.143\" fill=\"{palette.mark(:full)}\"/>")
}

test "the open lane runs from the contact at the right edge to the one at the center" {
  svg = diagram_of("cue 0 0\nred 1000 0\nblue 500 50")
  lane = svg.lines().filter(line => line.starts_with("<polygon"))[1]
  expect lane.starts_with(`<polygon points="0,0 997.5,49.937 `)
  expect lane.contains(" 950,0\" fill=\"{palette.open_lane}\"")
}

test "with no access, only the blocked shots are drawn" {
  expect diagram_of("cue 0 0\nred 1000 0\nblue 500 0").count("<polygon") == 1
}

test "a name can't add markup" {
  expect diagram_of("cue 0 0\nred 50 0\n<b>& 0 50").contains(">&lt;b&gt;&amp;</text>")
}

// The ranges are those of the rule Char in XML 1.0.
test "no character that XML forbids gets into the picture" {
  for code in 0..=0x10ffff {
    if code is 9 | 10 | 13 | 0x20..=0xd7ff | 0xe000..=0xfffd | 0x10000..=0x10ffff { continue }
    forbidden = Char.of(u32(code)) else continue
    expect diagram_of("cue 0 0\nred 500 0\nblue{forbidden} 0 500") fails layout_file.Refusal { .. }
  }
}

test "every ball on is a target, and whatever blocks any of them is a blocker" {
  svg = diagram_of("cue 0 0\nred1 1000 0\nred2 500 10\nred3 0 900\nblue 0 400\npink -300 0")
  for place in [`"1000" cy="0"`, `"500" cy="-10"`, `"0" cy="-900"`] {
    expect svg.contains("<circle cx={place} r=\"25\" fill=\"{palette.target}\"/>")
  }

  expect svg.contains("<circle cx=\"0\" cy=\"-400\" r=\"25\" fill=\"{palette.blocker}\"/>")
  expect svg.contains(`<circle cx="-300" cy="0" r="25" fill="#9aa8a0"/>`)
}

test "the blocked shots at one ball on never cover the open lane to another" {
  svg = diagram_of("cue 0 0\nred1 500 0\nblue 750 0\nred2 1000 0")
  wedges = svg.lines().filter(line => line.starts_with("<polygon"))
  expect wedges.map(line => line.contains(palette.open_lane)) == [false, false, true]
}

test "only the most open ball gets a close-up" {
  expect diagram_of("cue 0 0\nred1 -500 0\nred2 60 0").contains("Close up")
  expect not diagram_of("cue 0 0\nred1 -500 0\nred2 60 0\nblue 30 50").contains("Close up")
}

test "every name is whole and stands out, however long it is and however crowded" (seed: u64) {
  set_time_limit(120s)
  (ball_count, longest_name) = each((2, 8), (22, 8), (6, 200), (30, 12))
  crowd = crowds.draw(seed, ball_count, longest_name)
  svg = diagram_of_file(crowd.file)
  read_names.check_whole(svg, crowd.names)
  read_names.check_contrast(svg)
}

test "with up to 22 balls, each name is clear of all else, and it's plain whose it is" (seed: u64) {
  set_time_limit(120s)
  crowd = crowds.draw(seed, each(2 + Int(seed % 20), 22), 8)
  read_names.check_clear(diagram_of_file(crowd.file), crowd.file)
}

test "names are whole and clear in the smallest picture, whose lengths are rounded the most" {
  name = "W".repeat(each(1, 8, 200))
  file = "diameter 0.01\ntable {each(4..9)} 2\ncue 1 1\nred 2 1\n{name} 3 1"
  read_names.check_clear(diagram_of_file(file), file)
}

test "a crowd that's too large to arrange still has every name, whole" {
  crowd = crowds.draw(each(0, 1, 2, 3), 120, 8)
  svg = diagram_of_file(crowd.file)
  read_names.check_whole(svg, crowd.names)
  read_names.check_contrast(svg)
}

test "a ball that's alone has its name beside it, and those in a pack are tied to theirs" {
  apart = "table 3569 1778\ncue 500 500\nred 2000 500"
  expect not diagram_of(apart).contains("<line")
  expect diagram_of("{apart}\npink 1950 500\nblue 2050 500").contains("<line")
}
