import random

fn refusal(text: Str, target: Str = "red") -> Text {
  _ = parse(text, :ball(target)) catch e {
    return if e.line_number is some(number) { "{number}: {e.message}" } else { e.message }
  }

  "accepted"
}

test "lines come in any order, with comments and blank lines between them" {
  position = parse(
    "\u{feff}# Frame 2\r\nblue 900 500\n\n  cue\t100 200 # in hand\nred 700 300\ndiameter 57.15\ntable 2540 1270",
    :ball("red"),
  )

  expect position.layout.diameter == 5715
  expect position.layout.bounds == Table { length: 2540, width: 1270 }
  expect position.cue == Point { x: 100, y: 200 }
  expect position.targets == [Ball { name: "red", center: Point { x: 700, y: 300 } }]
  expect position.others == [Ball { name: "blue", center: Point { x: 900, y: 500 } }]
}

test "a comment doesn't swallow the ball on the next line" {
  line_end = each("\r", "\u{2028}")
  position = parse("cue 0 0\nred 1000 0 # the last one{line_end}blue 500 0\n", :ball("red"))
  expect position.others == [Ball { name: "blue", center: Point { x: 500, y: 0 } }]
}

// These are all the ways that Unicode has to end a line.
test "comments and the way that lines end change nothing" (seed: u64) {
  var rng = random.new(seed)
  line_ends = ["\n", "\r\n", "\r", "\u{b}", "\u{c}", "\u{85}", "\u{2028}", "\u{2029}"]
  comments = ["", "#", " # as left", "\t# pink 300 300"]
  var lines: List<Text> = ["cue 99 99", "red 500 99", "blue 300 99", "table 900 900", "diameter 50"]
  rng.shuffle(edit lines)

  var text = ""
  for line in lines {
    text.add("{line}{comments[rng.below(comments.size)]}{line_ends[rng.below(line_ends.size)]}")
  }

  expect parse(text, :ball("red")) == parse(lines.join("\n"), :ball("red"))
  expect refusal("{text}pink 300 100") == "6: pink overlaps blue"
}

fn one_of(edit rng: random.Rng, choices: [Str]) -> Text { choices[rng.below(choices.size)] }

// The line is built from its parts, so the test knows what it is without reading it.
test "a line that starts with # is refused just if it reads as a numbered ball" (seed: u64) {
  var rng = random.new(seed)
  is_numbered = each(true, false)
  (field_count, has_other_field) = (each(0..4), each(false, true))
  label = if is_numbered {
    one_of(edit rng, ["8", "0", "15", "007", "99999999999999999999"])
  } else {
    one_of(edit rng, ["", " 8", "blue", "8a", "a8", "-8", "#8", "8#", "8.", "٨"])
  }

  whole_numbers = ["900", "0", "-1000", "+5", "0012", "1000001", "-99999999999999999999"]
  var fields = List.filled_by(field_count, _ => one_of(edit rng, whole_numbers))
  if has_other_field {
    other = one_of(edit rng, ["shot", "1.5", "-", "+-5", "9mm", "1,000"])
    fields.insert(rng.below(field_count + 1), other)
  }

  var line = "{one_of(edit rng, ["", " ", "\t "])}#{label}"
  for field in fields { line.add("{one_of(edit rng, [" ", "   ", "\t"])}{field}") }
  line.add(one_of(edit rng, ["", " ", "#", "# 5", " # by the rail", " #9 1 2"]))

  var lines: List<Text> = ["cue 0 0", "red 500 0"]
  at = rng.below(3)
  lines.insert(at, line)
  text = one_of(edit rng, ["", "\u{feff}"]) + lines.join(one_of(edit rng, ["\n", "\r\n", "\r"]))
  if is_numbered and field_count == 2 and not has_other_field {
    expect refusal(text)
      == "{at + 1}: `#{label}` is unclear: write `{label}` for a ball, or `# {label}` for a comment"
  } else {
    expect parse(text, :ball("red")) == parse("cue 0 0\nred 500 0", :ball("red"))
  }
}

test "the default is snooker balls with no cushions" {
  position = parse("cue -1000000 0\nred 1000000 0", :ball("red"))
  expect position.layout.diameter == 5250
  expect position.layout.bounds is none
}

test "overlaps are refused, whichever balls they're between" {
  expect refusal("cue 0 0\nred 52 0") == "1: cue overlaps red"
  expect refusal("cue 0 0\nred 53 0") == "accepted"
  expect refusal("cue 0 0\nred 53 0\ndiameter 57.15") == "1: cue overlaps red"
  expect refusal("cue 0 0\nred 500 0\nblue 900 0\npink 900 52") == "4: pink overlaps blue"
}

// On so small a table, balls often touch each other or a cushion exactly, or miss by a hair.
test "a file is refused just if a ball has no room, and otherwise every ball is kept" (seed: u64) {
  var rng = random.new(seed)
  diameter = 100 * (2 + rng.below(4)) + rng.below(3) - 1
  names = ["cue", "red", "blue", "pink"].first_items(2 + rng.below(3))
  balls =
    names.map(name => Ball { name, center: Point { x: 1 + rng.below(15), y: 1 + rng.below(11) } })
  var lines = balls.map(ball => "{ball.name} {ball.center.x} {ball.center.y}")
  lines.extend(["table 16 12", "diameter {diameter / 100}.{(diameter % 100).zero_pad(2)}"])
  rng.shuffle(edit lines)

  var has_room = true
  for index, ball in balls {
    (x, y) = (ball.center.x, ball.center.y)
    if [x, 16 - x, y, 12 - y].any(margin => 200 * margin < diameter) { has_room = false }
    for other in balls[..index] {
      (across, up) = (100 * (x - other.center.x), 100 * (y - other.center.y))
      if across * across + up * up < diameter * diameter { has_room = false }
    }
  }

  expect (refusal(lines.join("\n")) == "accepted") == has_room
  if not has_room { return }
  position = parse(lines.join("\n"), :ball("red"))
  expect position.layout.diameter == diameter
  expect position.cue == balls[0].center and position.targets == [balls[1]]
  expect position.others.sorted_by(ball => ball.name[..]) == balls[2..]
}

test "a ball in a cushion is refused" {
  expect refusal("table 900 900\ncue 26 99\nred 500 99") == "2: cue isn't inside the cushions"
  expect refusal("table 900 900\ncue 27 99\nred 500 874") == "3: red isn't inside the cushions"
}

test "the cue ball and the target have to be there, once each" {
  expect refusal("") == "no ball is named cue"
  expect refusal("cue 0 0\nblue 500 0") == "no ball is named red"
  expect refusal("cue 0 0\nred 500 0", "cue") == "the cue ball can't be the target"
  expect refusal("cue 0 0\nred 500 0\nred 900 0") == "3: red is given twice"
  expect refusal("cue 0 0\ncue 500 0") == "2: cue is given twice"
}

test "a number is never rounded, and has to be in range" {
  point = each("1.5 0", "0", "0 0 0", "x 0", "1000001 0", "0 -1000001", "0 99999999999999999999")
  expect refusal("cue {point}").starts_with("1: expected `cue X Y`")
}

test "a bad diameter is refused" {
  diameter = each("", "0", "-52", "52.387", "1000.01", "52 5", "wide")
  expect refusal("diameter {diameter}").starts_with("1: expected `diameter MM`")
}

test "a bad table is refused" {
  expect refusal("table {each("900", "0 900", "900 1.5")}").starts_with("1: expected `table ")
}

test "a name can't spoil the picture" {
  expect refusal("r{each("\u{fffe}", "\u{ffff}")} 0 0")
    == "1: a name can't have a control character"
}

// A phone adds the capital, joining two files leaves the mark, and a web page gives the space.
test "a table line is never taken for a ball" {
  word = each("Table", "\u{feff}table", "\u{a0}table")
  expect refusal("cue 0 0\nred 500 0\n{word} 900 900")
    == "3: expected `table`, in lower case and with no hidden characters"
}

// The word as a reader would still see it, with capitals, invisible marks and spaces at its ends.
fn disguised(word: Str, seed: u64) -> Text {
  var rng = random.new(seed)
  marks = ["", "", "", "\u{feff}", "\u{200b}", "\u{200d}", "\u{2060}", "\u{ad}"]
  spaces = ["", "", "\u{a0}", "\u{2003}", "\u{3000}", "\u{feff}\u{a0}"]
  var text = "{spaces[rng.below(spaces.size)]}"
  for letter in word.chars {
    text.add(if rng.below(4) == 0 { "{letter}".upper_ascii() } else { "{letter}" })
    text.add(marks[rng.below(marks.size)])
  }

  text + spaces[rng.below(spaces.size)]
}

test "what reads as a keyword never names an object ball" (seed: u64) {
  keyword = each("cue", "table", "diameter")
  word = disguised(keyword, seed)
  if word != keyword {
    expect refusal("cue 99 99\nred 500 99\n{word} 900 900")
      == "3: expected `{keyword}`, in lower case and with no hidden characters"
  }
}

test "any other word names a ball, just as it's spelled, unless some of it is unseen" (seed: u64) {
  word = disguised(each("red", "cue2", "tables", "stable", "grün"), seed)
  if word.chars.first_where(c => is_listed_as_unseen(Int(c))) is some(unseen) {
    expect refusal("cue 0 0\n{word} 500 0", word)
      == "2: a name can't have the unseen character U+{Int(unseen).hex(4).upper_ascii()}"
  }

  name = unicode.split_where(word, c => is_listed_as_unseen(Int(c))).join("")
  expect parse("cue 0 0\n{name} 500 0", :ball(name)).targets.map(ball => ball.name) == [name]
}

// White_Space and Default_Ignorable_Code_Point, as Unicode lists them.
table is_listed_as_unseen(code: Int) -> Bool {
  0x9..=0xd or 0x20 or 0x85 or 0xa0 or 0x1680 or 0x2000..=0x200a => true
  0x2028 or 0x2029 or 0x202f or 0x205f or 0x3000 => true
  0xad or 0x34f or 0x61c or 0x115f or 0x1160 or 0x17b4 or 0x17b5 or 0x180b..=0x180f => true
  0x200b..=0x200f or 0x202a..=0x202e or 0x2060..=0x206f or 0x3164 or 0xfe00..=0xfe0f => true
  0xfeff or 0xffa0 or 0xfff0..=0xfff8 or 0x1bca0..=0x1bca3 or 0x1d173..=0x1d17a => true
  0xe0000..=0xe0fff => true
  else              => false
}

test "of all characters, a name is refused for just the unseen ones and the controls" {
  set_time_limit(120s)
  (before, after) = each(("", "blue"), ("bl", "ue"), ("blue", ""))
  for code in 0x80..=0x10ffff {
    c = Char.of(u32(code)) else continue
    if is_rare_line_end(c) { continue }
    expected = if c.is_unsafe_to_print() or code is 0xfffe | 0xffff {
      "3: a name can't have a control character"
    } else if is_listed_as_unseen(code) {
      "3: a name can't have the unseen character U+{code.hex(4).upper_ascii()}"
    } else {
      "accepted"
    }

    expect refusal("cue 0 0\nred 500 0\n{before}{c}{after} 0 500") == expected
  }
}

test "a name with several faults is refused for a control character, then for a keyword" {
  expect refusal("{each("\u{200b}red\u{1b}", "Table\u{202e}")} 0 0")
    == "1: a name can't have a control character"
  expect refusal("cue 0 0\ncue\u{200b} 0 0")
    == "2: expected `cue`, in lower case and with no hidden characters"
}

test "a name can't send commands to the terminal" {
  expect refusal("r\u{1b}[2J 0 0") == "1: a name can't have a control character"
}

test "damaged input is read or refused, and never panics" (place: u8, piece: Text) {
  text = "diameter 52.5\ntable 900 900\ncue 99 99\nred 500 99\n"
  at = Int(place) % text.size
  _ = refusal("{text[..at]}{piece}{text[at + 1..]}")
}

// The names of the balls on, or else the refusal. Spaces separate the names.
fn put_on(words: Str, names: Str) -> Text {
  var text = "cue 0 0"
  for index, name in names.words().list() { text.add("\n{name} {100 * (index + 1)} 0") }
  position = parse(text, :any_of(words)) catch e { return e.message }
  position.targets.map(ball => ball.name).join(" ")
}

test "a word puts on the ball with its name, and those that add only digits to it" {
  expect put_on("red", "red07 reds red red1x Red1 red-1 red٣ bred2 red10") == "red07 red red10"
  expect put_on("r2d", "r2d r2d2 r2") == "r2d r2d2"
  expect put_on("grün", "grün1 grun2") == "grün1"
}

test "a word that ends in a digit puts on just one ball" {
  expect put_on("1,2", "10 2 1 21") == "2 1"
  expect put_on("red1", "red10 red1") == "red1"
  expect put_on("red1", "red10") == "`red1` puts no ball on"
}

test "a ball that's put on twice counts once, and keeps its place in the file" {
  expect put_on("pink,red2,red,pink", "red1 blue red2 pink") == "red1 red2 pink"
}

test "an empty word, cue, and a word that puts no ball on are refused" {
  expect put_on(each("", ",", "red,", ",red", "red,,1"), "red 1") == "TARGET has an empty word"
  expect put_on(each("cue", "red,cue"), "red cue1") == "the cue ball can't be on"
  expect put_on("cue1", "red cue1") == "cue1"
  expect put_on("red, pink", "red pink") == "` pink` puts no ball on"
  expect put_on("pink,red,cue,,blue,pink", "red1")
    == "`pink` puts no ball on; the cue ball can't be on; TARGET has an empty word; `blue` puts no ball on"
}

test "a single target is a whole name, even with a comma in it" {
  text = "cue 0 0\nred1 100 0\na,b 200 0"
  expect refusal(text, "red") == "no ball is named red"
  expect parse(text, :ball("a,b")).targets.map(ball => ball.name) == ["a,b"]
}

test "the balls on are those whose names are words, with or without their last digits" (seed: u64) {
  var rng = random.new(seed)
  pieces = ["r", "é", "0", "19"]
  drawn =
    List.filled_by(15, _ => List.filled_by(1 + rng.below(3), _ => pieces[rng.below(4)]).join(""))
  (words, names) = (drawn[..1 + rng.below(3)], Set.of(drawn[3..]).keys())

  var expected = List<Text>(), idle = Set.of(words)
  for name in names {
    var stem = copy name
    while stem.bytes.last() is some('0'..='9') { _ = stem.pop() }
    if words.has(name) or words.has(stem) { expected.push(name) }
    idle.retain(word => word != name and word != stem)
  }

  faults = idle.map(word => "`{word}` puts no ball on")
  expect put_on(words.join(","), names.join(" "))
    == if faults.is_empty() { expected.join(" ") } else { faults.join("; ") }
}

test "balls on are refused if they overlap" {
  expect parse("cue 0 0\nred1 500 0\nred2 500 52", :any_of("red")) fails Refusal {
    line_number: 3,
    message: "red2 overlaps red1",
  }

  expect parse("cue 0 0\nred1 500 0\nred2 0 52", :any_of("red")) fails Refusal {
    line_number: 1,
    message: "cue overlaps red2",
  }
}
