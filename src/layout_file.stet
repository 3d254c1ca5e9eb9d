// Reads the file in which a coach records a position, and finds the balls that TARGET puts on.
// README.md describes both.
import unicode
import ./layout {
  Ball, Coordinate, Diameter, Layout, Length, Millimeters, Misplaced, Name, Point, Position, Table,
}

const snooker_diameter = 5250

// TARGET as it was typed.
pub type Target =
  | ball(name: Text)
  | any_of(words: Text)  // with --any, and commas between the words

pub data Refusal { line_number: Int?, message: Text }

// Why a line is refused. `parse` adds its number.
data BadLine { message: Text }

data BallLine { line_number: Int, ball: Ball }

// What the lines say. Nothing is placed until all are read, so they can come in any order.
data Draft {
  diameter: Diameter = snooker_diameter,
  bounds: Table? = none,
  cue: BallLine? = none,
  balls: List<BallLine> = [],
  first_words: Set<Text> = Set(),
}

pub fn parse(text: Str, target: Target) -> Position {
  var draft = Draft {}
  lines = text.lines().flat_map(line => unicode.split_where(line, c => is_rare_line_end(c)))
  for index, line in lines {
    line_number = index + 1
    draft.add_line(line, line_number) catch bad {
      fail Refusal { line_number, message: bad.message }
    }
  }

  cue = draft.cue else fail Refusal { line_number: none, message: "no ball is named cue" }
  names = draft.balls.map(line => line.ball.name)
  names_on = match target {
    :ball(name) => only_name(name, names)
    :any_of(words) => names_put_on(words, names)
  }

  var objects = Layout(draft.diameter, draft.bounds)
  for line in draft.balls {
    objects.place(line.ball) catch reason { fail misplaced(line, reason) }
  }

  Position(objects, cue.ball.center, names_on) catch reason { fail misplaced(cue, reason) }
}

fn only_name(target: Str, names: [Text]) -> Set<Text> {
  if target == "cue" {
    fail Refusal { line_number: none, message: "the cue ball can't be the target" }
  }

  name = names.first_where(each_one => each_one == target)
    else fail Refusal { line_number: none, message: "no ball is named {target}" }
  Set.of([name])
}

fn names_put_on(target: Str, names: [Text]) -> Set<Text> {
  var names_on = Set<Text>(), faults = Set<Text>()
  for word in target.split(',') {
    found = names.filter(name => puts_on(word, name))
    if word.is_empty() {
      faults.add("TARGET has an empty word")
    } else if word == "cue" {
      faults.add("the cue ball can't be on")
    } else if found.is_empty() {
      faults.add("`{word}` puts no ball on")
    } else {
      names_on.extend(found)
    }
  }

  if not faults.is_empty() {
    fail Refusal { line_number: none, message: faults.keys().join("; ") }
  }

  names_on
}

// So `red` puts on red and red07, but `red1` doesn't put on red10.
fn puts_on(word: Str, name: Str) -> Bool {
  rest = name.strip_prefix(word) else return false
  ends_in_digit = word.bytes.last() is some(last) and last.is_digit()
  rest.is_empty() or (not ends_in_digit and is_digits(rest))
}

// Besides LF and CR LF, an editor may start a new line at these, so a comment has to stop there.
fn is_rare_line_end(c: Char) -> Bool {
  c is '\r' | '\u{b}' | '\u{c}' | '\u{85}' | '\u{2028}' | '\u{2029}'
}

fn misplaced(line: BallLine, reason: Misplaced) -> Refusal {
  message = match reason {
    :off_table => "{line.ball.name} isn't inside the cushions"
    :overlaps(other) => "{line.ball.name} overlaps {other}"
  }

  Refusal { line_number: line.line_number, message }
}

fn Draft.add_line(edit self, line: Str, line_number: Int) {
  words = words_of(line)
  first_word = words.first() else return
  name = parse_name(first_word)
  if @first_words.has(first_word) { fail BadLine { message: "{name} is given twice" } }
  @first_words.add(first_word)

  match first_word {
    "diameter" => @diameter = parse_diameter(words[1..]) else fail BadLine {
      message: "expected `diameter MM`, from 0.01 to 1000 with at most two decimal places",
    }
    "table" => @bounds = parse_table(words[1..]) else fail BadLine {
      message: "expected `table LENGTH WIDTH`, in whole millimeters from 1 to 1000000",
    }
    else => {
      center = parse_point(words[1..]) else fail BadLine {
        message: "expected `{name} X Y`, in whole millimeters from -1000000 to 1000000",
      }

      entry = BallLine { line_number, ball: Ball { name, center } }
      if first_word == "cue" { @cue = entry } else { @balls.push(entry) }
    }
  }
}

// The words before any comment. Fails if the comment may have been meant as a ball.
fn words_of(line: Str) -> List<Str> {
  if pool_ball_number(line) is some(number) {
    fail BadLine {
      message: "`#{number}` is unclear: write `{number}` for a ball, or `# {number}` for a comment",
    }
  }

  line.cut('#').0.words().list()
}

// A word can have more than one of these faults, and then their order decides the message. A
// control character comes first, even if it's also unseen, as U+202E is. A disguised keyword comes
// next, so that `table` with a no-break space is known for a table line, and not called a name.
fn parse_name(word: Str) -> Name {
  // A name goes to a terminal, and into an SVG, which has no way to write these two.
  if word.chars.any(c => c.is_unsafe_to_print() or c is '\u{fffe}' | '\u{ffff}') {
    fail BadLine { message: "a name can't have a control character" }
  }

  // Taken for a ball's name, it would quietly lose what the line was meant to set.
  key = reading_of(word)
  if key[..] is "cue" | "table" | "diameter" and word != key {
    fail BadLine { message: "expected `{key}`, in lower case and with no hidden characters" }
  }

  if layout.first_unseen(word) is some(unseen) {
    code = Int(unseen).hex(4).upper_ascii()
    fail BadLine { message: "a name can't have the unseen character U+{code}" }
  }

  word
}

// Finds the 8 in `#8 1000 900`. Taken for a comment, such a line would quietly lose a ball.
fn pool_ball_number(line: Str) -> Str? {
  rest = try line.trim_start().strip_prefix("#")
  [number, x, y] = rest.cut('#').0.words().list() else return none
  is_ball = rest.starts_with(number) and is_digits(number) and is_whole(x) and is_whole(y)
  if is_ball { number } else { none }
}

fn is_digits(word: Str) -> Bool {
  not word.is_empty() and word.bytes.all(byte => byte.is_digit())
}

// Of any size, and with or without a sign.
fn is_whole(word: Str) -> Bool {
  is_digits(word.strip_prefix("-") else word.strip_prefix("+") else word)
}

// The word in lower case, without the characters that a reader can't see.
fn reading_of(word: Str) -> Text {
  unicode.name_key(unicode.split_where(word, c => unicode.is_default_ignorable(c)).join(""))
}

fn parse_diameter(words: [Str]) -> Diameter? {
  [word] = words else return none
  Diameter.of((try Millimeters.read(word)).units)
}

fn parse_table(words: [Str]) -> Table? {
  [length, width] = words else return none
  Table { length: try Length.of(try length.to_int()), width: try Length.of(try width.to_int()) }
}

fn parse_point(words: [Str]) -> Point? {
  [x, y] = words else return none
  Point { x: try Coordinate.of(try x.to_int()), y: try Coordinate.of(try y.to_int()) }
}
