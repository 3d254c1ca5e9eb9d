// Reads the file in which a coach records a position. README.md describes it.
import unicode
import ./layout {
  Ball, Coordinate, Diameter, Layout, Length, Millimeters, Misplaced, Point, Position, Table,
}

const snooker_diameter = 5250

pub data Refusal { line_number: Int?, message: Text }

data BallLine { line_number: Int, ball: Ball }

// What the lines say. Nothing is placed until all are read, so they can come in any order.
data Draft {
  diameter: Diameter = snooker_diameter,
  bounds: Table? = none,
  cue: BallLine? = none,
  balls: List<BallLine> = [],
  first_words: Set<Text> = Set(),
}

pub fn parse(text: Str, target: Str) -> Position {
  var draft = Draft {}
  lines = text.lines().flat_map(line => unicode.split_where(line, c => is_rare_line_end(c)))
  for index, line in lines { draft.add_line(line, index + 1) }

  cue = draft.cue else fail Refusal { line_number: none, message: "no ball is named cue" }
  if target == "cue" {
    fail Refusal { line_number: none, message: "the cue ball can't be the target" }
  }

  if not draft.balls.any(line => line.ball.name == target) {
    fail Refusal { line_number: none, message: "no ball is named {target}" }
  }

  var names_on = Set<Text>()
  names_on.add(target)

  var objects = Layout(draft.diameter, draft.bounds)
  for line in draft.balls {
    objects.place(line.ball) catch reason { fail misplaced(line, reason) }
  }

  Position(objects, cue.ball.center, names_on) catch reason { fail misplaced(cue, reason) }
}

// Besides LF and CR LF, an editor may start a new line at these, so a comment has to stop there.
fn is_rare_line_end(c: Char) -> Bool {
  c is '\r' | '\u{b}' | '\u{c}' | '\u{85}' | '\u{2028}' | '\u{2029}'
}

fn misplaced(line: BallLine, reason: Misplaced) -> Refusal {
  message = match reason {
    :off_table => "{line.ball.name} isn't inside the cushions"
    :overlaps(other) => "{line.ball.name} overlaps {other}"
  }

  Refusal { line_number: line.line_number, message }
}

fn Draft.add_line(edit self, line: Str, line_number: Int) {
  words = line.cut('#').0.words().list()
  name = words.first() else return

  // A name goes to a terminal, and into an SVG, which has no way to write these two.
  if name.chars.any(c => c.is_unsafe_to_print() or c is '\u{fffe}' | '\u{ffff}') {
    fail Refusal { line_number, message: "a name can't have a control character" }
  }

  // Taken for a ball's name, it would quietly lose what the line was meant to set.
  key = reading_of(name)
  if key[..] is "cue" | "table" | "diameter" and name != key {
    fail Refusal {
      line_number,
      message: "expected `{key}`, in lower case and with no hidden characters",
    }
  }

  if @first_words.has(name) {
    fail Refusal { line_number, message: "{name} is given twice" }
  }

  @first_words.add(name)

  match name {
    "diameter" => @diameter = parse_diameter(words[1..]) else fail Refusal {
      line_number,
      message: "expected `diameter MM`, from 0.01 to 1000 with at most two decimal places",
    }
    "table" => @bounds = parse_table(words[1..]) else fail Refusal {
      line_number,
      message: "expected `table LENGTH WIDTH`, in whole millimeters from 1 to 1000000",
    }
    else => {
      center = parse_point(words[1..]) else fail Refusal {
        line_number,
        message: "expected `{name} X Y`, in whole millimeters from -1000000 to 1000000",
      }

      entry = BallLine { line_number, ball: Ball { name, center } }
      if name == "cue" { @cue = entry } else { @balls.push(entry) }
    }
  }
}

// The word in lower case, without the characters that a reader can't see.
fn reading_of(word: Str) -> Text {
  unicode.name_key(unicode.split_where(word, c => unicode.is_default_ignorable(c)).join(""))
}

fn parse_diameter(words: [Str]) -> Diameter? {
  [word] = words else return none
  Diameter.of((try Millimeters.read(word)).units)
}

fn parse_table(words: [Str]) -> Table? {
  [length, width] = words else return none
  Table { length: try Length.of(try length.to_int()), width: try Length.of(try width.to_int()) }
}

fn parse_point(words: [Str]) -> Point? {
  [x, y] = words else return none
  Point { x: try Coordinate.of(try x.to_int()), y: try Coordinate.of(try y.to_int()) }
}
