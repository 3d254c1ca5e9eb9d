// snookered [OPTIONS] FILE TARGET
import cli
import io
import system
import ./diagram
import ./layout { Position }
import ./layout_file { Refusal, Target }
import ./practice { Search }
import ./practice_list
import ./report
import ./ruling

const picture_start = "<svg"

// Says which straight shots reach the ball named TARGET before they touch any other.
// FILE has a line such as `red 1500 930` for each ball, in whole millimeters. One is named `cue`.
data Options {
  file: cli.FileOrDash,  // the recorded positions, or - for standard input
  target_text: Text,     // the name of the ball to hit
  // TARGET lists the balls on, such as red,pink, where red gives red1, red2 and so on
  is_any: Bool,
  count: practice.Count = 3,        // how many practice positions to list at each difficulty
  within: practice.Distance = 300,  // how far from the cue ball to look for them
  step: practice.Distance = 25,     // the spacing of the grid that they're on
  // round each to multiples of this, up to --step, if it keeps its access and has room
  round: practice.Distance?,
  svg: cli.File?,  // also draw the whole position to scale, in this file
} where (round else step) <= step, "--round can't be more than --step"

Options is cli.Cli {
  file as "FILE",
  target_text as "TARGET",
  is_any as "--any",
  count as "--count N",
  within as "--within MM",
  step as "--step MM",
  round as "--round MM"
}

fn Options.target(self) -> Target {
  if @is_any { :any_of(@target_text) } else { :ball(@target_text) }
}

fn Options.search(self) -> Search { Search { within: @within, step: @step, count: @count } }

type Failure =
  | refused(Refusal)
  | read_failed(io.Error)
  | write_failed(io.Error)
  | would_replace_input
  | not_a_picture

// The picture is all that's ever saved, and only to a file that has passed the check.
claim never uses files except [files.read, io.save_or_print]
claim before io.save_or_print(out, _) { last check_replaceable(path, _) returned _ and out == path }

fn run(options: Options) {
  input = read_input(options.file)
  target = options.target()
  position = parse_position(input, target)

  // The search can take minutes, so a file that can't be replaced is refused before it starts.
  if options.svg is some(file) { check_replaceable(file.path(), input) }

  ranked = ruling.ranked(position)
  list = practice_list.of(position, options.search(), options.round)
  if options.svg is some(file) {
    save_picture(file.path(), diagram.draw(position, ranked, list.drills), input)
  }

  print_report(report.of(target, position, ranked, list))
}

fn read_input(file: cli.FileOrDash) -> List<u8> {
  io.reader_or_stdin(file.path()).read_all() catch e { fail Failure.read_failed(e) }
}

fn parse_position(input: [u8], target: Target) -> Position {
  text = input.utf8()
    else fail Failure.refused(Refusal { line_number: none, message: "the input isn't UTF-8 text" })
  layout_file.parse(text, target) catch e { fail Failure.refused(e) }
}

fn print_report(text: Str) {
  io.with_stdout(add => add(text)) catch e { fail Failure.write_failed(e) }
}

fn save_picture(path: Path, picture: Str, input: [u8]) {
  // Something may have been saved there during the search.
  check_replaceable(path, input)
  io.save_or_print(path, add => add(picture)) catch e { fail Failure.write_failed(e) }
}

fn check_replaceable(path: Path, input: [u8]) {
  is_input = holds(path, input) catch e { fail Failure.write_failed(e) }
  if is_input { fail Failure.would_replace_input }

  is_free = is_free_for_picture(path) catch e { fail Failure.write_failed(e) }
  if not is_free { fail Failure.not_a_picture }
}

// Nothing but an earlier picture would be lost. Standard output may lead to an ordinary file, but
// it's only added to.
fn is_free_for_picture(path: Path) -> Bool {
  if path.display()[..] is "/dev/stdout" | "/dev/fd/1" | "/proc/self/fd/1" { return true }
  stat = io.stat(path) else return true
  if stat.kind is not :file or stat.size == 0 { return true }
  io.open(path).read_exact(0, picture_start.size) is some(start) and start == picture_start.bytes
}

// A pipe doesn't say which file it's fed from, so the input is known by its bytes and not its name.
fn holds(path: Path, input: [u8]) -> Bool {
  stat = io.stat(path) else return false
  stat.kind is :file and stat.size == input.size and io.read(path) == input
}

fn complain(exit_code: u8, message: Str) -> u8 {
  io.report(exit_code, "snookered: {system.unquoted_line(message)}")
}

pub fn main() -> u8 {
  options = cli.read<Options>("snookered") catch e { return cli.report(e) }
  run(options) catch failure {
    return match failure {
      :refused(Refusal { line_number: some(line), message }) =>
        complain(1, "line {line}: {message}")
      :refused(refusal) => complain(1, refusal.message)
      :read_failed(e) => complain(2, "{e}")
      :would_replace_input =>
        complain(2, "--svg names the input file, or a copy of it, which isn't a picture")
      :not_a_picture => complain(2, "--svg names a file that isn't a picture")
      :write_failed(e) => complain(3, "couldn't write: {e}")
    }
  }

  0
}
