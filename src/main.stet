// snookered [OPTIONS] FILE TARGET
import cli
import io
import system
import ./diagram
import ./layout_file { Refusal }
import ./practice
import ./report
import ./sketch
import ./view

// Says which straight shots reach the ball named TARGET before they touch any other.
// FILE has a line such as `red 1500 930` for each ball, in whole millimeters. One is named `cue`.
data Options {
  file: cli.FileOrDash,             // the recorded positions, or - for standard input
  target: Text,                     // the name of the ball to hit
  count: practice.Count = 3,        // how many practice positions to list at each difficulty
  within: practice.Distance = 300,  // how far from the cue ball to look for them
  step: practice.Distance = 25,     // the spacing of the grid that they're on
  svg: cli.File?,                   // also draw the whole position to scale, in this file
}

Options is cli.Cli {
  file as "FILE",
  target as "TARGET",
  count as "--count N",
  within as "--within MM",
  step as "--step MM"
}

type Failure =
  | refused(Refusal)
  | read_failed(io.Error)
  | write_failed(io.Error)
  | would_replace_input

fn run(options: Options) {
  input = io.reader_or_stdin(options.file.path()).read_all() catch e { fail Failure.read_failed(e) }
  text = input.utf8()
    else fail Failure.refused(Refusal { line_number: none, message: "the input isn't UTF-8 text" })
  position = layout_file.parse(text, options.target) catch e { fail Failure.refused(e) }

  if options.svg is some(file) {
    is_input = holds(file.path(), input) catch e { fail Failure.write_failed(e) }
    if is_input { fail Failure.would_replace_input }
  }

  seen = view.of(position)
  search = practice.Search { within: options.within, step: options.step, count: options.count }
  drills = practice.drills(position, search)

  if options.svg is some(file) {
    picture = diagram.draw(position, seen, drills)
    io.save_or_print(file.path(), add => add(picture)) catch e { fail Failure.write_failed(e) }
  }

  var output = report.verdict(options.target, seen)
  output.add("\n{sketch.draw(position, seen)}")
  if search.count > 0 {
    output.add("\n{report.practice_list(drills, position.cue, search)}")
  }

  io.with_stdout(add => add(output)) catch e { fail Failure.write_failed(e) }
}

// A pipe doesn't say which file it's fed from, so the input is known by its bytes and not its name.
fn holds(path: Path, input: [u8]) -> Bool {
  stat = io.stat(path) else return false
  stat.kind is :file and stat.size == input.size and io.read(path) == input
}

fn complain(exit_code: u8, message: Str) -> u8 {
  io.report(exit_code, "snookered: {system.unquoted_line(message)}")
}

fn main() -> u8 {
  options = cli.read<Options>("snookered") catch e { return cli.report(e) }
  run(options) catch failure {
    return match failure {
      :refused(Refusal { line_number: some(line), message }) =>
        complain(1, "line {line}: {message}")
      :refused(refusal) => complain(1, refusal.message)
      :read_failed(e) => complain(2, "{e}")
      :would_replace_input => complain(2, "--svg names the input file, or a copy of it")
      :write_failed(e) => complain(3, "couldn't write: {e}")
    }
  }

  0
}
