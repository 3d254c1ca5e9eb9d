// snookered [OPTIONS] FILE TARGET
import cli
import io
import system
import ./diagram
import ./layout_file { Refusal, Target }
import ./practice
import ./practice_list
import ./report
import ./ruling

const picture_start = "<svg"

// Says which straight shots reach the ball named TARGET before they touch any other.
// FILE has a line such as `red 1500 930` for each ball, in whole millimeters. One is named `cue`.
data Options {
  file: cli.FileOrDash,  // the recorded positions, or - for standard input
  target: Text,          // the name of the ball to hit
  // TARGET lists the balls on, such as red,pink, where red gives red1, red2 and so on
  is_any: Bool,
  count: practice.Count = 3,        // how many practice positions to list at each difficulty
  within: practice.Distance = 300,  // how far from the cue ball to look for them
  step: practice.Distance = 25,     // the spacing of the grid that they're on
  // round each to multiples of this, up to --step, if it keeps its access and has room
  round: practice.Distance?,
  svg: cli.File?,  // also draw the whole position to scale, in this file
} where (round else step) <= step, "--round can't be more than --step"

Options is cli.Cli {
  file as "FILE",
  target as "TARGET",
  is_any as "--any",
  count as "--count N",
  within as "--within MM",
  step as "--step MM",
  round as "--round MM"
}

type Failure =
  | refused(Refusal)
  | read_failed(io.Error)
  | write_failed(io.Error)
  | would_replace_input
  | not_a_picture

// The picture is all that's ever saved, and only to a file that has passed the check.
claim never uses files except [files.read, io.save_or_print]
claim before io.save_or_print(out, _) { last check_replaceable(path, _) returned _ and out == path }

fn run(options: Options) {
  input = io.reader_or_stdin(options.file.path()).read_all() catch e { fail Failure.read_failed(e) }
  text = input.utf8()
    else fail Failure.refused(Refusal { line_number: none, message: "the input isn't UTF-8 text" })
  target: Target = if options.is_any { :any_of(options.target) } else { :ball(options.target) }
  position = layout_file.parse(text, target) catch e { fail Failure.refused(e) }

  if options.svg is some(file) { check_replaceable(file.path(), input) }

  ranked = ruling.ranked(position)
  search = practice.Search { within: options.within, step: options.step, count: options.count }
  list = practice_list.of(position, search, options.round)
  if options.svg is some(file) {
    picture = diagram.draw(position, ranked, list.drills)

    // The search can take minutes, and something may have been saved there since.
    path = file.path()
    check_replaceable(path, input)
    io.save_or_print(path, add => add(picture)) catch e { fail Failure.write_failed(e) }
  }

  output = report.of(target, position, ranked, list)
  io.with_stdout(add => add(output)) catch e { fail Failure.write_failed(e) }
}

fn check_replaceable(path: Path, input: [u8]) {
  is_input = holds(path, input) catch e { fail Failure.write_failed(e) }
  if is_input { fail Failure.would_replace_input }

  is_free = is_free_for_picture(path) catch e { fail Failure.write_failed(e) }
  if not is_free { fail Failure.not_a_picture }
}

// Nothing but an earlier picture would be lost. Standard output may lead to an ordinary file, but
// it's only added to.
fn is_free_for_picture(path: Path) -> Bool {
  if path.display()[..] is "/dev/stdout" | "/dev/fd/1" | "/proc/self/fd/1" { return true }
  stat = io.stat(path) else return true
  if stat.kind is not :file or stat.size == 0 { return true }
  io.open(path).read_exact(0, picture_start.size) is some(start) and start == picture_start.bytes
}

// A pipe doesn't say which file it's fed from, so the input is known by its bytes and not its name.
fn holds(path: Path, input: [u8]) -> Bool {
  stat = io.stat(path) else return false
  stat.kind is :file and stat.size == input.size and io.read(path) == input
}

fn complain(exit_code: u8, message: Str) -> u8 {
  io.report(exit_code, "snookered: {system.unquoted_line(message)}")
}

pub fn main() -> u8 {
  options = cli.read<Options>("snookered") catch e { return cli.report(e) }
  run(options) catch failure {
    return match failure {
      :refused(Refusal { line_number: some(line), message }) =>
        complain(1, "line {line}: {message}")
      :refused(refusal) => complain(1, refusal.message)
      :read_failed(e) => complain(2, "{e}")
      :would_replace_input =>
        complain(2, "--svg names the input file, or a copy of it, which isn't a picture")
      :not_a_picture => complain(2, "--svg names a file that isn't a picture")
      :write_failed(e) => complain(3, "couldn't write: {e}")
    }
  }

  0
}
