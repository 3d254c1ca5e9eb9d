// snookered FILE TARGET
import cli
import io
import system
import ./layout_file { Refusal }
import ./report
import ./view

// Says which straight shots reach the ball named TARGET before they touch any other.
// FILE has a line such as `red 1500 930` for each ball, in whole millimeters. One is named `cue`.
data Options {
  file: cli.FileOrDash,  // the recorded positions, or - for standard input
  target: Text,          // the name of the ball to hit
}

Options is cli.Cli { file as "FILE", target as "TARGET" }

type Failure = refused(Refusal) | read_failed(io.Error) | write_failed(io.Error)

fn run(options: Options) {
  input = io.reader_or_stdin(options.file.path()).read_all() catch e { fail Failure.read_failed(e) }
  text = input.utf8()
    else fail Failure.refused(Refusal { line_number: none, message: "the input isn't UTF-8 text" })
  position = layout_file.parse(text, options.target) catch e { fail Failure.refused(e) }

  seen = view.of(position)
  output = report.verdict(options.target, seen)
  io.with_stdout(add => add(output)) catch e { fail Failure.write_failed(e) }
}

fn complain(exit_code: u8, message: Str) -> u8 {
  io.report(exit_code, "snookered: {system.unquoted_line(message)}")
}

fn main() -> u8 {
  options = cli.read<Options>("snookered") catch e { return cli.report(e) }
  run(options) catch failure {
    return match failure {
      :refused(Refusal { line_number: some(line), message }) =>
        complain(1, "line {line}: {message}")
      :refused(refusal) => complain(1, refusal.message)
      :read_failed(e) => complain(2, "{e}")
      :write_failed(e) => complain(3, "couldn't write: {e}")
    }
  }

  0
}
