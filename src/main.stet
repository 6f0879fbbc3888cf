// temari PATTERN
import cli
import io
import system
import ./length
import ./pattern_file { Mistake }
import ./report
import ./temari { NoRoom, Temari }

// Stitches a temari ball from a pattern, and reports its rounds and thread.
data Options {
  pattern: cli.File,  // the ball, its division and its bands
}

Options is cli.Cli { pattern as "PATTERN" }

table Failure | exit_code: u8 {
  bad_pattern | 1
  bad_input   | 2
  lost_output | 3
}

fn complain(failure: Failure, message: Str) -> u8 {
  io.report(failure.exit_code, "temari: {system.unquoted_line(message)}")
}

fn describe(problem: NoRoom) -> Text {
  room = length.in_millimeters(problem.room)
  "band {problem.band} has no room for a round: it reaches a {problem.limit.label} point at {room}"
}

fn main() -> u8 {
  options = cli.read<Options>("temari") catch e { return cli.report(e) }
  text = io.read_text(options.pattern.path()) catch e { return complain(:bad_input, "{e}") }
  pattern = pattern_file.parse(text) catch e { return complain(:bad_pattern, e.message) }
  ball = temari.stitch(pattern) catch e { return complain(:bad_pattern, describe(e)) }
  io.write_stdout(report.text(ball)) catch e { return complain(:lost_output, "{e}") }
  0
}
