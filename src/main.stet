// temari PATTERN FOLDER
import cli
import io
import system
import ./length
import ./pattern_file
import ./report
import ./sheets
import ./temari { NoRoom, Temari }

// Stitches a temari ball from a pattern, draws it, and reports its rounds and thread.
data Options {
  pattern: cli.File,  // the ball, its division and its bands
  folder: cli.File,   // where to save the pictures
}

Options is cli.Cli { pattern as "PATTERN", folder as "FOLDER" }

table Failure | exit_code: u8 {
  bad_pattern | 1
  bad_input   | 2
  lost_output | 3
}

fn complain(failure: Failure, message: Str) -> u8 {
  io.report(failure.exit_code, "temari: {system.unquoted_line(message)}")
}

fn describe(problem: NoRoom) -> Text {
  room = length.in_millimeters(problem.room)
  "band {problem.band} has no room for a round: it reaches a {problem.limit.label} point at {room}"
}

fn save_pictures(ball: Temari, folder: Path) {
  io.make_folders(folder)
  for sheet in sheets.all(ball) { io.save("{folder}/{sheet.file_name}", sheet.svg) }
}

fn main() -> u8 {
  options = cli.read<Options>("temari") catch e { return cli.report(e) }
  text = io.read_text(options.pattern.path()) catch e { return complain(:bad_input, "{e}") }
  pattern = pattern_file.parse(text) catch e { return complain(:bad_pattern, e.message) }
  ball = temari.stitch(pattern) catch e { return complain(:bad_pattern, describe(e)) }
  save_pictures(ball, options.folder.path()) catch e { return complain(:lost_output, "{e}") }
  io.write_stdout(report.text(ball)) catch e { return complain(:lost_output, "{e}") }
  0
}
