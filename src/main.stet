// temari PATTERN FOLDER [--worksheet]
import cli
import error
import io
import system
import ./cutting { TooLong }
import ./length
import ./pattern { Pattern }
import ./pattern_file
import ./pictures
import ./report
import ./temari { NoRoom, Temari, TooManyPolygons }
import ./worksheet { Worksheet }
import ./worksheet_text

// Stitches a temari ball from a pattern, draws it, and reports its rounds and thread.
data Options {
  pattern: cli.File,  // the ball, its division and its bands
  folder: cli.File,   // where to save the pictures
  worksheet: Bool,    // also print what to mark, cut, stitch and buy
}

Options is cli.Cli { pattern as "PATTERN", folder as "FOLDER" }

table Failure | exit_code: u8 {
  bad_pattern | 1
  bad_input   | 2
  lost_output | 3
}

fn complain(failure: Failure, message: Str) -> u8 {
  io.report(failure.exit_code, "temari: {system.unquoted_line(message)}")
}

fn describe_no_room(problem: NoRoom) -> Text {
  room = length.in_millimeters(problem.room)
  "band {problem.band} has no room for a round: it reaches a {problem.limit.label} point at {room}"
}

fn describe_too_many(problem: TooManyPolygons) -> Text {
  "the pattern has {problem.count} polygons, and a ball may have at most {temari.max_polygons}:"
    + " check 'thread' and 'circumference'"
}

fn describe_too_long(pattern: Pattern, problem: TooLong) -> Text {
  round = problem.round
  "round {round.number + 1} of band {pattern.bands[round.band].name} needs a piece of"
    + " {length.in_centimeters(problem.length)} by itself: give the ball a longer 'needleful'"
}

// Replaces earlier pictures, but not a pattern that has a picture's name.
fn save_pictures(ball: Temari, folder: Path, pattern_path: Path) {
  io.make_folders(folder)
  files = pictures.all(ball)
  for file in files {
    path: Path = "{folder}/{file.name}"
    if io.is_same_file(path, pattern_path) {
      fail error.other("a picture would replace the pattern")
    }
  }

  for file in files { io.save("{folder}/{file.name}", file.svg) }
}

fn main() -> u8 {
  options = cli.read<Options>("temari") catch e { return cli.report(e) }
  text = io.read_text(options.pattern.path()) catch e { return complain(:bad_input, "{e}") }
  pattern = pattern_file.parse(text) catch e { return complain(:bad_pattern, e.message) }
  ball = temari.stitch(pattern) catch e {
    return complain(:bad_pattern, match e {
      NoRoom(problem) => describe_no_room(problem)
      TooManyPolygons(problem) => describe_too_many(problem)
    })
  }

  appendix = if options.worksheet {
    sheet = Worksheet(ball) catch e {
      return complain(:bad_pattern, describe_too_long(ball.pattern, e))
    }

    "\n" + worksheet_text.text(ball.pattern, sheet)
  } else {
    ""
  }

  save_pictures(ball, options.folder.path(), options.pattern.path()) catch e {
    return complain(:lost_output, "{e}")
  }

  io.write_stdout(report.text(ball) + appendix) catch e { return complain(:lost_output, "{e}") }
  0
}
