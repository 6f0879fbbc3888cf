// Tests mistakes in a pattern or a command line, which exit with 1 or 2.
import server/scenarios { CommandResult, read_file, run_command, write_file }
import ./main {
  crimson_faces, has_no_pictures, refusal, saved_files, two_bands, unfinished_squares, with_pattern,
}
import ./samples { starflower }

// There's room for 500 rounds around each of 20 centers.
const fine_triangles = """
  circumference 30cm
  division C10
  thread 0.02mm
  band a
  shape triangle
  around 6-way
  toward 10-way
  start 7.41mm
  colors red

  """

fn too_many(polygons: Int) -> CommandResult {
  refusal(
    1,
    "the pattern has {polygons} polygons, and a ball may have at most 10000:"
      + " check 'thread' and 'circumference'",
  )
}

fn too_long(band: Str, round: Int, centimeters: Int) -> CommandResult {
  refusal(
    1,
    "round {round} of band {band} needs a piece of {centimeters} cm by itself:"
      + " give the ball a longer 'needleful'",
  )
}

test "a wrong command line or a missing pattern exits with 2" with scenarios {
  with_pattern(two_bands, () => {
    expect run_command("absent out") == refusal(2, "\"absent\": no such file or folder")
    expect has_no_pictures("out")
    expect run_command("").exit_code == 2
    expect run_command("--help").stdout.contains("usage")
  })
}

test "a mistake in the pattern exits with 1" with scenarios {
  with_pattern(two_bands.replace("1mm", "0mm"), () => {
    expect run_command("pattern out") == refusal(1, "line 3: thread can't be zero")
    expect read_file("out/north.svg") is none
  })
}

test "a line of colors that looks like a comment exits with 1" with scenarios {
  ball = "{unfinished_squares}  rounds 4\n"
  (pattern, line, color) = each(
    ("{ball}  colors #1d3557*2\n    #61a5c2*2\n", 10, "#61a5c2"),
    ("#F4A6B8 ivory\n{ball}  colors crimson\n", 1, "#F4A6B8"),
  )

  with_pattern(pattern, () => {
    advice = "a list of colors goes on one line, and a space after the # makes a comment"
    expect run_command("pattern out") == refusal(1, "line {line}: '{color}' is a color: {advice}")
    expect has_no_pictures("out")
  })
}

test "a band that starts beyond its limit exits with 1" with scenarios {
  with_pattern(two_bands.replace("32mm", "40mm"), () => {
    expect run_command("pattern out")
      == refusal(1, "band squares has no room for a round: it reaches a 4-way point at 35.264 mm")
    expect read_file("out/north.svg") is none
  })
}

test "the finest thread is stitched, and one that's lost in rounding error is refused"
    with scenarios {
  rest = "division C10\nthread 0.001mm\nband a\nshape hexagon\naround 6-way\ncolors red\nrounds 2"
  with_pattern("circumference 10000cm\n{rest}", () => {
    expect run_command("pattern out").exit_code == 0
    for size in ["10000.0001cm", "900000000000000cm"] {
      write_file("pattern", "circumference {size}\n{rest}")
      expect run_command("pattern out")
        == refusal(1, "the thread is too fine to tell its edges apart on a ball this large")
    }
  })
}

test "a ball of just over 10000 polygons exits with 1" with scenarios {
  decagons = "band b\nshape decagon\naround 10-way\nstart 1mm\nrounds 2\ncolors white"
  with_pattern("{fine_triangles}rounds 499\n{decagons}", () => {
    expect run_command("pattern out") == too_many(10_004)
    expect has_no_pictures("out")
  })
}

test "a slip in the thread's width is refused, and the last ball's pictures are kept"
    with scenarios {
  with_pattern(two_bands, () => {
    expect run_command("pattern out").exit_code == 0
    before = saved_files("out")
    write_file("pattern", starflower.replace("0.7mm", "0.007mm"))
    expect run_command("pattern out") == too_many(45_492)
    expect saved_files("out") == before
  })
}

test "any other mistake is told before the number of polygons" with scenarios {
  (line, message) = each(
    ("start 40mm", "band b has no room for a round: it reaches a 4-way point at 25.371 mm"),
    ("rounds 0", "line 14: '0' isn't a number of rounds, which starts at 1"),
  )

  too_large = fine_triangles.replace("0.02mm", "0.002mm")
  with_pattern("{too_large}band b\nshape decagon\naround 10-way\ncolors white\n{line}", () => {
    expect run_command("pattern out") == refusal(1, message)
  })
}

test "a round that's longer than the needleful is only a mistake on a worksheet" with scenarios {
  with_pattern(crimson_faces, () => {
    plain = run_command("pattern kept")
    before = saved_files("kept")
    write_file("pattern", "needleful 28cm\nwrap red\n" + crimson_faces)
    expect run_command("pattern out --worksheet") == too_long("faces", 7, 29)
    expect run_command("pattern kept --worksheet") == too_long("faces", 7, 29)
    expect has_no_pictures("out") and saved_files("kept") == before
    expect run_command("pattern out") == CommandResult { stdout: plain.stdout }
  })
}

test "the round that's named is the first in stitching order" with scenarios {
  (line, expected) = each(("", too_long("faces", 7, 29)), ("together", too_long("wide", 2, 29)))
  wide = "band wide\nshape square\naround 8-way\ntoward 6-way\nstart 25mm\ncolors red\n{line}"
  with_pattern("needleful 28cm\n{crimson_faces}{wide}", () => {
    expect run_command("pattern out --worksheet") == expected
  })
}

test "too many polygons are told before a short needleful" with scenarios {
  with_pattern("needleful 1cm\n" + fine_triangles.replace("7.41mm", "7.39mm"), () => {
    expect run_command("pattern out --worksheet") == too_many(10_020)
  })
}

test "the longest bites and tails are refused with their true length" with scenarios {
  with_pattern("bite 900000000000000cm\ntail 900000000000000cm\n{crimson_faces}", () => {
    expect run_command("pattern out --worksheet") == too_long("faces", 1, 5_400_000_000_000_015)
  })
}
