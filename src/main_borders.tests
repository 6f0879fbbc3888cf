// Tests a band's border, in the report, the worksheet and the refusals.
import server/scenarios { CommandResult, run_command }
import ./main { crimson_faces, has_no_pictures, refusal, saved_picture, with_pattern }
import ./samples { cells }

const bordered = """
  circumference 24cm
  division C8

  band faces
    shape triangle
    around 6-way
    toward 8-way
    start 5mm
    rounds 4
    colors crimson
    border gold

  """

// These squares reach their limit at 45 mm.
const cube_faces = """
  circumference 36cm
  division C8
  thread 1mm

  band faces
    shape square
    around 8-way
    toward 6-way

  """

test "a border is stitched after a band's rounds, and has its thread in the report" with scenarios {
  with_pattern(bordered, () => {
    stdout = """
      C8 ball, 240 mm around, in 0.7 mm thread

      Band   Shape       Centers  Last round  Limit        Gap  Thread
      faces  triangle  8 x 6-way           5  8-way  15.009 mm  2.71 m

      No threads cross.

      Color      Thread
      goldenrod  2.16 m
      crimson    2.06 m
      gold       0.65 m
      Total      4.87 m

      """
    expect run_command("pattern out") == CommandResult { stdout }
  })
}

test "a border is among the rounds that are told, and those that were asked for" with scenarios {
  // The faces have room for 11 rounds.
  (line, told) = each(
    ("rounds 8", "9"),
    ("rounds 10", "11"),
    ("rounds 11", "11 of 12"),
    ("rounds 9223372036854775807", "11 of 9223372036854775808"),
    ("", "11"),
  )

  with_pattern(crimson_faces.replace("rounds 8", line) + "border gold", () => {
    expect cells(run_command("pattern out").stdout)[3][3] == told
    expect saved_picture("north").lines().last() == "faces | {told}"
  })
}

test "a border takes the place of the last round that was asked for, if that fills the room"
    with scenarios {
  with_pattern(cube_faces + "start 41mm\nrounds 4\ncolors crimson\nborder gold", () => {
    stdout = """
      C8 ball, 360 mm around, in 1 mm thread

      Band   Shape     Centers  Last round  Limit   Gap  Thread
      faces  square  6 x 8-way      4 of 5  6-way  0 mm  6.59 m

      No threads cross.

      Color      Thread
      goldenrod  3.24 m
      crimson    4.91 m
      gold       1.69 m
      Total      9.83 m

      """
    expect run_command("pattern out") == CommandResult { stdout }
  })
}

test "a band with room for one round is all border" with scenarios {
  with_pattern(cube_faces + "start 44mm\ncolors crimson\nborder gold", () => {
    stdout = """
      C8 ball, 360 mm around, in 1 mm thread

      Band   Shape     Centers  Last round  Limit   Gap  Thread
      faces  square  6 x 8-way           1  6-way  0 mm  1.69 m

      No threads cross.

      Color      Thread
      goldenrod  3.24 m
      gold       1.69 m
      Total      4.93 m

      """
    expect run_command("pattern out") == CommandResult { stdout }
  })
}

test "a border has its own step on the worksheet" with scenarios {
  pattern = """
    circumference 30cm
    division C10

    band petals
      shape pentagon
      around 10-way
      toward 6-way
      border #1d3557
      start 8mm
      rounds 5
      colors ivory pink*2
    """
  with_pattern(pattern, () => {
    stdout = """
      C10 ball, 300 mm around, in 0.7 mm thread

      Band    Shape         Centers  Last round  Limit        Gap  Thread
      petals  pentagon  12 x 10-way           6  6-way  14.231 mm  5.21 m

      No threads cross.

      Color      Thread
      goldenrod  4.50 m
      ivory      1.62 m
      pink       2.58 m
      #1d3557    1.02 m
      Total      9.71 m

      From    To      Distance
      10-way  10-way   52.9 mm
      10-way  6-way    31.1 mm
      10-way  4-way    26.4 mm
      6-way   4-way    17.4 mm

      Guide circles: 15 x 40 cm of goldenrod
      Stitch counterclockwise. Take the centers from north to south, and then eastward.
      Pin two neighboring 10-way points as north and home.
      Eastward begins at the line from north through home to south. A center on it comes first.

      Step  Band    Round  Color           Cut  To 10-way  To 6-way  To 4-way  Passes
         1  petals      1  ivory    12 x 18 cm          -   10.3 mm         -  -
         2  petals      2  pink     12 x 26 cm          -   11.1 mm         -  -
         3  petals      3  pink              -          -   12.0 mm         -  -
         4  petals      4  ivory    12 x 19 cm          -   12.8 mm         -  -
         5  petals      5  pink     12 x 19 cm          -   13.7 mm         -  -
         6  petals      6  #1d3557  12 x 20 cm          -   14.5 mm         -  -

      Color      Pieces   To buy
      goldenrod      15   6.00 m
      ivory          24   4.44 m
      pink           24   5.40 m
      #1d3557        12   2.40 m
      Total          75  18.24 m

      """
    expect run_command("pattern out --worksheet") == CommandResult { stdout }
  })
}

test "a border takes its turn by its number, among bands that are together" with scenarios {
  pattern = """
    circumference 28cm
    division C8
    thread 1mm

    band squares
      shape square
      around 8-way
      toward 4-way
      start 19mm
      rounds 2
      colors navy
      border white

    band triangles
      shape triangle
      around 6-way
      toward 8-way
      start 14mm
      rounds 4
      colors orange*2 tomato*2
      border black
      together

    band eyes
      shape diamond
      around 4-way
      start 2mm
      rounds 1
      colors teal
    """
  with_pattern(pattern, () => {
    stdout = """
      C8 ball, 280 mm around, in 1 mm thread

      Band       Shape        Centers  Last round  Limit        Gap  Thread
      squares    square     6 x 8-way           3  4-way   5.427 mm  2.69 m
      triangles  triangle   8 x 6-way           5  8-way   8.427 mm  5.98 m
      eyes       diamond   12 x 4-way           1  8-way  20.333 mm  0.26 m

      Later thread  Earlier thread  Crosses over  Passes under
      squares       triangles                144             0
      triangles     squares                  576             0

      Color       Thread
      goldenrod   2.52 m
      navy        1.76 m
      orange      2.23 m
      white       0.93 m
      tomato      2.45 m
      black       1.31 m
      teal        0.26 m
      Total      11.44 m

      From   To     Distance
      8-way  8-way   70.0 mm
      8-way  6-way   42.6 mm
      8-way  4-way   35.0 mm
      6-way  4-way   27.4 mm

      Guide circles: 9 x 38 cm of goldenrod
      Stitch counterclockwise. Take the centers from north to south, and then eastward.
      Pin two neighboring 8-way points as north and home.
      Eastward begins at the line from north through home to south. A center on it comes first.

      Step  Band       Round  Color          Cut  To 8-way  To 6-way  To 4-way  Passes
         1  squares        1  navy     6 x 41 cm         -         -   26.0 mm  -
         2  triangles      1  orange   8 x 39 cm   26.5 mm         -         -  -
         3  squares        2  navy             -         -         -   27.2 mm  -
         4  triangles      2  orange           -   28.0 mm         -         -  -
         5  squares        3  white    6 x 27 cm         -         -   28.4 mm  -
         6  triangles      3  tomato   8 x 42 cm   29.4 mm         -         -  -
         7  triangles      4  tomato           -   30.8 mm         -         -  -
         8  triangles      5  black    8 x 27 cm   32.2 mm         -         -  -
         9  eyes           1  teal    12 x 13 cm    4.3 mm    3.1 mm         -  -

      Color      Pieces   To buy
      goldenrod       9   3.42 m
      navy            6   2.46 m
      orange          8   3.12 m
      white           6   1.62 m
      tomato          8   3.36 m
      black           8   2.16 m
      teal           12   1.56 m
      Total          57  17.70 m

      """
    expect run_command("pattern out --worksheet") == CommandResult { stdout }
  })
}

test "a border weaves and passes under as its band does" with scenarios {
  pattern = """
    circumference 28cm
    division C8

    band squares
      shape square
      around 8-way
      toward 4-way
      start 30mm
      rounds 2
      limit 6-way
      colors steelblue
      border silver
      weave squares

    band triangles
      shape triangle
      around 6-way
      toward 8-way
      start 14mm
      rounds 1
      colors ivory
      border goldenrod
      under squares
    """
  with_pattern(pattern, () => {
    stdout = """
      C8 ball, 280 mm around, in 0.7 mm thread

      Band       Shape       Centers  Last round  Limit        Gap  Thread
      squares    square    6 x 8-way           3  6-way  10.472 mm  3.67 m
      triangles  triangle  8 x 6-way           2  8-way  12.027 mm  2.19 m

      Later thread  Earlier thread  Crosses over  Passes under
      squares       squares                  108           108
      triangles     squares                    0           288

      Color      Thread
      goldenrod  3.64 m
      steelblue  2.43 m
      silver     1.24 m
      ivory      1.08 m
      Total      8.37 m

      From   To     Distance
      8-way  8-way   70.0 mm
      8-way  6-way   42.6 mm
      8-way  4-way   35.0 mm
      6-way  4-way   27.4 mm

      Guide circles: 9 x 38 cm of goldenrod
      Stitch counterclockwise. Take the centers from north to south, and then eastward.
      Pin two neighboring 8-way points as north and home.
      Eastward begins at the line from north through home to south. A center on it comes first.

      Step  Band       Round  Color            Cut  To 8-way  To 6-way  To 4-way  Passes
         1  squares        1  steelblue  6 x 52 cm         -         -   38.0 mm  weave squares
         2  squares        2  steelblue          -         -         -   38.7 mm  weave squares
         3  squares        3  silver     6 x 32 cm         -         -   39.4 mm  weave squares
         4  triangles      1  ivory      8 x 25 cm   26.2 mm         -         -  under squares
         5  triangles      2  goldenrod  8 x 25 cm   27.3 mm         -         -  under squares

      Color      Pieces   To buy
      goldenrod      17   5.42 m
      steelblue       6   3.12 m
      silver          6   1.92 m
      ivory           8   2.00 m
      Total          37  12.46 m

      """
    expect run_command("pattern out --worksheet") == CommandResult { stdout }
  })
}

test "a border shares a piece with the round before it, however its color is spelled"
    with scenarios {
  pattern = """
    circumference 24cm
    division C8

    band eyes
      shape octagon
      around 8-way
      start 4mm
      rounds 3
      colors red white*2
      border #FFFFFF
    """
  with_pattern(pattern, () => {
    stdout = """
      C8 ball, 240 mm around, in 0.7 mm thread

      Band  Shape      Centers  Last round  Limit        Gap  Thread
      eyes  octagon  6 x 8-way           4  4-way  21.689 mm  0.86 m

      No threads cross.

      Color      Thread
      goldenrod  2.16 m
      red        0.18 m
      white      0.69 m
      Total      3.02 m

      From   To     Distance
      8-way  8-way   60.0 mm
      8-way  6-way   36.5 mm
      8-way  4-way   30.0 mm
      6-way  4-way   23.5 mm

      Guide circles: 9 x 34 cm of goldenrod
      Stitch counterclockwise. Take the centers from north to south, and then eastward.
      Pin two neighboring 8-way points as north and home.
      Eastward begins at the line from north through home to south. A center on it comes first.

      Step  Band  Round  Color        Cut  To 8-way  To 6-way  To 4-way  Passes
         1  eyes      1  red    6 x 15 cm         -    4.7 mm    4.7 mm  -
         2  eyes      2  white  6 x 27 cm         -    5.5 mm    5.5 mm  -
         3  eyes      3  white          -         -    6.2 mm    6.2 mm  -
         4  eyes      4  white          -         -    7.0 mm    7.0 mm  -

      Color      Pieces  To buy
      goldenrod       9  3.06 m
      red             6  0.90 m
      white           6  1.62 m
      Total          21  5.58 m

      """
    expect run_command("pattern out --worksheet") == CommandResult { stdout }
  })
}

test "a border with a count, or a second border, exits with 1" with scenarios {
  (lines, message) = each(
    ("border gold*2", "line 11: 'gold*2' isn't a solid color, such as crimson or #f4a6b8"),
    ("border gold\n  border silver", "line 12: border is given twice"),
  )

  with_pattern(bordered.replace("border gold", lines), () => {
    expect run_command("pattern out") == refusal(1, message)
    expect has_no_pictures("out")
  })
}

test "a band with no room even for its border exits with 1" with scenarios {
  with_pattern(cube_faces + "start 44.001mm\ncolors crimson\nborder gold", () => {
    expect run_command("pattern out")
      == refusal(1, "band faces has no room for a round: it reaches a 6-way point at 45 mm")
    expect has_no_pictures("out")
  })
}
