// Tests the printed worksheet.
import server/scenarios { CommandResult, run_command, write_file }
import ./main { crimson_faces, saved_files, two_bands, two_bands_report, with_pattern }

test "the worksheet follows the report, and changes no picture" with scenarios {
  with_pattern(two_bands, () => {
    expect run_command("pattern plain").exit_code == 0
    write_file("pattern", "bite 1mm\ntail 1cm\nneedleful 50cm\n" + two_bands)
    run = run_command(each("pattern out --worksheet", "--worksheet pattern out"))
    expect run.stdout.starts_with(two_bands_report + "\nFrom   To     Distance\n")
    expect saved_files("out") == saved_files("plain")
  })
}

test "a worksheet says what to mark, cut, stitch and buy" with scenarios {
  with_pattern(crimson_faces, () => {
    stdout = """
      C8 ball, 250 mm around, in 1 mm thread

      Band   Shape     Centers  Last round  Limit      Gap  Thread
      faces  square  6 x 8-way           8  6-way  3.25 mm  7.87 m

      No threads cross.

      Color       Thread
      goldenrod   2.25 m
      crimson     6.78 m
      white       1.09 m
      Total      10.12 m

      From   To     Distance
      8-way  8-way   62.5 mm
      8-way  6-way   38.0 mm
      8-way  4-way   31.3 mm
      6-way  4-way   24.5 mm

      Guide circles: 9 x 35 cm of goldenrod
      Stitch counterclockwise. Take the centers from north to south, and then eastward.
      Pin two neighboring 8-way points as north and home.
      Eastward begins at the line from north through home to south. A center on it comes first.

      Step  Band   Round  Color          Cut  To 8-way  To 6-way  To 4-way  Passes
         1  faces      1  crimson  6 x 93 cm         -   26.9 mm         -  -
         2  faces      2  crimson          -         -   28.0 mm         -  -
         3  faces      3  crimson          -         -   29.1 mm         -  -
         4  faces      4  crimson          -         -   30.2 mm         -  -
         5  faces      5  crimson          -         -   31.3 mm         -  -
         6  faces      6  crimson  6 x 47 cm         -   32.3 mm         -  -
         7  faces      7  crimson          -         -   33.3 mm         -  -
         8  faces      8  white    6 x 29 cm         -   34.4 mm         -  -

      Color      Pieces   To buy
      goldenrod       9   3.15 m
      crimson        12   8.40 m
      white           6   1.74 m
      Total          27  13.29 m

      """
    expect run_command("pattern out --worksheet") == CommandResult { stdout }
  })
}

test "a worksheet says where eastward begins" with scenarios {
  pattern = """
    circumference 30cm
    division C10

    band a
      shape pentagon
      around 10-way
      toward 6-way
      start 24mm
      limit 10-way
      rounds 4
      colors crimson
    """
  with_pattern(pattern, () => {
    stdout = """
      C10 ball, 300 mm around, in 0.7 mm thread

      Band  Shape         Centers  Last round  Limit         Gap  Thread
      a     pentagon  12 x 10-way           4  10-way  26.062 mm  8.10 m

      Later thread  Earlier thread  Crosses over  Passes under
      a             a                         60             0

      Color       Thread
      goldenrod   4.50 m
      crimson     8.10 m
      Total      12.60 m

      From    To      Distance
      10-way  10-way   52.9 mm
      10-way  6-way    31.1 mm
      10-way  4-way    26.4 mm
      6-way   4-way    17.4 mm

      Guide circles: 15 x 40 cm of goldenrod
      Stitch counterclockwise. Take the centers from north to south, and then eastward.
      Pin two neighboring 10-way points as north and home.
      Eastward begins at the line from north through home to south. A center on it comes first.

      Step  Band  Round  Color           Cut  To 10-way  To 6-way  To 4-way  Passes
         1  a         1  crimson  12 x 82 cm          -   28.9 mm         -  -
         2  a         2  crimson           -          -   29.6 mm         -  -
         3  a         3  crimson           -          -   30.4 mm         -  -
         4  a         4  crimson           -          -   31.2 mm         -  -

      Color      Pieces   To buy
      goldenrod      15   6.00 m
      crimson        12   9.84 m
      Total          27  15.84 m

      """
    expect run_command("pattern out --worksheet") == CommandResult { stdout }
  })
}

test "a ball with no bands has a worksheet of just its guide circles" with scenarios {
  with_pattern("circumference 32cm\ndivision C10\n", () => {
    stdout = """
      C10 ball, 320 mm around, in 0.7 mm thread

      Band  Shape  Centers  Last round  Limit  Gap  Thread

      No threads cross.

      Color      Thread
      goldenrod  4.80 m
      Total      4.80 m

      From    To      Distance
      10-way  10-way   56.4 mm
      10-way  6-way    33.2 mm
      10-way  4-way    28.2 mm
      6-way   4-way    18.6 mm

      Guide circles: 15 x 42 cm of goldenrod
      Stitch counterclockwise. Take the centers from north to south, and then eastward.
      Pin two neighboring 10-way points as north and home.
      Eastward begins at the line from north through home to south. A center on it comes first.

      Step  Band  Round  Color  Cut  To 10-way  To 6-way  To 4-way  Passes

      Color      Pieces  To buy
      goldenrod      15  6.30 m
      Total          15  6.30 m

      """
    expect run_command("--worksheet pattern out") == CommandResult { stdout }
  })
}

test "a band that passes under itself does so at every crossing, and on every step" with scenarios {
  pattern = """
    circumference 36cm
    division C8
    thread 1mm

    band tiles
      shape square
      around 4-way
      start 28mm
      limit 4-way
      rounds 2
      colors teal ivory
      under tiles
    """
  with_pattern(pattern, () => {
    stdout = """
      C8 ball, 360 mm around, in 1 mm thread

      Band   Shape      Centers  Last round  Limit        Gap  Thread
      tiles  square  12 x 4-way           2  4-way  29.638 mm  4.97 m

      Later thread  Earlier thread  Crosses over  Passes under
      tiles         tiles                      0           192

      Color      Thread
      goldenrod  3.24 m
      teal       2.45 m
      ivory      2.52 m
      Total      8.21 m

      From   To     Distance
      8-way  8-way   90.0 mm
      8-way  6-way   54.7 mm
      8-way  4-way   45.0 mm
      6-way  4-way   35.3 mm

      Guide circles: 9 x 46 cm of goldenrod
      Stitch counterclockwise. Take the centers from north to south, and then eastward.
      Pin two neighboring 8-way points as north and home.
      Eastward begins at the line from north through home to south. A center on it comes first.

      Step  Band   Round  Color         Cut  To 8-way  To 6-way  To 4-way  Passes
         1  tiles      1  teal   12 x 32 cm   37.5 mm   37.5 mm         -  under tiles
         2  tiles      2  ivory  12 x 32 cm   38.7 mm   38.7 mm         -  under tiles

      Color      Pieces   To buy
      goldenrod       9   4.14 m
      teal           12   3.84 m
      ivory          12   3.84 m
      Total          33  11.82 m

      """
    expect run_command("pattern out --worksheet") == CommandResult { stdout }
  })
}
