// Tests the printed report, and the same numbers in the pictures' legends.
import vectors { vec2 }
import server/scenarios { CommandResult, run_command }
import ./division { Division }
import ./main {
  after_stitching, navy_and_white, saved_picture, two_bands, two_bands_report, unfinished_squares,
  with_pattern,
}
import ./maker
import ./plans { Plan }
import ./report_model
import ./sample_plans { BandChoice }
import ./samples { cells, starflower }
import ./view_model { View }

// The report and the legend of every view have to agree with the model.
fn expect_true_numbers(plan: Plan) {
  laps = maker.stitch(plan)
  color_rows = report_model.color_rows(plan, laps)
  var legend = color_rows.map(row => row.join(" | "))
  legend.push("Band | Last round")
  for band in 0..plan.bands.size {
    legend.push("b{band} | {report_model.last_round(plan, laps, band)}")
  }

  after_stitching(plan, printed => {
    [title, bands, crossings, colors] =
      printed.split_text("\n\n").list() else panic("expected 3 tables")
    expect cells(bands)[1..]
      == List.filled_by(plan.bands.size, band => report_model.band_row(plan, laps, band))
    overlaps = report_model.overlap_lines(plan, laps).flat_map(line => cells(line))
    expect cells(crossings) == report_model.crossing_rows(plan) + overlaps
    expect cells(colors) == color_rows

    for view in View.all {
      picture = saved_picture(view.name)
      expect picture.lines() == [Text(title), Text(view.caption)] + legend
      for label in picture.labels {
        expect label.at.x < picture.size.x and label.at.y < picture.size.y

        // A color is named by its hex code, and has a swatch beside it.
        if label.text.starts_with("#") {
          expect picture.color_at(label.at - vec2(20.0, 6.0)) == label.text
        }
      }
    }
  })
}

test "the report has each band's last round, and the thread of each color" with scenarios {
  with_pattern(two_bands, () => {
    expect run_command("pattern out") == CommandResult { stdout: two_bands_report }
  })
}

test "the report counts the crossings of bands that overlap" with scenarios {
  with_pattern(
    two_bands.replace(
      "toward 4-way\n  colors crimson",
      "toward 8-way\n  colors red\n  under squares",
    ),
    () => {
      // Each of 8 triangles has 3 corners that poke out through a square, in 2 rounds against 3.
      expect run_command("pattern out").stdout.contains("""
        Later thread  Earlier thread  Crosses over  Passes under
        triangles     squares                    0           288
        """)
    },
  )
}

test "hearts that pass under the leaves are told as under the petals on those leaves"
    with scenarios {
  with_pattern(starflower + "under leaves", () => {
    stdout = """
      C10 ball, 300 mm around, in 0.7 mm thread

      Band    Shape         Centers  Last round  Limit         Gap   Thread
      leaves  triangle   20 x 6-way          14  10-way    0.62 mm  32.10 m
      petals  pentagon  12 x 10-way          13  4-way    0.037 mm  18.98 m
      hearts  pentagon  12 x 10-way           6  6-way   13.231 mm   5.70 m

      Later thread  Earlier thread  Crosses over  Passes under
      petals        leaves                 20520             0
      hearts        leaves                     0          7920
      hearts        petals                     0           960

      Color       Thread
      goldenrod   4.50 m
      #2d6a4f    13.01 m
      #52b788    11.99 m
      #b7e4c7     4.63 m
      ivory       8.72 m
      #f9c5d1     3.91 m
      #ec7696     4.39 m
      #b5174b     6.59 m
      #e9a820     1.67 m
      #f7d774     1.91 m
      Total      61.27 m

      """
    expect run_command("pattern out") == CommandResult { stdout }
  })
}

test "a wide band that weaves with itself has its overs and unders told" with scenarios {
  with_pattern(navy_and_white("weave a"), () => {
    stdout = """
      C8 ball, 280 mm around, in 0.7 mm thread

      Band  Shape     Centers  Last round  Limit    Gap   Thread
      a     square  6 x 8-way          20  8-way  26 mm  27.07 m

      Later thread  Earlier thread  Crosses over  Passes under
      a             a                       4632          4968

      Color       Thread
      goldenrod   2.52 m
      navy       14.81 m
      white      12.27 m
      Total      29.59 m

      """
    expect run_command("pattern out") == CommandResult { stdout }
  })
}

test "a band that's hidden along another is told, though no threads cross" with scenarios {
  pattern = """
    circumference 28cm
    division C8

    band a
      shape square
      around 8-way
      toward 4-way
      rounds 5
      colors crimson

    band b
      shape square
      around 8-way
      toward 4-way
      rounds 8
      colors ivory
    """
  with_pattern(pattern, () => {
    stdout = """
      C8 ball, 280 mm around, in 0.7 mm thread

      Band  Shape     Centers  Last round  Limit        Gap  Thread
      a     square  6 x 8-way           5  4-way  23.927 mm  0.42 m
      b     square  6 x 8-way           8  4-way  21.827 mm  1.08 m

      No threads cross.
      Bands a and b lie along each other for 3.5 mm of their width.

      Color      Thread
      goldenrod  2.52 m
      crimson    0.42 m
      ivory      1.08 m
      Total      4.02 m

      """
    expect run_command("pattern out") == CommandResult { stdout }
  })
}

test "bands of one figure are told if their real widths overlap, and not if they touch"
    with scenarios {
  pattern = """
    circumference 28cm
    division C8
    thread 1mm

    band inner
      shape square
      around 8-way
      toward 4-way
      start 18mm
      rounds 2
      colors navy
      border white

    band outer
      shape square
      around 8-way
      toward 4-way
      start 21mm
      rounds 20
      colors teal

    band turned
      shape square
      around 8-way
      toward 6-way
      start 19mm
      rounds 2
      colors pink

    band across
      shape square
      around 8-way
      toward 4-way
      start 20.25mm
      rounds 4
      colors orange
      under inner

    band rim
      shape square
      around 8-way
      toward 4-way
      start 26.4mm
      colors black
    """
  with_pattern(pattern, () => {
    stdout = """
      C8 ball, 280 mm around, in 1 mm thread

      Band    Shape     Centers  Last round  Limit       Gap  Thread
      inner   square  6 x 8-way           3  4-way  6.427 mm  2.58 m
      outer   square  6 x 8-way     6 of 20  4-way  0.427 mm  6.08 m
      turned  square  6 x 8-way           2  6-way     14 mm  1.76 m
      across  square  6 x 8-way           4  4-way  3.177 mm  3.82 m
      rim     square  6 x 8-way           1  4-way  0.027 mm  1.11 m

      Later thread  Earlier thread  Crosses over  Passes under
      turned        inner                    288             0
      turned        outer                    528             0
      across        turned                   288            96
      rim           turned                    48             0
      Bands inner and across lie along each other for 0.75 mm of their width.
      Bands outer and across lie along each other for 3.25 mm of their width.
      Bands outer and rim lie along each other for 0.6 mm of their width.

      Color       Thread
      goldenrod   2.52 m
      navy        1.68 m
      white       0.90 m
      teal        6.08 m
      pink        1.76 m
      orange      3.82 m
      black       1.11 m
      Total      17.84 m

      """
    expect run_command("pattern out") == CommandResult { stdout }
  })
}

test "a pattern from a Windows editor may have spaces in its lengths, and a small c"
    with scenarios {
  pattern = """
    circumference 30.5 cm
    division c10

    band suns
      shape decagon
      around 10-way
      start 20 mm
      colors orange*2 ivory

    """
  with_pattern("\u{feff}" + pattern.replace("\n", "\r\n"), () => {
    stdout = """
      C10 ball, 305 mm around, in 0.7 mm thread

      Band  Shape        Centers  Last round  Limit       Gap   Thread
      suns  decagon  12 x 10-way           8  4-way  0.194 mm  13.61 m

      No threads cross.

      Color       Thread
      goldenrod   4.58 m
      orange     10.20 m
      ivory       3.41 m
      Total      18.18 m

      """
    expect run_command("pattern out") == CommandResult { stdout }
  })
}

test "any other line that starts with # is a comment" with scenarios {
  pattern = "#\n#1 of a pair\n{unfinished_squares}  #rounds 9\n  rounds 4\n"
    + "  colors #1d3557*2 #61a5c2*2\n  # #bfe0ee*2\n  #colors #bfe0ee\n"
  with_pattern(pattern, () => {
    stdout = """
      C8 ball, 280 mm around, in 0.7 mm thread

      Band  Shape     Centers  Last round  Limit        Gap  Thread
      a     square  6 x 8-way           4  4-way  24.627 mm  0.27 m

      No threads cross.

      Color      Thread
      goldenrod  2.52 m
      #1d3557    0.07 m
      #61a5c2    0.21 m
      Total      2.79 m

      """
    expect run_command("pattern out") == CommandResult { stdout }
  })
}

test "a bare or a tangled ball's rounds, crossings and thread are told truly" with scenarios {
  set_time_limit(120s)
  division = each(Division.all)
  expect_true_numbers(each(Plan { division }, sample_plans.tangled_plan(division)))
}

test "any ball's rounds, crossings and thread are told truly" (
  division: Division,
  choices: [BandChoice; 3],
) with scenarios {
  set_time_limit(120s)
  expect_true_numbers(sample_plans.plan_of(division, choices))
}
