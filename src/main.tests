// What the tests of the whole command share. They run the real main on a simulated machine, and
// each subject has a file:
// - main_report.tests: the printed report, and the same numbers in the pictures' legends.
// - main_refusals.tests: mistakes in a pattern or a command line, which exit with 1 or 2.
// - main_saving.tests: replacing the pictures, and saves that fail.
// - main_worksheet.tests: the printed worksheet.
import vectors { vec2 }
import server/scenarios { CommandResult, read_file, run_command, write_file }
import ./division { Division }
import ./maker
import ./plans { BandPlan, Plan }
import ./samples { cells, starflower }
import ./stack_model { BandChoice }
import ./view_model { Sight, View }
import ./viewer { Picture }

pub const two_bands = """
  circumference 36cm
  division C8
  thread 1mm

  band squares
    shape square
    around 8-way
    toward 4-way
    colors white crimson
    start 32mm
    rounds 10

  band triangles
    shape triangle
    around 6-way
    toward 4-way
    colors crimson
    start 15mm
    rounds 2
  """

pub const two_bands_report = """
  C8 ball, 360 mm around, in 1 mm thread

  Band       Shape       Centers  Last round  Limit       Gap  Thread
  squares    square    6 x 8-way     3 of 10  4-way  0.264 mm  4.17 m
  triangles  triangle  8 x 6-way           2  4-way  2.471 mm  2.45 m

  No threads cross.

  Color      Thread
  goldenrod  3.24 m
  white      2.78 m
  crimson    3.84 m
  Total      9.85 m

  """

pub const crimson_faces = """
  circumference 25cm
  division C8
  thread 1mm
  band faces
  shape square
  around 8-way
  toward 6-way
  start 20mm
  rounds 8
  colors crimson*7 white

  """

// A test adds the rest of the band, which needs at least its colors.
pub const unfinished_squares = """
  circumference 28cm
  division C8

  band a
    shape square
    around 8-way
    toward 4-way

  """

pub fn navy_and_white(request: Str) -> Text {
  "{unfinished_squares}start 30mm\nlimit 8-way\nrounds 20\ncolors navy*3 white*3\n{request}"
}

pub fn with_pattern(pattern: Str, scene: fn()) {
  scenarios.run(main, autostart: false, () => {
    write_file("pattern", pattern)
    scene()
  })
}

// Runs the command on a plan, and passes on its report.
pub fn after_stitching(plan: Plan, scene: fn(Str)) {
  with_pattern(plan.file(), () => {
    run = run_command("pattern out")
    expect (run.exit_code, run.stderr) == (0, "")
    scene(run.stdout)
  })
}

pub fn refusal(exit_code: u8, message: Str) -> CommandResult {
  CommandResult { exit_code, stderr: "temari: {message}\n" }
}

pub const picture_names: List<Text> = ["north", "equator", "south", "tilted", "layers"]

pub fn saved_files(folder: Str) -> List<Text?> {
  picture_names.map(name => read_file("{folder}/{name}.svg"))
}

pub fn has_no_pictures(folder: Str) -> Bool { saved_files(folder).all(file => file is none) }

pub fn saved_picture(name: Str) -> Picture {
  viewer.open(read_file("out/{name}.svg") else panic("the picture is saved"))
}

test "each side's view is different, and has the thread lengths" with scenarios {
  with_pattern(two_bands, () => {
    expect run_command("pattern out/views").exit_code == 0
    views = View.all.filter_map(view => read_file("out/views/{view.name}.svg"))
    expect Set.of(views.map(svg => svg.cut_text("<ellipse").1 else "")).size == 4
    for svg in views {
      expect [">white<", ">2.78 m<", ">9.85 m<", ">3 of 10<"].all(text => svg.contains(text))
    }
  })
}

test "a band's name can't add markup to a picture" with scenarios {
  with_pattern(two_bands.replace("squares", "<b>&"), () => {
    expect run_command("pattern out").exit_code == 0
    expect read_file("out/north.svg") is some(svg) and svg.contains(">&lt;b&gt;&amp;<")
  })
}

test "a thread that's far thicker than the ball doesn't stop the drawing" with scenarios {
  with_pattern("circumference 0.001mm\ndivision C8\nthread 900000000000000cm", () => {
    expect run_command("pattern out").exit_code == 0
  })
}

const bordered = """
  circumference 24cm
  division C8

  band faces
    shape triangle
    around 6-way
    toward 8-way
    start 5mm
    rounds 4
    colors crimson
    border gold

  """

test "a border is stitched after a band's rounds, and has its thread in the report" with scenarios {
  with_pattern(bordered, () => {
    stdout = """
      C8 ball, 240 mm around, in 0.7 mm thread

      Band   Shape       Centers  Last round  Limit        Gap  Thread
      faces  triangle  8 x 6-way           5  8-way  15.009 mm  2.71 m

      No threads cross.

      Color      Thread
      goldenrod  2.16 m
      crimson    2.06 m
      gold       0.65 m
      Total      4.87 m

      """
    expect run_command("pattern out") == CommandResult { stdout }
  })
}

test "a border has its own step on the worksheet" with scenarios {
  pattern = """
    circumference 30cm
    division C10

    band petals
      shape pentagon
      around 10-way
      toward 6-way
      border #1d3557
      start 8mm
      rounds 5
      colors ivory pink*2
    """
  with_pattern(pattern, () => {
    stdout = """
      C10 ball, 300 mm around, in 0.7 mm thread

      Band    Shape         Centers  Last round  Limit        Gap  Thread
      petals  pentagon  12 x 10-way           6  6-way  14.231 mm  5.21 m

      No threads cross.

      Color      Thread
      goldenrod  4.50 m
      ivory      1.62 m
      pink       2.58 m
      #1d3557    1.02 m
      Total      9.71 m

      From    To      Distance
      10-way  10-way   52.9 mm
      10-way  6-way    31.1 mm
      10-way  4-way    26.4 mm
      6-way   4-way    17.4 mm

      Guide circles: 15 x 40 cm of goldenrod
      Stitch counterclockwise. Take the centers from north to south, and then eastward.
      Pin two neighboring 10-way points as north and home.
      Eastward begins at the line from north through home to south. A center on it comes first.

      Step  Band    Round  Color           Cut  To 10-way  To 6-way  To 4-way  Passes
         1  petals      1  ivory    12 x 18 cm          -   10.3 mm         -  -
         2  petals      2  pink     12 x 26 cm          -   11.1 mm         -  -
         3  petals      3  pink              -          -   12.0 mm         -  -
         4  petals      4  ivory    12 x 19 cm          -   12.8 mm         -  -
         5  petals      5  pink     12 x 19 cm          -   13.7 mm         -  -
         6  petals      6  #1d3557  12 x 20 cm          -   14.5 mm         -  -

      Color      Pieces   To buy
      goldenrod      15   6.00 m
      ivory          24   4.44 m
      pink           24   5.40 m
      #1d3557        12   2.40 m
      Total          75  18.24 m

      """
    expect run_command("pattern out --worksheet") == CommandResult { stdout }
  })
}

test "a border takes its turn by its number, among bands that are together" with scenarios {
  pattern = """
    circumference 28cm
    division C8
    thread 1mm

    band squares
      shape square
      around 8-way
      toward 4-way
      start 19mm
      rounds 2
      colors navy
      border white

    band triangles
      shape triangle
      around 6-way
      toward 8-way
      start 14mm
      rounds 4
      colors orange*2 tomato*2
      border black
      together

    band eyes
      shape diamond
      around 4-way
      start 2mm
      rounds 1
      colors teal
    """
  with_pattern(pattern, () => {
    stdout = """
      C8 ball, 280 mm around, in 1 mm thread

      Band       Shape        Centers  Last round  Limit        Gap  Thread
      squares    square     6 x 8-way           3  4-way   5.427 mm  2.69 m
      triangles  triangle   8 x 6-way           5  8-way   8.427 mm  5.98 m
      eyes       diamond   12 x 4-way           1  8-way  20.333 mm  0.26 m

      Later thread  Earlier thread  Crosses over  Passes under
      squares       triangles                144             0
      triangles     squares                  576             0

      Color       Thread
      goldenrod   2.52 m
      navy        1.76 m
      orange      2.23 m
      white       0.93 m
      tomato      2.45 m
      black       1.31 m
      teal        0.26 m
      Total      11.44 m

      From   To     Distance
      8-way  8-way   70.0 mm
      8-way  6-way   42.6 mm
      8-way  4-way   35.0 mm
      6-way  4-way   27.4 mm

      Guide circles: 9 x 38 cm of goldenrod
      Stitch counterclockwise. Take the centers from north to south, and then eastward.
      Pin two neighboring 8-way points as north and home.
      Eastward begins at the line from north through home to south. A center on it comes first.

      Step  Band       Round  Color          Cut  To 8-way  To 6-way  To 4-way  Passes
         1  squares        1  navy     6 x 41 cm         -         -   26.0 mm  -
         2  triangles      1  orange   8 x 39 cm   26.5 mm         -         -  -
         3  squares        2  navy             -         -         -   27.2 mm  -
         4  triangles      2  orange           -   28.0 mm         -         -  -
         5  squares        3  white    6 x 27 cm         -         -   28.4 mm  -
         6  triangles      3  tomato   8 x 42 cm   29.4 mm         -         -  -
         7  triangles      4  tomato           -   30.8 mm         -         -  -
         8  triangles      5  black    8 x 27 cm   32.2 mm         -         -  -
         9  eyes           1  teal    12 x 13 cm    4.3 mm    3.1 mm         -  -

      Color      Pieces   To buy
      goldenrod       9   3.42 m
      navy            6   2.46 m
      orange          8   3.12 m
      white           6   1.62 m
      tomato          8   3.36 m
      black           8   2.16 m
      teal           12   1.56 m
      Total          57  17.70 m

      """
    expect run_command("pattern out --worksheet") == CommandResult { stdout }
  })
}

test "a border weaves and passes under as its band does" with scenarios {
  pattern = """
    circumference 28cm
    division C8

    band squares
      shape square
      around 8-way
      toward 4-way
      start 30mm
      rounds 2
      limit 6-way
      colors steelblue
      border silver
      weave squares

    band triangles
      shape triangle
      around 6-way
      toward 8-way
      start 14mm
      rounds 1
      colors ivory
      border goldenrod
      under squares
    """
  with_pattern(pattern, () => {
    stdout = """
      C8 ball, 280 mm around, in 0.7 mm thread

      Band       Shape       Centers  Last round  Limit        Gap  Thread
      squares    square    6 x 8-way           3  6-way  10.472 mm  3.67 m
      triangles  triangle  8 x 6-way           2  8-way  12.027 mm  2.19 m

      Later thread  Earlier thread  Crosses over  Passes under
      squares       squares                  108           108
      triangles     squares                    0           288

      Color      Thread
      goldenrod  3.64 m
      steelblue  2.43 m
      silver     1.24 m
      ivory      1.08 m
      Total      8.37 m

      From   To     Distance
      8-way  8-way   70.0 mm
      8-way  6-way   42.6 mm
      8-way  4-way   35.0 mm
      6-way  4-way   27.4 mm

      Guide circles: 9 x 38 cm of goldenrod
      Stitch counterclockwise. Take the centers from north to south, and then eastward.
      Pin two neighboring 8-way points as north and home.
      Eastward begins at the line from north through home to south. A center on it comes first.

      Step  Band       Round  Color            Cut  To 8-way  To 6-way  To 4-way  Passes
         1  squares        1  steelblue  6 x 52 cm         -         -   38.0 mm  weave squares
         2  squares        2  steelblue          -         -         -   38.7 mm  weave squares
         3  squares        3  silver     6 x 32 cm         -         -   39.4 mm  weave squares
         4  triangles      1  ivory      8 x 25 cm   26.2 mm         -         -  under squares
         5  triangles      2  goldenrod  8 x 25 cm   27.3 mm         -         -  under squares

      Color      Pieces   To buy
      goldenrod      17   5.42 m
      steelblue       6   3.12 m
      silver          6   1.92 m
      ivory           8   2.00 m
      Total          37  12.46 m

      """
    expect run_command("pattern out --worksheet") == CommandResult { stdout }
  })
}

test "a border shares a piece with the round before it, however its color is spelled"
    with scenarios {
  pattern = """
    circumference 24cm
    division C8

    band eyes
      shape octagon
      around 8-way
      start 4mm
      rounds 3
      colors red white*2
      border #FFFFFF
    """
  with_pattern(pattern, () => {
    stdout = """
      C8 ball, 240 mm around, in 0.7 mm thread

      Band  Shape      Centers  Last round  Limit        Gap  Thread
      eyes  octagon  6 x 8-way           4  4-way  21.689 mm  0.86 m

      No threads cross.

      Color      Thread
      goldenrod  2.16 m
      red        0.18 m
      white      0.69 m
      Total      3.02 m

      From   To     Distance
      8-way  8-way   60.0 mm
      8-way  6-way   36.5 mm
      8-way  4-way   30.0 mm
      6-way  4-way   23.5 mm

      Guide circles: 9 x 34 cm of goldenrod
      Stitch counterclockwise. Take the centers from north to south, and then eastward.
      Pin two neighboring 8-way points as north and home.
      Eastward begins at the line from north through home to south. A center on it comes first.

      Step  Band  Round  Color        Cut  To 8-way  To 6-way  To 4-way  Passes
         1  eyes      1  red    6 x 15 cm         -    4.7 mm    4.7 mm  -
         2  eyes      2  white  6 x 27 cm         -    5.5 mm    5.5 mm  -
         3  eyes      3  white          -         -    6.2 mm    6.2 mm  -
         4  eyes      4  white          -         -    7.0 mm    7.0 mm  -

      Color      Pieces  To buy
      goldenrod       9  3.06 m
      red             6  0.90 m
      white           6  1.62 m
      Total          21  5.58 m

      """
    expect run_command("pattern out --worksheet") == CommandResult { stdout }
  })
}

test "a border with a count, or a second border, exits with 1" with scenarios {
  (lines, message) = each(
    ("border gold*2", "line 11: 'gold*2' isn't a solid color, such as crimson or #f4a6b8"),
    ("border gold\n  border silver", "line 12: border is given twice"),
  )

  with_pattern(bordered.replace("border gold", lines), () => {
    expect run_command("pattern out") == refusal(1, message)
    expect has_no_pictures("out")
  })
}

test "a border is among the rounds that are told, and those that were asked for" with scenarios {
  // The faces have room for 11 rounds.
  (line, told) = each(
    ("rounds 8", "9"),
    ("rounds 10", "11"),
    ("rounds 11", "11 of 12"),
    ("rounds 9223372036854775807", "11 of 9223372036854775808"),
    ("", "11"),
  )

  with_pattern(crimson_faces.replace("rounds 8", line) + "border gold", () => {
    expect cells(run_command("pattern out").stdout)[3][3] == told
    expect saved_picture("north").lines().last() == "faces | {told}"
  })
}

// These squares reach their limit at 45 mm.
const cube_faces = """
  circumference 36cm
  division C8
  thread 1mm

  band faces
    shape square
    around 8-way
    toward 6-way

  """

test "a border takes the place of the last round that was asked for, if that fills the room"
    with scenarios {
  with_pattern(cube_faces + "start 41mm\nrounds 4\ncolors crimson\nborder gold", () => {
    stdout = """
      C8 ball, 360 mm around, in 1 mm thread

      Band   Shape     Centers  Last round  Limit   Gap  Thread
      faces  square  6 x 8-way      4 of 5  6-way  0 mm  6.59 m

      No threads cross.

      Color      Thread
      goldenrod  3.24 m
      crimson    4.91 m
      gold       1.69 m
      Total      9.83 m

      """
    expect run_command("pattern out") == CommandResult { stdout }
  })
}

test "a band with room for one round is all border" with scenarios {
  with_pattern(cube_faces + "start 44mm\ncolors crimson\nborder gold", () => {
    stdout = """
      C8 ball, 360 mm around, in 1 mm thread

      Band   Shape     Centers  Last round  Limit   Gap  Thread
      faces  square  6 x 8-way           1  6-way  0 mm  1.69 m

      No threads cross.

      Color      Thread
      goldenrod  3.24 m
      gold       1.69 m
      Total      4.93 m

      """
    expect run_command("pattern out") == CommandResult { stdout }
  })
}

test "a band with no room even for its border exits with 1" with scenarios {
  with_pattern(cube_faces + "start 44.001mm\ncolors crimson\nborder gold", () => {
    expect run_command("pattern out")
      == refusal(1, "band faces has no room for a round: it reaches a 6-way point at 45 mm")
    expect has_no_pictures("out")
  })
}

// Compares each saved view with the model, on a grid with this many rows of pixels.
fn expect_true_views(plan: Plan, rows: Size) {
  laps = maker.stitch(plan)
  after_stitching(plan, _ => {
    for view in View.all {
      picture = saved_picture(view.name)
      sight = view.sight(plan.division)
      expect picture.size.x >= 860.0 and picture.size.y >= 920.0
      expect picture.lines().has(view.caption)
      expect (view, view_model.wrong_pixels(picture, sight, plan, laps, rows)) == (view, [])
      expect (view, view_model.leaks(picture, sight, plan, laps, rows * 4)) == (view, [])
    }
  })
}

test "every saved view of a bare ball has all of its guide circles" with scenarios {
  expect_true_views(Plan { division: each(Division.all) }, 60)
}

test "every saved view of a tangled ball shows the thread that's on top" with scenarios {
  set_time_limit(120s)
  expect_true_views(stack_model.tangled_plan(each(Division.all)), 50)
}

test "every saved view of any ball shows the thread that's on top" (
  division: Division,
  choices: [BandChoice; 3],
) with scenarios {
  set_time_limit(120s)
  expect_true_views(stack_model.plan_of(division, choices), 12)
}

test "nothing shows between the rounds of a band that takes turns along another" with scenarios {
  first = BandPlan { motif: :diamond, rounds: 1 }
  second = BandPlan { ..first, has_border: true }
  bands: List<BandPlan> = [first, second, BandPlan { ..second, is_together: true }]
  expect_true_views(Plan { division: :c8, bands }, 12)
}

test "nothing shows where each of two bands comes out from under the other" with scenarios {
  first = BandPlan { motif: :diamond, limit: :pole, start: 4000, rounds: 2 }
  second = BandPlan {
    ..first,
    motif: :six_to_four,
    start: 18_000,
    is_together: true,
    weave: [0, 1],
  }

  third = BandPlan { motif: :pole_to_four, limit: :pole, rounds: 1, has_border: true }
  expect_true_views(Plan { division: :c8, bands: [first, second, third] }, 12)
}

test "a thread that passes under a round's corner doesn't show through the next round"
    with scenarios {
  octagons = BandPlan { motif: :pole, start: 13_000, rounds: 3 }
  beneath = BandPlan {
    motif: :pole_to_six,
    start: 17_000,
    rounds: 2,
    is_together: true,
    under: [0],
  }

  plan = Plan { division: :c8, bands: [octagons, beneath] }
  sight = View.tilted.sight(:c8)
  after_stitching(plan, _ => {
    expect view_model.leaks(saved_picture("tilted"), sight, plan, maker.stitch(plan), 10_000) == []
  })
}

test "no white shows between navy rounds that lie over it" with scenarios {
  set_time_limit(120s)
  is_woven = each(true, false)
  var band = BandPlan { motif: :pole_to_four, limit: :pole, start: 30_000, rounds: 20 }
  if is_woven { band.weave.push(0) }
  plan = Plan { division: :c8, circumference: 280_000, thread: 700, bands: [band] }
  sight = View.south.sight(:c8)
  between_navy =
    view_model.seams(sight, plan, maker.stitch(plan), 2000).filter(seam => seam.inner.round % 6 < 2)
  expect between_navy.size > 100

  with_pattern(navy_and_white(if is_woven { "weave a" } else { "" }), () => {
    expect run_command("pattern out").exit_code == 0
    picture = saved_picture("south")
    for seam in between_navy {
      expect picture.share_at(seam.pixel, color => color is "#ffffff" | "#cecece")
        < view_model.hairline_share
    }
  })
}

test "no highlight or shadow hides the starflower's colors" with scenarios {
  with_pattern(starflower + "under leaves", () => {
    expect run_command("pattern out").exit_code == 0
    for view in View.all {
      (picture, sight) = (saved_picture(view.name), view.sight(:c10))
      for index in 0..40 * 40 {
        offset = vec2(F64(index % 40) - 19.5, F64(index / 40) - 19.5) / 20.0
        if offset.length() >= 1.0 { continue }
        tint = picture.tint_at(sight.middle + offset * sight.radius)
        expect view_model.shows_the_color(tint, offset.length())
      }
    }
  })
}

// Each frame has to show the ball just after the round that its caption names.
fn expect_true_layers(plan: Plan, rows: Size) {
  laps = maker.stitch(plan)

  // In a plan, the color changes with every round.
  var changes: List<(Text, Size)> = [("Guide circles", 0)]
  for run in laps.chunks_by(lap => (lap.band, lap.round)) {
    lap_count = changes[changes.size - 1].1 + run.size
    changes.push(("After b{run[0].band}, round {run[0].round + 1}", lap_count))
  }

  after_stitching(plan, _ => {
    picture = saved_picture("layers")
    captions = picture.labels[2..].sorted_by(label => (label.at.y, label.at.x))
    expect captions.size == min(changes.size, 8)
    for frame, caption in captions {
      change = changes.find_where(((text, _)) => text == caption.text) else panic("unknown caption")
      evenly = F64(frame * (changes.size - 1)) / F64(max(captions.size - 1, 1))
      expect (F64(change) - evenly).abs() < 1.0
      expect 176.0 <= caption.at.x <= picture.size.x - 176.0 and caption.at.y < picture.size.y

      middle = caption.at - vec2(0.0, 222.0)
      sight = Sight { eye: View.tilted.eye(plan.division), middle, radius: 176.0 }
      stitched = laps[..changes[change].1]
      expect (frame, view_model.wrong_pixels(picture, sight, plan, stitched, rows)) == (frame, [])
      expect (frame, view_model.leaks(picture, sight, plan, stitched, rows * 4)) == (frame, [])
    }
  })
}

test "the saved layers show a bare or a tangled ball as it's worked" with scenarios {
  set_time_limit(120s)
  division = each(Division.all)
  expect_true_layers(each(Plan { division }, stack_model.tangled_plan(division)), 30)
}

test "the saved layers show any ball as it's worked" (division: Division, choices: [BandChoice; 3])
    with scenarios {
  set_time_limit(120s)
  expect_true_layers(stack_model.plan_of(division, choices), 8)
}
