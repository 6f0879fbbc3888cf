import ./cutting { TooLong }
import ./division { Division }
import ./maker
import ./plans { BandPlan, Plan }
import ./sample_plans
import ./samples { Limit, Motif, c8, cells, hexagons, starflower, stitched }
import ./solids
import ./worksheet_model { Job, JobChoice }

fn worksheet_for(lines: Str) -> Text {
  ball = stitched(lines)
  text(ball.pattern, Worksheet(ball))
}

// Returns the cells under one heading of the table of steps.
fn column(lines: Str, heading: Str) -> List<Text> {
  rows = cells(worksheet_for(lines).split_text("\n\n").list()[2])
  index = rows[0].find(heading) else panic("the table has this heading")
  rows[1..].map(row => row[index])
}

fn hexagon_band(name: Str) -> Text { "band {name}; {hexagons} rounds 2; colors red;" }

test "a C10 ball is marked from its 10-way points" {
  expect worksheet_for("circumference 32cm; division C10; guides gold; tail 4cm").starts_with("""
    From    To      Distance
    10-way  10-way   56.4 mm
    10-way  6-way    33.2 mm
    10-way  4-way    28.2 mm
    6-way   4-way    18.6 mm

    Guide circles: 15 x 40 cm of gold
    """)
}

test "a distance that's exactly halfway is rounded up, whatever the ball's size" {
  // An eighth of the circumference is 0.05 mm more than `tenths`.
  tenths = each(1..400) * 7
  sheet = worksheet_for("circumference {F64(tenths * 8 + 4) / 10.0}mm; division C8")
  expect sheet.lines()[3].ends_with(" {(tenths + 1) / 10}.{(tenths + 1) % 10} mm")
}

test "a guide circle is one piece with two tails, whatever the needleful" {
  (lines, cut) = each(
    ("circumference 25cm; needleful 1cm", "9 x 35 cm"),
    ("circumference 250.001mm", "9 x 36 cm"),
    ("circumference 24.5cm; tail 2.5mm; bite 9cm", "9 x 25 cm"),
    ("circumference 25cm; tail 900000000000000cm", "9 x 1800000000000025 cm"),
  )

  expect worksheet_for("{lines}; division C8").contains("Guide circles: {cut} of goldenrod\n")
}

test "bands that are together take turns, for the rounds that they really get" {
  squares = "band b; shape square; around 8-way; toward 6-way; colors red; start 42mm; rounds 9;"
  lines = "{c8} {hexagon_band("a")} {squares} together; {hexagon_band("c")}"
  expect column(lines, "Step").join(" ") == "1 2 3 4 5 6 7"
  expect column(lines, "Band").join(" ") == "a b a b b c c"
  expect column(lines, "Round").join(" ") == "1 1 2 2 3 1 2"
}

test "a color is spelled as it's first used on the ball" {
  a = hexagon_band("a").replace("red", "#f00 #FFF")
  b = hexagon_band("b").replace("red", "white #ff0000")
  expect column("{c8} guides red; {a} {b} together", "Color") == ["red", "white", "white", "red"]
}

test "a diamond's corners are at two distances, each under the point that it aims at" {
  // The middle of this thread runs through all four of the center's neighbors.
  lines =
    "{c8} band a; shape diamond; around 4-way; colors red; start 29.5mm; rounds 1;" + "limit 4-way"
  expect ["To 8-way", "To 6-way", "To 4-way"].flat_map(heading => column(lines, heading))
    == ["45.0 mm", "35.3 mm", "-"]
}

test "a corner that's exactly halfway is rounded up too" {
  // The diamond's sides are a twelfth of the way around, so two corners are an eighth of the way.
  odd = each(1..60) * 2 + 1
  lines = "circumference {odd * 6}mm; division C8; thread 1mm; band a; shape diamond; around 4-way;"
    + "colors red; start {odd / 2}mm; rounds 1; limit 4-way"
  tenths = (odd * 15 + 1) / 2
  expect column(lines, "To 8-way") == ["{tenths / 10}.{tenths % 10} mm"]
}

test "a corner that's past a guide point is still under the first that its line leads to" {
  lines = "{c8} band a; shape square; around 8-way; toward 4-way; colors red; start 44.5mm;"
    + "rounds 1; limit 8-way"
  expect ["To 8-way", "To 6-way", "To 4-way"].flat_map(heading => column(lines, heading))
    == ["-", "-", "54.7 mm"]
}

test "a weave counts for both bands once they have thread, and an underpass for one" {
  (request, passes) = each(
    ("together; weave a", "- | weave a | weave b | weave a"),
    ("together; under a", "- | under a | - | under a"),
    ("weave a", "- | - | weave a | weave a"),
    ("under b; weave a", "- | - | weave a, under b | weave a, under b"),
    ("weave b", "- | - | weave b | weave b"),
  )

  expect column("{c8} {hexagon_band("a")} {hexagon_band("b")} {request}", "Passes").join(" | ")
    == passes
}

const rings = "{c8} bite 0mm; tail 0mm; band rings; shape hexagon; around 6-way; start 10mm;"
  + "rounds 5; colors teal"

test "the needleful holds a piece's length after it's rounded up" {
  expect column("needleful 16cm; {rings}", "Cut")
    == ["8 x 16 cm", "-", "8 x 9 cm", "8 x 10 cm", "8 x 10 cm"]
  expect column("needleful 15.9cm; {rings}", "Cut")
    == ["8 x 8 cm", "8 x 8 cm", "8 x 9 cm", "8 x 10 cm", "8 x 10 cm"]
}

test "a piece goes on through another spelling of its color, and takes a bite at each corner" {
  // The two rounds have 13.9 mm of thread on the ball.
  band = hexagon_band("a").replace("red", "red #F00")
  expect column("{c8} bite 1cm; tail 1cm; {band}", "Cut") == ["8 x 16 cm", "-"]
}

test "with no tails or bites, only the rounding up is bought besides" {
  (needleful, rows) = each(
    ("16cm", "teal           32  3.60 m\nTotal          41  6.84 m\n"),
    ("15.9cm", "teal           40  3.60 m\nTotal          49  6.84 m\n"),
  )

  expect worksheet_for("needleful {needleful}; {rings}").ends_with(rows)
}

test "a bare ball has no steps, and its guide circles are bought exactly, however long" {
  expect worksheet_for("{c8} tail 900000000000000cm").ends_with("""
    Step  Band  Round  Color  Cut  To 8-way  To 6-way  To 4-way  Passes

    Color      Pieces                To buy
    goldenrod       9  162000000000003.24 m
    Total           9  162000000000003.24 m

    """)
}

test "the starflower takes 89.44 m with its tails and corner stitches" {
  expect worksheet_for(starflower) == """
    From    To      Distance
    10-way  10-way   52.9 mm
    10-way  6-way    31.1 mm
    10-way  4-way    26.4 mm
    6-way   4-way    17.4 mm

    Guide circles: 15 x 40 cm of goldenrod
    Stitch counterclockwise. Take the centers from north to south, and then eastward.
    Pin two neighboring 10-way points as north and home.
    Eastward begins at the line from north through home to south. A center on it comes first.

    Step  Band    Round  Color           Cut  To 10-way  To 6-way  To 4-way  Passes
       1  leaves      1  #2d6a4f  20 x 37 cm    14.4 mm         -         -  -
       2  leaves      2  #2d6a4f           -    15.7 mm         -         -  -
       3  leaves      3  #2d6a4f           -    16.9 mm         -         -  -
       4  leaves      4  #52b788  20 x 42 cm    18.2 mm         -         -  -
       5  leaves      5  #52b788           -    19.5 mm         -         -  -
       6  leaves      6  #52b788           -    20.7 mm         -         -  -
       7  leaves      7  #b7e4c7  20 x 35 cm    21.9 mm         -         -  -
       8  leaves      8  #b7e4c7           -    23.1 mm         -         -  -
       9  leaves      9  ivory    20 x 24 cm    24.2 mm         -         -  -
      10  leaves     10  #2d6a4f  20 x 53 cm    25.4 mm         -         -  -
      11  leaves     11  #2d6a4f           -    26.5 mm         -         -  -
      12  leaves     12  #2d6a4f           -    27.6 mm         -         -  -
      13  leaves     13  #52b788  20 x 42 cm    28.7 mm         -         -  -
      14  leaves     14  #52b788           -    29.7 mm         -         -  -
      15  petals      1  ivory    12 x 32 cm          -         -   16.3 mm  -
      16  petals      2  ivory             -          -         -   17.1 mm  -
      17  petals      3  #f9c5d1  12 x 46 cm          -         -   17.9 mm  -
      18  petals      4  #f9c5d1           -          -         -   18.8 mm  -
      19  petals      5  #f9c5d1           -          -         -   19.6 mm  -
      20  petals      6  #ec7696  12 x 50 cm          -         -   20.4 mm  -
      21  petals      7  #ec7696           -          -         -   21.2 mm  -
      22  petals      8  #ec7696           -          -         -   22.0 mm  -
      23  petals      9  #b5174b  12 x 69 cm          -         -   22.8 mm  -
      24  petals     10  #b5174b           -          -         -   23.6 mm  -
      25  petals     11  #b5174b           -          -         -   24.4 mm  -
      26  petals     12  #b5174b           -          -         -   25.2 mm  -
      27  petals     13  ivory    12 x 26 cm          -         -   26.0 mm  -
      28  hearts      1  #e9a820  12 x 26 cm          -   11.5 mm         -  -
      29  hearts      2  #e9a820           -          -   12.3 mm         -  -
      30  hearts      3  #f7d774  12 x 28 cm          -   13.2 mm         -  -
      31  hearts      4  #f7d774           -          -   14.0 mm         -  -
      32  hearts      5  ivory    12 x 30 cm          -   14.9 mm         -  -
      33  hearts      6  ivory             -          -   15.7 mm         -  -

    Color      Pieces   To buy
    goldenrod      15   6.00 m
    #2d6a4f        40  18.00 m
    #52b788        40  16.80 m
    #b7e4c7        20   7.00 m
    ivory          56  15.36 m
    #f9c5d1        12   5.52 m
    #ec7696        12   6.00 m
    #b5174b        12   8.28 m
    #e9a820        12   3.12 m
    #f7d774        12   3.36 m
    Total         231  89.44 m

    """
}

const stars_and_nets = """
  circumference 32cm; division C10; thread 0.8mm; guides gold; bite 1.5mm; tail 4cm; needleful 60cm
  band stars; shape pentagon; around 10-way; toward 4-way; start 18mm; rounds 10
    colors white*2 #FFFFFF*3 navy
  band nets; shape triangle; around 6-way; toward 10-way; start 12mm; rounds 3; colors #ffd700
    together; weave stars
  band seeds; shape diamond; around 4-way; start 2mm; rounds 2; colors #ffffff
    weave seeds; under nets stars
  """

test "woven bands that take turns share their colors with each other and with the guides" {
  expect worksheet_for(stars_and_nets) == """
    From    To      Distance
    10-way  10-way   56.4 mm
    10-way  6-way    33.2 mm
    10-way  4-way    28.2 mm
    6-way   4-way    18.6 mm

    Guide circles: 15 x 40 cm of gold
    Stitch counterclockwise. Take the centers from north to south, and then eastward.
    Pin two neighboring 10-way points as north and home.
    Eastward begins at the line from north through home to south. A center on it comes first.

    Step  Band   Round  Color         Cut  To 10-way  To 6-way  To 4-way  Passes
       1  stars      1  white  12 x 51 cm          -         -   22.3 mm  -
       2  nets       1  gold   20 x 48 cm    23.5 mm         -         -  weave stars
       3  stars      2  white           -          -         -   23.2 mm  weave nets
       4  nets       2  gold            -    24.8 mm         -         -  weave stars
       5  stars      3  white           -          -         -   24.1 mm  weave nets
       6  nets       3  gold            -    26.2 mm         -         -  weave stars
       7  stars      4  white  12 x 39 cm          -         -   25.0 mm  weave nets
       8  stars      5  white           -          -         -   25.9 mm  weave nets
       9  stars      6  navy   12 x 25 cm          -         -   26.8 mm  weave nets
      10  stars      7  white  12 x 25 cm          -         -   27.7 mm  weave nets
      11  seeds      1  white  30 x 15 cm     4.6 mm    2.8 mm         -  under stars, under nets, weave seeds
      12  seeds      2  white           -     6.1 mm    3.8 mm         -  under stars, under nets, weave seeds

    Color  Pieces   To buy
    gold       35  15.60 m
    white      66  18.30 m
    navy       12   3.00 m
    Total     113  36.90 m

    """
}

test "from any two pins that the worksheet allows, a maker takes the centers as they're drawn" {
  (division, motif) = (each(Division.all), each(Motif.all))
  plan = Plan { division, bands: [BandPlan { motif, rounds: 1 }] }
  printed = worksheet_for(plan.file())
  choices = Kind.all
    .filter(
      kind => printed.contains("Pin two neighboring {kind.ways}-way points as north and home")
    )
    .flat_map(kind => worksheet_model.all_pins(division, kind))

  // Each of the solid's edges can be pinned either way round.
  expect choices.size == if division == :c8 { 24 } else { 60 }

  drawn = stitched(plan.file()).rings.map(ring => ring.outline.center)
  centers = solids.points(division, maker.kinds_of(motif, division).0)
  expect drawn.size == centers.size
  for pins in choices {
    for index, center in pins.in_order(centers) {
      expect (pins.turn_upright(center) - drawn[index]).length() < 1e-9
    }
  }
}

fn expect_the_makers_worksheet(job: Job) {
  laps = maker.stitch(job.plan)
  too_long = laps.first_where(lap => not job.fits([lap]))
  printed = worksheet_for(job.file()) catch TooLong(problem) {
    expect (problem.round.band, problem.round.number, problem.length)
      == too_long.map(lap => (lap.band, lap.round, i128(job.piece_for([lap]))))
    return
  }

  expect too_long is none
  [_, _, steps, purchases] = printed.split_text("\n\n").list() else panic("expected 4 parts")
  (expected_steps, expected_purchases) = job.steps_and_purchases(laps)
  expect cells(steps)[1..] == expected_steps
  expect cells(purchases)[1..] == expected_purchases

  // The report lists the same colors, in the same order.
  expect expected_purchases[..expected_purchases.size - 1].map(row => row[0])
    == stitched(job.file()).skeins().map(skein => skein.dye.name)
}

test "every figure has a maker's worksheet, out to every limit" {
  band = BandPlan { motif: each(Motif.all), limit: each(Limit.all), start: 1300 }
  plan = Plan { division: each(Division.all), bands: [band] }
  colors: List<List<worksheet_model.Spelling>> = [[:red, :short_red, :long_red, :navy]]
  expect_the_makers_worksheet(Job {
    plan,
    colors,
    borders: [],
    bite: 1500,
    tail: 20_000,
    needleful: 500_000,
  })
}

test "a tangled ball has a maker's worksheet, or is refused, for any needleful" {
  expect_the_makers_worksheet(Job {
    plan: sample_plans.tangled_plan(each(Division.all)),
    colors: [[:short_red], [:red], [:like_guides, :navy], [:navy]],
    borders: [:navy, :long_red],
    bite: 2000,
    tail: 30_000,
    needleful: each(170_000, 200_000, 259_999, 400_000, 700_000, 9_000_000),
  })
}

test "any ball has a maker's worksheet, or is refused" (choice: JobChoice) {
  set_time_limit(120s)
  expect_the_makers_worksheet(worksheet_model.job_of(choice))
}
