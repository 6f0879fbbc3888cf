import ./samples { c8, cells, stitched }

fn worksheet_for(lines: Str) -> Text {
  ball = stitched(lines)
  text(ball.pattern, Worksheet(ball))
}

// Returns the cells under one heading of the table of steps.
fn column(lines: Str, heading: Str) -> List<Text> {
  rows = cells(worksheet_for(lines).split_text("\n\n").list()[2])
  index = rows[0].find(heading) else panic("the table has this heading")
  rows[1..].map(row => row[index])
}

fn hexagons(name: Str) -> Text {
  "band {name}; shape hexagon; around 6-way; rounds 2; colors red;"
}

test "a C10 ball is marked from its 10-way points" {
  expect worksheet_for("circumference 32cm; division C10; guides gold; tail 4cm").starts_with("""
    From    To      Distance
    10-way  10-way   56.4 mm
    10-way  6-way    33.2 mm
    10-way  4-way    28.2 mm
    6-way   4-way    18.6 mm

    Guide circles: 15 x 40 cm of gold
    """)
}

test "a distance that's exactly halfway is rounded up, whatever the ball's size" {
  // An eighth of the circumference is 0.05 mm more than `tenths`.
  tenths = each(1..400) * 7
  sheet = worksheet_for("circumference {F64(tenths * 8 + 4) / 10.0}mm; division C8")
  expect sheet.lines()[3].ends_with(" {(tenths + 1) / 10}.{(tenths + 1) % 10} mm")
}

test "a guide circle is one piece with two tails, whatever the needleful" {
  (lines, cut) = each(
    ("circumference 25cm; needleful 1cm", "9 x 35 cm"),
    ("circumference 250.001mm", "9 x 36 cm"),
    ("circumference 24.5cm; tail 2.5mm; bite 9cm", "9 x 25 cm"),
    ("circumference 25cm; tail 900000000000000cm", "9 x 1800000000000025 cm"),
  )

  expect worksheet_for("{lines}; division C8").contains("Guide circles: {cut} of goldenrod\n")
}

test "bands that are together take turns, for the rounds that they really get" {
  squares = "band b; shape square; around 8-way; toward 6-way; colors red; start 42mm; rounds 9;"
  lines = "{c8} {hexagons("a")} {squares} together; {hexagons("c")}"
  expect column(lines, "Step").join(" ") == "1 2 3 4 5 6 7"
  expect column(lines, "Band").join(" ") == "a b a b b c c"
  expect column(lines, "Round").join(" ") == "1 1 2 2 3 1 2"
}

test "a color is spelled as it's first used on the ball" {
  a = hexagons("a").replace("red", "#f00 #FFF")
  b = hexagons("b").replace("red", "white #ff0000")
  expect column("{c8} guides red; {a} {b} together", "Color") == ["red", "white", "white", "red"]
}

test "a diamond's corners are at two distances, each under the point that it aims at" {
  // The middle of this thread runs through all four of the center's neighbors.
  lines =
    "{c8} band a; shape diamond; around 4-way; colors red; start 29.5mm; rounds 1;" + "limit 4-way"
  expect ["To 8-way", "To 6-way", "To 4-way"].flat_map(heading => column(lines, heading))
    == ["45.0 mm", "35.3 mm", "-"]
}

test "a corner that's past a guide point is still under the first that its line leads to" {
  lines = "{c8} band a; shape square; around 8-way; toward 4-way; colors red; start 44.5mm;"
    + "rounds 1; limit 8-way"
  expect ["To 8-way", "To 6-way", "To 4-way"].flat_map(heading => column(lines, heading))
    == ["-", "-", "54.7 mm"]
}

test "a weave counts for both bands once they have thread, and an underpass for one" {
  (request, passes) = each(
    ("together; weave a", "- | weave a | weave b | weave a"),
    ("together; under a", "- | under a | - | under a"),
    ("weave a", "- | - | weave a | weave a"),
    ("under b; weave a", "- | - | weave a, under b | weave a, under b"),
    ("weave b", "- | - | weave b | weave b"),
  )

  expect column("{c8} {hexagons("a")} {hexagons("b")} {request}", "Passes").join(" | ") == passes
}

const rings = "{c8} bite 0mm; tail 0mm; band rings; shape hexagon; around 6-way; start 10mm;"
  + "rounds 5; colors teal"

test "the needleful holds a piece's length after it's rounded up" {
  expect column("needleful 16cm; {rings}", "Cut")
    == ["8 x 16 cm", "-", "8 x 9 cm", "8 x 10 cm", "8 x 10 cm"]
  expect column("needleful 15.9cm; {rings}", "Cut")
    == ["8 x 8 cm", "8 x 8 cm", "8 x 9 cm", "8 x 10 cm", "8 x 10 cm"]
}

test "a piece goes on through another spelling of its color, and takes a bite at each corner" {
  // The two rounds have 13.9 mm of thread on the ball.
  band = hexagons("a").replace("red", "red #F00")
  expect column("{c8} bite 1cm; tail 1cm; {band}", "Cut") == ["8 x 16 cm", "-"]
}
