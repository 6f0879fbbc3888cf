import ./samples { stitched }

fn worksheet_for(lines: Str) -> Text { text(Worksheet(stitched(lines))) }

test "a C10 ball is marked from its 10-way points" {
  expect worksheet_for("circumference 32cm; division C10; guides gold; tail 4cm").starts_with("""
    From    To      Distance
    10-way  10-way   56.4 mm
    10-way  6-way    33.2 mm
    10-way  4-way    28.2 mm
    6-way   4-way    18.6 mm

    Guide circles: 15 x 40 cm of gold
    """)
}

test "a distance that's exactly halfway is rounded up, whatever the ball's size" {
  // An eighth of the circumference is 0.05 mm more than `tenths`.
  tenths = each(1..400) * 7
  sheet = worksheet_for("circumference {F64(tenths * 8 + 4) / 10.0}mm; division C8")
  expect sheet.lines()[3].ends_with(" {(tenths + 1) / 10}.{(tenths + 1) % 10} mm")
}

test "a guide circle is one piece with two tails, whatever the needleful" {
  (lines, cut) = each(
    ("circumference 25cm; needleful 1cm", "9 x 35 cm"),
    ("circumference 250.001mm", "9 x 36 cm"),
    ("circumference 24.5cm; tail 2.5mm; bite 9cm", "9 x 25 cm"),
    ("circumference 25cm; tail 900000000000000cm", "9 x 1800000000000025 cm"),
  )

  expect worksheet_for("{lines}; division C8").contains("Guide circles: {cut} of goldenrod\n")
}
