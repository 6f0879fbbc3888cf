// The printed worksheet.
import unicode
import ./division { Kind }
import ./length
import ./pattern { Pattern }
import ./worksheet { Cut, Step, Worksheet }

const empty_cell = "-"

pub fn text(pattern: Pattern, sheet: Worksheet) -> Text {
  [
    marking_table(sheet),
    guide_lines(pattern, sheet),
    steps_table(pattern, sheet),
    buying_table(sheet),
  ].join("\n")
}

fn marking_table(sheet: Worksheet) -> Text {
  var rows: List<List<Text>> = [["From", "To", "Distance"]]
  for marking in sheet.markings {
    rows.push([marking.from.label, marking.to.label, length.to_nearest_tenth(marking.distance)])
  }

  unicode.format_table(rows, [:left, :left, :right])
}

fn guide_lines(pattern: Pattern, sheet: Worksheet) -> Text {
  "Guide circles: {describe_cut(sheet.guide_circles)} of {sheet.guide_circles.dye.name}\n"
    + "Stitch counterclockwise. Take the centers from north to south, and then eastward.\n"
    + "Pin two neighboring {pattern.division.pole.label} points as north and home.\n"
    + "Eastward begins at the line from north through home to south. A center on it comes first.\n"
}

fn steps_table(pattern: Pattern, sheet: Worksheet) -> Text {
  kinds = pattern.division.kinds()
  to = kinds.map(kind => "To {kind.label}")
  var rows: List<List<Text>> = [
    ["Step", "Band", "Round", "Color", "Cut", to[0], to[1], to[2], "Passes"],
  ]
  for index, step in sheet.steps {
    rows.push([
      "{index + 1}",
      pattern.bands[step.band].name,
      "{step.round + 1}",
      step.dye.name,
      if step.cut is some(cut) { describe_cut(cut) } else { empty_cell },
      corner_cell(step, kinds[0]),
      corner_cell(step, kinds[1]),
      corner_cell(step, kinds[2]),
      passes_cell(pattern, step),
    ])
  }

  unicode.format_table(rows, [:right, :left, :right, :left, :right, :right, :right, :right, :left])
}

fn corner_cell(step: Step, kind: Kind) -> Text {
  corner = step.corners.first_where(corner => corner.toward == kind) else return empty_cell
  length.to_nearest_tenth(corner.distance)
}

fn passes_cell(pattern: Pattern, step: Step) -> Text {
  if step.passes.is_empty() { return empty_cell }
  step.passes.map(pass => "{pass.style.name} {pattern.bands[pass.other].name}").join(", ")
}

fn buying_table(sheet: Worksheet) -> Text {
  purchases = sheet.purchases
  var rows: List<List<Text>> = [["Color", "Pieces", "To buy"]]
  for purchase in purchases {
    rows.push([purchase.dye.name, "{purchase.pieces}", length.in_meters(purchase.length)])
  }

  rows.push([
    "Total",
    "{purchases.sum(purchase => purchase.pieces)}",
    length.in_meters(purchases.sum(purchase => purchase.length)),
  ])
  unicode.format_table(rows, [:left, :right, :right])
}

fn describe_cut(cut: Cut) -> Text { "{cut.pieces} x {length.in_centimeters(cut.length)}" }
