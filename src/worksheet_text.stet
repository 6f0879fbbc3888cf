// The printed worksheet.
import unicode
import ./length
import ./worksheet { Cut, Worksheet }

pub fn text(sheet: Worksheet) -> Text { [marking_table(sheet), guide_lines(sheet)].join("\n") }

fn marking_table(sheet: Worksheet) -> Text {
  var rows: List<List<Text>> = [["From", "To", "Distance"]]
  for marking in sheet.markings {
    rows.push([marking.from.label, marking.to.label, length.to_nearest_tenth(marking.distance)])
  }

  unicode.format_table(rows, [:left, :left, :right])
}

fn guide_lines(sheet: Worksheet) -> Text {
  "Guide circles: {describe_cut(sheet.guide_circles)} of {sheet.guide_circles.dye.name}\n"
    + "Stitch counterclockwise. Take the centers from north to south, and then eastward.\n"
}

fn describe_cut(cut: Cut) -> Text { "{cut.pieces} x {cut.length} cm" }
