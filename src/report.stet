// The printed summary of a ball.
import unicode
import ./crossings
import ./length
import ./overlap
import ./temari { Temari }

pub fn text(ball: Temari) -> Text {
  [
    "{title(ball)}\n",
    bands_table(ball),
    crossings_table(ball) + overlap_lines(ball),
    thread_table(ball),
  ].join("\n")
}

pub fn title(ball: Temari) -> Text {
  size = length.in_millimeters(ball.pattern.circumference)
  thread = length.in_millimeters(ball.pattern.thread_width)
  "{ball.pattern.division.label} ball, {size} around, in {thread} thread"
}

// Also gives the round that was asked for, if the limit came first.
pub fn last_round(ball: Temari, band: Size) -> Text {
  require band < ball.layouts.size
  claim result
    == if ball.pattern.bands[band].wanted_rounds() is some(asked)
        and asked > ball.last_round(band) {
          "{ball.last_round(band)} of {asked}"
        } else {
          "{ball.last_round(band)}"
        }

  last = ball.last_round(band)
  wanted = ball.pattern.bands[band].wanted_rounds() else last
  if wanted == last { "{last}" } else { "{last} of {wanted}" }
}

fn bands_table(ball: Temari) -> Text {
  var rows: List<List<Text>> = [
    ["Band", "Shape", "Centers", "Last round", "Limit", "Gap", "Thread"],
  ]
  for index, band in ball.pattern.bands {
    layout = ball.layouts[index]
    rows.push([
      band.name,
      band.figure.shape.name,
      "{layout.outlines.size} x {band.figure.around.label}",
      last_round(ball, index),
      layout.limit.label,
      length.in_millimeters(layout.growth.gap()),
      length.in_meters_rounded_up(ball.band_length(index)),
    ])
  }

  unicode.format_table(rows, [:left, :left, :right, :right, :left, :right, :right])
}

fn crossings_table(ball: Temari) -> Text {
  pairs = crossings.count(ball)
  if pairs.is_empty() { return "No threads cross.\n" }

  bands = ball.pattern.bands
  var rows: List<List<Text>> = [["Later thread", "Earlier thread", "Crosses over", "Passes under"]]
  for pair in pairs {
    rows.push([bands[pair.later].name, bands[pair.earlier].name, "{pair.over}", "{pair.under}"])
  }

  unicode.format_table(rows, [:left, :left, :right, :right])
}

fn overlap_lines(ball: Temari) -> Text {
  var lines = ""
  for pair in overlap.all(ball) {
    names = "{ball.pattern.bands[pair.first].name} and {ball.pattern.bands[pair.second].name}"
    width = length.in_millimeters(pair.width)
    lines.add("Bands {names} lie along each other for {width} of their width.\n")
  }

  lines
}

fn thread_table(ball: Temari) -> Text {
  skeins = ball.skeins()
  var rows: List<List<Text>> = [["Color", "Thread"]]
  for skein in skeins {
    rows.push([skein.dye.name, length.in_meters_rounded_up(skein.length)])
  }

  rows.push(["Total", length.in_meters_rounded_up(skeins.sum(skein => skein.length))])
  unicode.format_table(rows, [:left, :right])
}
