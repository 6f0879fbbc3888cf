// The rounds, crossings and thread that a maker should be told, counted from the model's laps.
import colors { Color }
import ./crossing_model
import ./maker { Lap }
import ./plans { Plan }
import ./solids

// Rounds up to a centimeter.
pub fn meters(microns: F64) -> Text {
  centimeters = (microns / 10_000.0).ceil().to_int() else panic("a length is finite")
  "{centimeters / 100}.{(centimeters % 100).zero_pad(2)} m"
}

fn rounds_stitched(laps: [Lap], band: Size) -> Int {
  Set.of(laps.filter(lap => lap.band == band).map(lap => lap.round)).size
}

pub fn last_round(plan: Plan, laps: [Lap], band: Size) -> Text {
  last = rounds_stitched(laps, band)
  inside = rounds_stitched(laps.filter(lap => not lap.is_border), band)
  missing = (plan.bands[band].rounds else inside) - inside
  if missing == 0 { "{last}" } else { "{last} of {last + missing}" }
}

// Returns the microns of each color, in the order that they're first used.
pub fn skeins(plan: Plan, laps: [Lap]) -> List<(Color, F64)> {
  guides = F64(solids.circles(plan.division).size * plan.circumference)
  var dyes = List<Color>()
  for lap in laps { dyes.push_unique(lap.dye()) }
  [(plans.guides, guides)] + dyes.map(dye => {
    (dye, laps.filter(lap => lap.dye() == dye).sum(lap => lap.length(plan)))
  })
}

// Returns the cells of each row of the table of colors.
pub fn color_rows(plan: Plan, laps: [Lap]) -> List<List<Text>> {
  lengths = skeins(plan, laps)
  var rows: List<List<Text>> = [["Color", "Thread"]]
  for (dye, length) in lengths { rows.push([plans.hex(dye), meters(length)]) }
  rows.push(["Total", meters(lengths.sum(((_, length)) => length))])
  rows
}

// Returns the cells of a band's row in the report.
pub fn band_row(plan: Plan, laps: [Lap], index: Size) -> List<Text> {
  band = plan.bands[index]
  own = laps.filter(lap => lap.band == index)
  (limit, room) = maker.limit_of(plan, band)
  gap = room - band.start - rounds_stitched(laps, index) * plan.thread
  around = maker.kinds_of(band.motif, plan.division).0
  [
    "b{index}",
    if plan.division == :c8 { band.motif.on_c8 } else { band.motif.on_c10 },
    "{own.count(lap => lap.round == 0)} x {around.ways}-way",
    last_round(plan, laps, index),
    "{limit.ways}-way",
    "{F64(gap) / 1000.0} mm",
    meters(own.sum(lap => lap.length(plan))),
  ]
}

pub fn crossing_rows(plan: Plan) -> List<List<Text>> {
  pairs = crossing_model.count(plan)
  if pairs.is_empty() { return [["No threads cross."]] }

  var rows: List<List<Text>> = [["Later thread", "Earlier thread", "Crosses over", "Passes under"]]
  for pair in pairs {
    rows.push(["b{pair.later}", "b{pair.earlier}", "{pair.over}", "{pair.under}"])
  }

  rows
}

// Adds up how much of each round of one band is shared with each round of the other.
fn shared_microns(plan: Plan, laps: [Lap], first: Size, second: Size) -> Int {
  var shared = 0
  for round in 0..rounds_stitched(laps, first) {
    for other in 0..rounds_stitched(laps, second) {
      apart = plan.bands[first].start - plan.bands[second].start + (round - other) * plan.thread
      shared += max(plan.thread - apart.abs(), 0)
    }
  }

  shared
}

// Returns the lines that tell of bands that lie along each other.
pub fn overlap_lines(plan: Plan, laps: [Lap]) -> List<Text> {
  var lines = List<Text>()
  for second, band in plan.bands {
    for first, above in plan.bands[..second] {
      if above.motif != band.motif { continue }
      shared = F64(shared_microns(plan, laps, first, second)) / 1000.0
      if shared == 0.0 { continue }
      lines.push(
        "Bands b{first} and b{second} lie along each other for {shared} mm of their width."
      )
    }
  }

  lines
}
