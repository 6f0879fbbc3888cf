// What a maker means to stitch, as plain values. A test gives the program a plan's pattern file,
// and gives the model the plan itself, so that reading the file is tested too.
import colors { Color }
import math { tau }
import ./division { Division }
import ./samples { Limit, Motif }

// Lengths are in microns.
pub data Plan {
  division: Division,
  circumference: Int = 200_000,
  thread: Int = 3000,
  bands: List<BandPlan> = [],
}

// `under` and `weave` have the positions of bands in the plan.
pub data BandPlan {
  motif: Motif,
  limit: Limit = :first,
  start: Int = 0,
  rounds: Int? = none,
  has_border: Bool = false,
  is_together: Bool = false,
  under: List<Int> = [],
  weave: List<Int> = [],
}

// Converts a length on the ball to radians.
pub fn Plan.angle(self, microns: Int) -> F64 { tau * F64(microns) / F64(@circumference) }

pub const wrap = colors.rgb(0x10, 0x10, 0x40)
pub const guides = colors.rgb(0x90, 0x90, 0x90)

// Each of up to four bands has three hues of its own, which repeat. They're muted, so that they
// keep their hues when they're shaded.
pub fn dye(band: Int, round: Int) -> Color {
  require band < 4

  hue = tau * F64(band * 3 + round % 3) / 12.0
  colors.oklab(0.7, 0.08 * hue.cos(), 0.08 * hue.sin())
}

// A band's border is paler than any of those.
pub fn border_dye(band: Int) -> Color {
  require band < 4

  hue = tau * F64(band) / 4.0
  colors.oklab(0.7, 0.04 * hue.cos(), 0.04 * hue.sin())
}

pub fn hex(color: Color) -> Text { "#{Int(color.rgba).hex(8)[..6]}" }

pub fn Plan.file(self) -> Text {
  @file_with(band => [0, 1, 2].map(round => hex(dye(band, round))), band => hex(border_dye(band)))
}

// Writes the file in other colors. Each function is given a band's position.
pub fn Plan.file_with(
  self,
  colors_of: fn(Size) -> List<Text>,
  border_of: fn(Size) -> Text,
) -> Text {
  var lines = "circumference {millimeters(@circumference)}; division {@division.label};"
  lines += "thread {millimeters(@thread)}; wrap {hex(wrap)}; guides {hex(guides)};"
  for index, band in @bands {
    lines += samples.band("b{index}", @division, band.motif, band.limit)
    lines += "colors {colors_of(index).join(" ")};"
    lines += "start {millimeters(band.start)};"
    if band.rounds is some(count) { lines += "rounds {count};" }
    if band.has_border { lines += "border {border_of(index)};" }
    if band.is_together { lines += "together;" }
    if not band.under.is_empty() { lines += "under {names(band.under)};" }
    if not band.weave.is_empty() { lines += "weave {names(band.weave)};" }
  }

  lines.replace(";", "\n")
}

pub fn millimeters(microns: Int) -> Text { "{microns / 1000}.{(microns % 1000).zero_pad(3)}mm" }

fn names(bands: [Int]) -> Text { bands.map(band => "b{band}").join(" ") }
