// Lengths on the real ball: their units, and how they're read and printed.

// A pattern's lengths are whole microns, so that counting rounds is exact.
pub type Microns = Int where it >= 0
pub type PositiveMicrons = Int where it >= 1

// A piece is cut in whole centimeters. It's only rounded once, so its parts are added up in a unit
// that's too fine to matter. These are wide enough for the longest lengths that a pattern can give.
pub type Centimeters = i128
pub type Picometers = i128 where it >= 0

pub const microns_per_centimeter = 10_000
pub const picometers_per_micron = 1_000_000
pub const picometers_per_centimeter = microns_per_centimeter * picometers_per_micron

// Microns as they're written in a larger unit. A micron is the last place of each.
type DecimalMillimeters = Decimal(3)
type DecimalCentimeters = Decimal(4)

// Reads a length such as "0.7mm" or "28 cm".
pub fn parse(text: Str) -> Microns? {
  if text.strip_suffix("cm") is some(number) {
    return Microns.of((try DecimalCentimeters.read(number.trim())).units)
  }

  number = try text.strip_suffix("mm")
  Microns.of((try DecimalMillimeters.read(number.trim())).units)
}

pub fn in_millimeters(length: Microns) -> Text {
  "{DecimalMillimeters.units(length).text().without_trailing_zeros()} mm"
}

// Rounds to a tenth of a millimeter, with halves going up.
pub fn to_nearest_tenth(length: Microns) -> Text {
  tenths = (length + 50) / 100
  "{tenths / 10}.{tenths % 10} mm"
}

pub fn in_centimeters(length: Centimeters) -> Text { "{length} cm" }

pub fn in_meters(length: Centimeters) -> Text { "{length / 100}.{Int(length % 100).zero_pad(2)} m" }

// Rounds a measured length up to a whole centimeter, so that nobody buys too little.
pub fn in_meters_rounded_up(microns: F64) -> Text {
  centimeters = (microns / F64(microns_per_centimeter)).ceil()
  "{(centimeters / 100.0).to_fixed(2)} m"
}

expect parse("0.7mm") == 700
expect parse("28 cm") == 280_000
expect parse("0mm") == 0
expect parse(each("", "mm", "28", "-1mm", "2in", "0.0001mm", "99999999999999999999cm")) is none
expect in_millimeters(12_500) == "12.5 mm"
expect to_nearest_tenth(each(31_250, 31_349)) == "31.3 mm"
expect to_nearest_tenth(89_950) == "90.0 mm"
expect in_meters(305) == "3.05 m"
expect in_meters_rounded_up(2_520_000.0) == "2.52 m"
expect in_meters_rounded_up(2_520_001.0) == "2.53 m"

test "a length reads back as it's printed" (length: Microns) {
  expect parse(in_millimeters(length)) == length
}
