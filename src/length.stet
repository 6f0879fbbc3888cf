// Lengths on the real ball. They're whole microns, so that counting rounds is exact.

pub type Microns = Int where it >= 0
pub type PositiveMicrons = Int where it >= 1

// A micron is the last place of each.
type Millimeters = Decimal(3)
type Centimeters = Decimal(4)

// Reads a length such as "0.7mm" or "28 cm".
pub fn parse(text: Str) -> Microns? {
  if text.strip_suffix("cm") is some(number) {
    return Microns.of((try Centimeters.read(number.trim())).units)
  }

  number = try text.strip_suffix("mm")
  Microns.of((try Millimeters.read(number.trim())).units)
}

pub fn in_millimeters(length: Microns) -> Text {
  "{Millimeters.units(length).text().without_trailing_zeros()} mm"
}

// Rounds to a tenth of a millimeter, with halves going up.
pub fn to_nearest_tenth(length: Microns) -> Text {
  tenths = (length + 50) / 100
  "{tenths / 10}.{tenths % 10} mm"
}

expect parse("0.7mm") == 700
expect parse("28 cm") == 280_000
expect parse("0mm") == 0
expect parse(each("", "mm", "28", "-1mm", "2in", "0.0001mm", "99999999999999999999cm")) is none
expect in_millimeters(12_500) == "12.5 mm"
expect to_nearest_tenth(each(31_250, 31_349)) == "31.3 mm"
expect to_nearest_tenth(89_950) == "90.0 mm"

test "a length reads back as it's printed" (length: Microns) {
  expect parse(in_millimeters(length)) == length
}
