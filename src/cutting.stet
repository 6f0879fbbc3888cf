// How long to cut each piece of thread.
import ./length { Microns }

// A piece is only rounded once, so its parts are added up in a unit that's too fine to matter.
// These are wide enough for the longest lengths that a pattern can give.
pub type Picometers = i128
pub type Centimeters = i128

pub const picometers_per_micron = 1_000_000
const picometers_per_centimeter = 10_000 * picometers_per_micron

// Returns the length to cut for this much stitching, with a tail at each end.
pub fn piece_length(stitching: Picometers, tail: Microns) -> Centimeters {
  claim is_rounded_up(result, stitching + 2 * tail * 1_000_000)

  needed = stitching + 2 * i128(tail) * picometers_per_micron
  (needed + picometers_per_centimeter - 1).floor_div(picometers_per_centimeter)
}

spec fn is_rounded_up(centimeters: Int, picometers: Int) -> Bool {
  (centimeters - 1) * 10_000_000_000 < picometers <= centimeters * 10_000_000_000
}

expect piece_length(250_000_000_000, 50_000) == 35
expect piece_length(250_000_000_001, 50_000) == 36
expect piece_length(250_000_000_000, 1) == 26
