// Which rounds each piece of thread stitches, and how long to cut it.
import colors { Color }
import ./length {
  Centimeters, Microns, Picometers, microns_per_centimeter, picometers_per_centimeter,
  picometers_per_micron,
}

// One round of one band. `stitching` is the thread that it takes at each center, with its bites.
pub data Round { band: Size, number: Size, color: Color, stitching: Picometers }

// A piece stitches those of `rounds[first..end]` that are of its band, and waits during the others.
pub data Piece { band: Size, first: Size, end: Size, length: Centimeters }

// This round alone needs a piece of `length`, which is more than the needleful.
pub data TooLong { round: Round, length: Centimeters }

// Shares out the rounds, which are in stitching order, among pieces.
pub fn pieces(rounds: [Round], tail: Microns, needleful: Microns) -> List<Piece> {
  claim succeeds == every round in rounds { is_within(needleful, round.stitching, tail) }
  claim if fails TooLong { round, length } {
    round == rounds.first_where(each => not is_within(needleful, each.stitching, tail))
      and length == to_cut(round.stitching, tail)
  }

  // Every round comes from exactly one piece.
  claim if succeeds {
    every index, round in rounds {
      result.count(piece => piece.band == round.band and piece.first <= index < piece.end) == 1
    }
  }

  claim if succeeds {
    every piece in result { is_cut_as_asked(piece, rounds, tail, needleful) }
  }

  // No piece runs out before its last round is done, or is too long to stitch with.
  claim if succeeds {
    every piece in result {
      needed = stitching_of(rounds[piece.first..piece.end], piece.band) + 2 * tail * 1_000_000
      needed <= piece.length * 10_000_000_000 <= needleful * 1_000_000
    }
  }

  if rounds.first_where(round => not fits(round.stitching, tail, needleful)) is some(round) {
    fail TooLong { round, length: piece_length(round.stitching, tail) }
  }

  var begun = List<Piece>()
  for index, round in rounds {
    invariant every piece in begun { piece.first < index }
    invariant every at, each in rounds {
      holders = begun.count(piece => piece.band == each.band and piece.first <= at < piece.end)
      holders <= 1 and (at >= index or holders == 1)
    }

    if not begun.any(piece => piece.band == round.band and index < piece.end) {
      begun.push(longest_piece(rounds, index, tail, needleful))
    }
  }

  begun
}

fn longest_piece(rounds: [Round], first: Size, tail: Microns, needleful: Microns) -> Piece {
  require first < rounds.size
  claim result.first == first and result.band == rounds[first].band
  claim if is_within(needleful, rounds[first].stitching, tail) {
    is_cut_as_asked(result, rounds, tail, needleful)
  }

  Round { band, color, .. } = rounds[first]
  var stitching = rounds[first].stitching, end = first + 1
  while end < rounds.size {
    next = rounds[end]
    if next.band == band {
      if next.color != color or not fits(stitching + next.stitching, tail, needleful) { break }
      stitching += next.stitching
    }

    end += 1
  }

  Piece { band, first, end, length: piece_length(stitching, tail) }
}

fn fits(stitching: Picometers, tail: Microns, needleful: Microns) -> Bool {
  piece_length(stitching, tail) * microns_per_centimeter <= needleful
}

// Returns the length to cut for this much stitching, with a tail at each end.
pub fn piece_length(stitching: Picometers, tail: Microns) -> Centimeters {
  claim result == to_cut(stitching, tail)

  needed = stitching + 2 * i128(tail) * picometers_per_micron
  (needed + picometers_per_centimeter - 1).floor_div(picometers_per_centimeter)
}

// The piece has whole rounds of one color, is just long enough for them, and can't take the next.
spec fn is_cut_as_asked(piece: Piece, rounds: [Round], tail: Int, needleful: Int) -> Bool {
  if not (piece.first < piece.end <= rounds.size) { return false }

  own = rounds[piece.first..piece.end]
  (color, stitching) = (rounds[piece.first].color, stitching_of(own, piece.band))
  is_full = piece.end == rounds.size or {
    next = rounds[piece.end]
    next.band == piece.band
      and (next.color != color or not is_within(needleful, stitching + next.stitching, tail))
  }

  rounds[piece.first].band == piece.band
    and piece.length == to_cut(stitching, tail)
    and is_within(needleful, stitching, tail)
    and is_full
    and every round in own { round.band != piece.band or round.color == color }
}

spec fn stitching_of(rounds: [Round], band: Int) -> Int {
  rounds.sum(round => if round.band == band { round.stitching } else { 0 })
}

spec fn to_cut(stitching: Int, tail: Int) -> Int {
  (stitching + 2 * tail * 1_000_000).ceil_div(10_000_000_000)
}

spec fn is_within(needleful: Int, stitching: Int, tail: Int) -> Bool {
  to_cut(stitching, tail) * 10_000 <= needleful
}
