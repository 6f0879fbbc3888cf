expect piece_length(250_000_000_000, 50_000) == 35
expect piece_length(250_000_000_001, 50_000) == 36
expect piece_length(250_000_000_000, 1) == 26

const red = colors.rgb(255, 0, 0)
const blue = colors.rgb(0, 0, 255)

fn round_of(band: Size, color: Color, millimeters: Size) -> Round {
  Round { band, number: 0, color, stitching: i128(millimeters) * 1_000_000_000 }
}

// Says where each piece begins and how long it is, with tails of 1 cm.
fn summary(rounds: [Round], needleful: Microns) -> Text {
  pieces(rounds, 10_000, needleful).map(piece => "{piece.first}:{piece.length}").join(" ")
}

expect summary([], 1) == ""

test "a piece is rounded up once, and may be just as long as the needleful" {
  rounds = [round_of(0, red, 31), round_of(0, red, 32), round_of(0, red, 33)]
  expect summary(rounds, 120_000) == "0:12"
  expect summary(rounds, 119_999) == "0:9 2:6"
  expect summary(rounds, 60_000) == "0:6 1:6 2:6"
}

test "a change of color ends a piece, even if the color comes back" {
  rounds = [red, red, blue, red].map(color => round_of(0, color, 10))
  expect summary(rounds, 1_000_000) == "0:4 2:3 3:3"
}

test "a piece waits while another band is worked, and never stitches it" {
  rounds = [round_of(0, red, 10), round_of(1, red, 50), round_of(0, red, 20), round_of(1, blue, 60)]
  expect summary(rounds, 1_000_000) == "0:5 1:7 3:8"
}

test "the first round that's too long by itself is refused" {
  rounds = [round_of(0, red, 10), round_of(1, red, 41), round_of(0, red, 90)]
  expect summary(rounds, 69_999) fails TooLong { round: Round { band: 1, .. }, length: 7 }
}
