// What a maker chooses: the ball, its division and the bands to stitch on it.
import colors { Color }
import ./division { Division, Kind }
import ./length { Microns, PositiveMicrons }
import ./outline { Figure }
import ./underpass { Underpass }

// `wrap` is the color of the bare ball. The bands are in the order that they're begun.
pub data Pattern {
  circumference: PositiveMicrons,
  division: Division,
  thread_width: PositiveMicrons,
  wrap: Dye,
  guides: Dye,
  bite: Microns,               // The thread that each corner's stitch takes.
  tail: Microns,               // The spare at each end of a piece.
  needleful: PositiveMicrons,  // The longest piece that the maker will stitch with.
  bands: List<Band>,
  underpasses: List<Underpass>,
}

// A color of thread, with the name that the maker gave it.
pub data Dye { name: Text, color: Color }

pub type RoundCount = Int where it >= 1

// Consecutive rounds of one color.
pub data Stripe { dye: Dye, rounds: RoundCount }
pub type Stripes = List<Stripe> where it.size > 0

pub data Band {
  name: Text,
  figure: Figure,
  stripes: Stripes,
  border: Dye?,  // The color of one more round, outside those of the stripes.
  start: Microns,
  rounds: RoundCount?,  // Inside any border. If this is none, the band grows until its limit.
  limit: Kind?,         // If this is none, the limit is the first guide point of any kind.
  stage: Size,          // Bands of the same stage are worked together.
}

// Returns how many rounds were asked for, with the border. `rounds` may already be the largest Int.
pub fn Band.wanted_rounds(self) -> i128? {
  claim (result is none) == (@rounds is none)
  claim if result is some(wanted) and @rounds is some(count) {
    wanted == count + (if @border is none { 0 } else { 1 })
  }

  inside = i128(try @rounds)
  if @border is none { inside } else { inside + 1 }
}

// Returns a round's color, in a band that really gets `round_count` rounds. The border is the last
// of those, even if the limit stopped the band early.
pub fn Band.dye(self, round: Size, round_count: Int) -> Dye {
  if @border is some(border) and round + 1 == round_count { border } else { @stripe_dye(round) }
}

// The stripes repeat for as long as the band grows. Rounds are counted from 0.
pub fn Band.stripe_dye(self, round: Size) -> Dye {
  claim any index, stripe in @stripes {
    place = round % rounds_in(@stripes) - rounds_in(@stripes[..index])
    0 <= place < stripe.rounds and result == stripe.dye
  }

  var left = round
  spec var repeats = 0
  loop {
    invariant repeats >= 0 and left + repeats * rounds_in(@stripes) == round

    for stripe in @stripes {
      if left < stripe.rounds { return stripe.dye }
      left -= stripe.rounds
    }

    spec repeats += 1
  }
}

spec fn rounds_in(stripes: [Stripe]) -> Int { stripes.sum(stripe => stripe.rounds) }
