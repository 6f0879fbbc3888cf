// What a maker needs in order to stitch a ball: what to mark, cut, stitch and buy.
import colors { Color }
import ./cutting { Round }
import ./division { Kind }
import ./length { Centimeters, Microns, picometers_per_micron }
import ./order { Turn }
import ./pattern { Dye }
import ./temari { Ring, Temari }
import ./underpass { Pass }

pub type Worksheet {
  pub readonly markings: List<Marking>,
  pub readonly guide_circles: Cut,
  pub readonly steps: List<Step>,
  pub readonly purchases: List<Purchase>,
}
  claim buys_just(@purchases, [@guide_circles] + @steps.filter_map(step => step.cut))

// How far a guide point of one kind is from the nearest of another, or the next of the same.
pub data Marking { from: Kind, to: Kind, distance: Microns }

// Pieces of thread that are all of one color and length.
pub data Cut { dye: Dye, pieces: Size, length: Centimeters }

// One round of one band, at all of its centers. Bands and rounds are counted from 0.
pub data Step {
  band: Size,
  round: Size,
  dye: Dye,
  cut: Cut?,  // If this is none, the band's last pieces go on.
  corners: List<Corner>,
  passes: List<Pass>,
}

// How far from the center a corner is, along each guide line that leads to this kind of point.
pub data Corner { toward: Kind, distance: Microns }

// All the pieces of one color, and their length together.
pub data Purchase { dye: Dye, pieces: Int, length: Centimeters }

// The steps are the rounds of the ball that's drawn, in its order and its colors.
spec fn stitches(steps: [Step], rings: [Ring]) -> Bool {
  rounds = rings.filter(ring => ring.turn.center == 0)
  steps.size == rounds.size and every index, step in steps {
    ring = rounds[index]
    step.band == ring.turn.band
      and step.round == ring.turn.round
      and step.dye.color == ring.dye.color
  }
}

// There's one purchase for each color that's cut, of just those pieces, and there's no other.
spec fn buys_just(purchases: [Purchase], cuts: [Cut]) -> Bool {
  purchases.sum(purchase => purchase.pieces) == cuts.sum(cut => cut.pieces)
    and purchases.sum(purchase => purchase.length) == cuts.sum(cut => cut.pieces * cut.length)
    and every color: Color {
      purchases.count(purchase => purchase.dye.color == color)
          == (if cuts.any(cut => cut.dye.color == color) { 1 } else { 0 })
        and purchases.sum(purchase => if purchase.dye.color == color { purchase.pieces } else { 0 })
          == cuts.sum(cut => if cut.dye.color == color { cut.pieces } else { 0 })
        and purchases.sum(purchase => if purchase.dye.color == color { purchase.length } else { 0 })
          == cuts.sum(cut => if cut.dye.color == color { cut.pieces * cut.length } else { 0 })
    }
}

// A round has as many steps as it has rings at the first center.
proof fn steps_count_rings(steps: [Step], rings: [Ring], band: Size, round: Size) {
  require stitches(steps, rings)
  claim steps.count(step => step.band == band and step.round == round)
    == rings.count(ring => ring.turn == Turn { band, round, center: 0 })

  if rings.last() is some(last) {
    earlier = if last.turn.center == 0 { steps[..steps.size - 1] } else { steps }
    steps_count_rings(earlier, rings[..rings.size - 1], band, round)
  }
}

pub fn Worksheet.new(ball: Temari) -> Worksheet {
  claim if succeeds { stitches(result.steps, ball.rings) }

  // Whatever its center, no ring is left out or stitched twice.
  claim if succeeds {
    every ring in ball.rings {
      result.steps.count(step => step.band == ring.turn.band and step.round == ring.turn.round) == 1
    }
  }

  (guide_circles, steps) = (guide_cut(ball), steps_for(ball))
  prove every ring in ball.rings {
    steps.count(step => step.band == ring.turn.band and step.round == ring.turn.round) == 1
  } by {
    first = Turn { ..ring.turn, center: 0 }
    prove ball.rings.count(each => each.turn == first) == 1
    steps_count_rings(steps, ball.rings, ring.turn.band, ring.turn.round)
  }

  purchases = purchases_for([guide_circles] + steps.filter_map(step => step.cut))
  Worksheet { markings: markings(ball), guide_circles, steps, purchases }
}

fn markings(ball: Temari) -> List<Marking> {
  [pole, six_way, four_way] = ball.pattern.division.kinds()
  [(pole, pole), (pole, six_way), (pole, four_way), (six_way, four_way)].map(((from, to)) => {
    Marking {
      from,
      to,
      distance: temari.whole_microns(ball.pattern, ball.guides.spacing(from, to)),
    }
  })
}

fn guide_cut(ball: Temari) -> Cut {
  around = i128(ball.pattern.circumference) * picometers_per_micron
  Cut {
    dye: ball.pattern.guides,
    pieces: ball.guides.circles.size,
    length: cutting.piece_length(around, ball.pattern.tail),
  }
}

// The centers are equivalent, so a round's ring at the first stands for those at the others.
fn steps_for(ball: Temari) -> List<Step> {
  claim if succeeds { stitches(result, ball.rings) }

  rounds = ball.rings.filter(ring => ring.turn.center == 0)
  to_stitch = rounds.map(ring => round_to_stitch(ball, ring))
  pieces = cutting.pieces(to_stitch, ball.pattern.tail, ball.pattern.needleful)
  spellings = ball.skeins().map(skein => skein.dye)
  List.filled_by(rounds.size, index => {
    ring = rounds[index]
    centers = ball.layouts[ring.turn.band].outlines.size
    dye = spellings.first_where(spelling => spelling.color == ring.dye.color)
      else panic("the report has every color")
    Step {
      band: ring.turn.band,
      round: ring.turn.round,
      dye,
      cut: pieces
        .first_where(piece => piece.first == index)
        .map(piece => Cut { dye, pieces: centers, length: piece.length }),
      corners: corners(ball, ring),
      passes: underpass.passes_of(ball.pattern.underpasses, ring.turn.band)
        .filter(pass => rounds[..index + 1].any(stitched => stitched.turn.band == pass.other)),
    }
  })
}

fn round_to_stitch(ball: Temari, ring: Ring) -> Round {
  on_the_ball = i128((ball.ring_length(ring) * F64(picometers_per_micron)).round())
  bites = i128(ball.pattern.bite) * ring.outline.side_count() * picometers_per_micron
  Round {
    band: ring.turn.band,
    number: ring.turn.round,
    color: ring.dye.color,
    stitching: on_the_ball + bites,
  }
}

fn corners(ball: Temari, ring: Ring) -> List<Corner> {
  ball.pattern.bands[ring.turn.band].figure.toward.map(toward => {
    neighbor = ball.guides.neighbors(ring.outline.center, toward)[0]
    angle = ring.outline.corner_distance(neighbor, ring.apothem(0.5))
    Corner { toward, distance: temari.whole_microns(ball.pattern, angle) }
  })
}

// A color's first round always begins a piece, so these come out in the report's order.
fn purchases_for(cuts: [Cut]) -> List<Purchase> {
  claim buys_just(result, cuts)

  var purchases = List<Purchase>()
  for index, cut in cuts {
    invariant buys_just(purchases, cuts[..index])

    together = cut.length * cut.pieces
    if edit purchases.first_where(each => each.dye.color == cut.dye.color) is some(purchase) {
      purchase.pieces += cut.pieces
      purchase.length += together
    } else {
      purchases.push(Purchase { dye: cut.dye, pieces: cut.pieces, length: together })
    }
  }

  purchases
}
