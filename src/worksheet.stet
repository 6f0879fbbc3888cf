// What a maker needs in order to stitch a ball: what to mark, cut, stitch and buy.
import ./cutting { Centimeters, picometers_per_micron }
import ./division { Kind }
import ./length { Microns }
import ./pattern { Dye }
import ./temari { Temari }

pub type Worksheet { pub readonly markings: List<Marking>, pub readonly guide_circles: Cut }

// How far a guide point of one kind is from the nearest of another, or the next of the same.
pub data Marking { from: Kind, to: Kind, distance: Microns }

// Pieces of thread that are all of one color and length.
pub data Cut { dye: Dye, pieces: Size, length: Centimeters }

pub fn Worksheet.new(ball: Temari) -> Worksheet {
  Worksheet { markings: markings(ball), guide_circles: guide_cut(ball) }
}

fn markings(ball: Temari) -> List<Marking> {
  [pole, six_way, four_way] = ball.pattern.division.kinds()
  [(pole, pole), (pole, six_way), (pole, four_way), (six_way, four_way)].map(((from, to)) => {
    Marking {
      from,
      to,
      distance: temari.whole_microns(ball.pattern, ball.guides.spacing(from, to)),
    }
  })
}

fn guide_cut(ball: Temari) -> Cut {
  around = i128(ball.pattern.circumference) * picometers_per_micron
  Cut {
    dye: ball.pattern.guides,
    pieces: ball.guides.circles.size,
    length: cutting.piece_length(around, ball.pattern.tail),
  }
}
