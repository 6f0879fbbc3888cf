// Keeps covered thread from showing between two rounds of a band.
//
// A viewer blends each shape's edge with what's already there. So along the seam where two rounds
// meet, a pixel would keep up to a quarter of the color beneath them. A lining is painted across
// the seam first. It's wholly covered by the two rounds, so it changes no outline.
import ./layering { Piece }
import ./patch { Patch }
import ./sphere { Vector }
import ./strand { Strand }
import ./temari { Ring, Temari }

// What's painted in one ring's turn.
pub type Layer = List<Side>

// The lining that a side shares with the next round is painted first, and then its pieces.
// `whole` is the side, before any underpass cut it.
pub data Side { whole: Strand, lining: List<Patch> = [], pieces: List<Patch> = [] }

// `exposed` has the pieces of each ring that's been stitched so far.
pub fn layers_of(ball: Temari, exposed: [List<Piece>]) -> List<Layer> {
  var layers = List.filled_by(exposed.size, index => unlined(ball.rings[index], exposed[index]))

  // The latest seam goes first, so that nothing is cut back for a piece that's then cut back
  // itself.
  for seam in reverse seams_of(ball.rings[..exposed.size]) {
    lining = seam.lining(layers)
    for edit layer in layers[seam.inner + 1..seam.outer] {
      for edit side in layer {
        if not seam.is_bordered_by(side) { continue }
        seam.cut_back(side.whole, edit side.lining, lining)
        seam.cut_back(side.whole, edit side.pieces, lining)
      }
    }

    layers[seam.inner][seam.side].lining = lining
  }

  layers
}

fn unlined(ring: Ring, pieces: [Piece]) -> Layer {
  var sides = strand.strands_of(ring).map(whole => Side { whole })
  for piece in pieces { sides[piece.side].pieces.push(piece.patch) }
  sides
}

// Where one side of a ring meets the next round. `inner` and `outer` are the positions of the two
// rings, and `pole` is that of the line between them. `span` reaches from one's middle to the
// other's, which keeps it away from the band's outline.
data Seam { inner: Size, outer: Size, side: Size, pole: Vector, span: Strand }

fn seams_of(rings: [Ring]) -> List<Seam> {
  var seams = List<Seam>(), latest = Map<(Size, Size), Size>()
  for outer, next in rings {
    coil = (next.turn.band, next.turn.center)
    if latest.get(coil) is some(inner) {
      ring = rings[inner]
      across = Ring { ..ring, inner: ring.apothem(0.5), outer: next.apothem(0.5) }
      for side, span in strand.strands_of(across) {
        seams.push(Seam { inner, outer, side, pole: ring.outline.pole(side, ring.outer), span })
      }
    }

    latest[coil] = outer
  }

  seams
}

// Returns the parts of the span that a piece of each ring will cover. There's none where either
// passes under earlier thread.
fn Seam.lining(self, layers: [Layer]) -> List<Patch> {
  outer_regions = layers[@outer][@side].pieces.map(piece => piece.bounds_except(@pole))
  layers[@inner][@side].pieces
    .filter_map(piece => @span.footprint.within(piece.bounds_except(@pole)))
    .flat_map(stretch => outer_regions.filter_map(region => stretch.within(region)))
}

// A thread that's stitched between the two rings is painted over their lining. If it comes out from
// under the inner one, or runs alongside, its edge would show at the seam. So this cuts it back to
// the middle of the outer ring, wherever that covers it.
fn Seam.cut_back(self, thread: Strand, edit parts: List<Patch>, lining: [Patch]) {
  for covered in lining {
    // The long edges come first, so that what's beyond each stays in one piece.
    bounds = [@span.bounds[0], -@pole] + covered.bounds_except(@pole)
    for index in reverse 0..parts.size {
      if @would_show(thread, parts[index]) and not parts[index].is_clear_of(bounds) {
        parts.append(parts.swap_remove(index).without(bounds))
      }
    }
  }
}

fn Seam.is_bordered_by(self, side: Side) -> Bool {
  // A woven side may have dozens of pieces, which this saves trying.
  if side.pieces.size > 1 and side.whole.footprint.is_clear_of(@span.bounds) { return false }
  side.pieces.any(part => @would_show(side.whole, part))
}

// This is the cosine of 10 degrees. An edge that crosses a seam more steeply is clear of it within
// three pixels, and only looks like the tip of what's on top of the inner ring.
const alongside = 0.985

fn Seam.would_show(self, thread: Strand, part: Patch) -> Bool {
  (part.is_clear_of([@pole]) or thread.pole.dot(@pole).abs() > alongside)
    and not part.is_clear_of(@span.bounds)
}
