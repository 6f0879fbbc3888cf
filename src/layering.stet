// Cuts each ring where it passes under earlier thread, for the pictures.
import ./laid { Laid }
import ./patch { Patch }
import ./strand { Strand }
import ./temari { Temari }
import ./underpass { Meeting, Underpass }

// What's painted in one ring's turn.
pub type Layer = List<Side>

// `whole` is one side of a ring, and `patches` are what's left of it to paint. Until it's cut,
// that's just its footprint. lining.stet adds the `lining`, which is painted beneath the patches.
pub data Side {
  whole: Strand,
  patches: List<Patch>,
  is_cut: Bool = false,
  lining: List<Patch> = [],
}

// For each ring, returns what shows just after it's stitched: all of it, except where it passes
// under earlier thread. Painting these in order gives the ball at any stage.
pub fn exposed_layers(ball: Temari) -> List<Layer> {
  (rings, requests) = (ball.rings.map(laid.lay), ball.pattern.underpasses)
  List.filled_by(rings.size, index => exposed(requests, rings[index], rings[..index]))
}

fn exposed(requests: [Underpass], ring: Laid, earlier_rings: [Laid]) -> Layer {
  var layer = ring.strands.map(whole => Side { whole, patches: [whole.footprint] })
  for earlier in earlier_rings {
    if not ring.may_overlap(earlier) { continue }

    meeting = Meeting(requests, ring.band, earlier.band)
    if meeting.is_always_over() { continue }

    for edit side in layer {
      for other in earlier.strands {
        if meeting.is_under(side.whole.enters(other)) { side.pass_under(other) }
      }
    }
  }

  layer
}

fn Side.pass_under(edit self, other: Strand) {
  if @whole.footprint.is_clear_of(other.bounds) { return }

  @patches = @patches.flat_map(part => part.without(other.bounds))
  @is_cut = @is_cut or @patches != [@whole.footprint]  // A near miss leaves it whole.
}
