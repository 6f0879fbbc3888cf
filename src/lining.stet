// Keeps covered thread from showing between two rounds of a band.
//
// A viewer blends each shape's edge with what's already there. So along the seam where two rounds
// meet, a pixel would keep up to a quarter of the color beneath them. A lining is painted across
// the seam first. It's wholly covered by the two rounds, so it changes no outline.
import ./layering { Layer, Side }
import ./patch { Patch }
import ./sphere { Vector }
import ./strand { Strand }
import ./temari { Ring, Temari }

// Lines every seam of the rings that have been stitched so far. `exposed` has a layer for each.
pub fn lined(ball: Temari, exposed: [Layer]) -> List<Layer> {
  var layers = copy exposed

  // The latest seam goes first, so that nothing is cut back for a patch that's then cut back
  // itself.
  for seam in reverse seams_of(ball.rings[..layers.size]) {
    lining = seam.lining(layers)
    for edit layer in layers[seam.inner + 1..seam.outer] {
      for edit side in layer {
        if not seam.is_bordered_by(side) { continue }
        seam.cut_back(side.whole, edit side.lining, lining)
        seam.cut_back(side.whole, edit side.patches, lining)
        side.is_cut = true
      }
    }

    layers[seam.inner][seam.side].lining = lining
  }

  layers
}

// Where one side of a ring meets the next round. `inner` and `outer` are the positions of the two
// rings, and `pole` is that of the line between them. `span` reaches from one's middle to the
// other's, which keeps it away from the band's outline. So its `width` is one thread's.
data Seam { inner: Size, outer: Size, side: Size, pole: Vector, span: Strand, width: F64 }

fn seams_of(rings: [Ring]) -> List<Seam> {
  var seams = List<Seam>(), latest = Map<(Size, Size), Size>()
  for outer, next in rings {
    coil = (next.turn.band, next.turn.center)
    if latest.get(coil) is some(inner) {
      ring = rings[inner]
      across = Ring { ..ring, inner: ring.apothem(0.5), outer: next.apothem(0.5) }
      for side, span in strand.strands_of(across) {
        pole = ring.outline.pole(side, ring.outer)
        seams.push(Seam { inner, outer, side, pole, span, width: across.outer - across.inner })
      }
    }

    latest[coil] = outer
  }

  seams
}

// Returns the parts of the span that a patch of each ring will cover. There's none where either
// passes under earlier thread.
fn Seam.lining(self, layers: [Layer]) -> List<Patch> {
  outer_regions = layers[@outer][@side].patches.map(part => part.bounds_except(@pole))
  layers[@inner][@side].patches
    .filter_map(part => @span.footprint.within(part.bounds_except(@pole)))
    .flat_map(stretch => outer_regions.filter_map(region => stretch.within(region)))
}

// A thread that's stitched between the two rings is painted over their lining. If it comes out from
// under the inner one, or runs alongside, its edge would show at the seam.
fn Seam.would_show(self, thread: Strand, part: Patch) -> Bool {
  inside = part.within(@span.bounds) else return false
  inside.is_clear_of([@pole]) or @is_alongside(thread)
}

// That's within 20 degrees. An edge that crosses more steeply is clear of the seam in a pixel or
// two, and only looks like the tip of what's on top of the inner ring.
fn Seam.is_alongside(self, thread: Strand) -> Bool { thread.pole.dot(@pole).abs() > 0.94 }

// This is asked millions of times, so it first rules out the threads that plainly cross or miss.
fn Seam.is_bordered_by(self, side: Side) -> Bool {
  (side.is_cut or @is_alongside(side.whole) or @may_meet_at_an_end(side.whole))
    and not side.whole.footprint.is_clear_of(@span.bounds)
    and side.patches.any(part => @would_show(side.whole, part))
}

// An uncut thread that crosses steeply goes right through the span, unless one of the two ends
// where they meet. No corner is sharper than a triangle's, whose mitered tip is one width from the
// end of the thread's middle, and the other strand reaches half a width from its own middle. So an
// end that's two widths away is safely clear.
fn Seam.may_meet_at_an_end(self, thread: Strand) -> Bool {
  to_seam = min(thread.from.dot(@pole).abs(), thread.to.dot(@pole).abs())
  to_thread = min(@span.from.dot(thread.pole).abs(), @span.to.dot(thread.pole).abs())
  min(to_seam, to_thread) < 2.0 * @width
}

// Cuts what would show back to the middle of the outer ring, wherever that covers it.
fn Seam.cut_back(self, thread: Strand, edit parts: List<Patch>, lining: [Patch]) {
  for index in reverse 0..parts.size {
    if not @would_show(thread, parts[index]) { continue }

    var left: List<Patch> = [parts.swap_remove(index)]
    for covered in lining {
      // The long edges come first, so that what's beyond each stays in one part.
      bounds = [@span.outer_bound(), -@pole] + covered.bounds_except(@pole)
      left = left.flat_map(part => part.without(bounds))
    }

    parts.append(left)
  }
}
