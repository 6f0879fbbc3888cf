// A finished ball: every thread of a pattern, in the order that it's stitched.
import math { tau }
import ./division { Guides, Kind }
import ./growth { Growth }
import ./length { Microns }
import ./order { Turn, Work }
import ./outline { Outline }
import ./pattern { Band, Dye, Pattern }

// `layouts` has one item for each of the pattern's bands.
pub type Temari {
  pub readonly pattern: Pattern,
  pub readonly guides: Guides,
  pub readonly layouts: List<Layout>,
  pub readonly rings: List<Ring>,
}
  claim @layouts.size == @pattern.bands.size
  claim every band, layout in @layouts { is_grown_as_asked(@pattern, @pattern.bands[band], layout) }

  // A Turn can name any of the rounds.
  claim every layout in @layouts { Size.of(layout.growth.rounds) is not none }

  // Each center has exactly one ring in each round, and there are no other rings.
  claim every turn: Turn {
    @rings.count(ring => ring.turn == turn) == if has_turn(@layouts, turn) { 1 } else { 0 }
  }

  claim every ring in @rings {
    has_turn(@layouts, ring.turn) and is_in_place(@pattern, @layouts[ring.turn.band], ring)
  }

  // A border is its band's last round, and the rounds inside it follow the list of colors.
  claim every ring in @rings {
    band = @pattern.bands[ring.turn.band]
    is_last = ring.turn.round == @layouts[ring.turn.band].growth.rounds - 1
    ring.dye == ((if is_last { band.border } else { none }) else band.stripe_dye(ring.turn.round))
  }

  claim is_in_stitching_order(@pattern.bands, @rings)

  // Only a Temari can be drawn or reported, so no larger ball ever is.
  claim @rings.size <= 10_000

// Where a band goes on this ball, with an outline for each center, and how far it grows.
pub data Layout { outlines: List<Outline>, limit: Kind, growth: Growth }

// The thread of one turn. It fills the space between two sizes of its outline.
pub data Ring { turn: Turn, dye: Dye, outline: Outline, inner: F64, outer: F64 }

// A band starts so near its limit, or beyond it, that not one round fits.
pub data NoRoom { band: Text, limit: Kind, room: Microns }

pub const max_polygons = 10_000

// The rounds that fit would make `count` polygons, which is more than a ball may have.
pub data TooManyPolygons { count: Int }

// The band starts where it was asked to, and has the rounds that were asked for, or all that fit.
// Its border is one more than its `rounds`.
spec fn is_grown_as_asked(pattern: Pattern, band: Band, layout: Layout) -> Bool {
  grown = layout.growth
  inside = grown.rounds - (if band.border is none { 0 } else { 1 })
  is_full = band.start + (grown.rounds + 1) * pattern.thread_width > grown.room
  layout.outlines.size > 0
    and grown.start == band.start
    and grown.thread_width == pattern.thread_width
    and inside <= (band.rounds else inside)
    and (band.rounds == inside or is_full)
}

spec fn has_turn(layouts: [Layout], turn: Turn) -> Bool {
  turn.band < layouts.size
    and turn.round < layouts[turn.band].growth.rounds
    and turn.center < layouts[turn.band].outlines.size
}

// The ring goes around its turn's center, between its round's edges.
spec fn is_in_place(pattern: Pattern, layout: Layout, ring: Ring) -> Bool {
  ring.turn.round < layout.growth.rounds
    and ring.turn.center < layout.outlines.size
    and identical(ring.outline, layout.outlines[ring.turn.center])
    and identical(ring.inner, F64(layout.growth.edges(ring.turn.round).0) / radius(pattern))
    and identical(ring.outer, F64(layout.growth.edges(ring.turn.round).1) / radius(pattern))
}

spec fn is_in_stitching_order(bands: [Band], rings: [Ring]) -> Bool {
  every later in 0..rings.size {
    every earlier in 0..later {
      (a, b) = (rings[earlier].turn, rings[later].turn)
      a.band < bands.size
        and b.band < bands.size
        and order.comes_before(a, bands[a.band].stage, b, bands[b.band].stage)
    }
  }
}

pub fn stitch(take pattern: Pattern) -> Temari {
  claim if succeeds { identical(result.pattern, pattern) }

  // A ball is only refused for its size if the rounds that it really gets are too many.
  claim if fails TooManyPolygons { count } {
    laid_out = pattern.bands.map(band => lay_out(pattern, Guides(pattern.division), band))
    count > 10_000 and count == laid_out.sum(layout => layout.growth.rounds * layout.outlines.size)
  }

  guides = Guides(pattern.division)
  layouts = pattern.bands.map(band => lay_out(pattern, guides, band))
  work = List.filled_by(layouts.size, band => Work {
    stage: pattern.bands[band].stage,
    rounds: layouts[band].growth.rounds,
    centers: layouts[band].outlines.size,
  })

  // This comes before any turn is listed, since there may be billions.
  polygons = order.turn_count(work)
  if polygons > max_polygons { fail TooManyPolygons { count: polygons } }

  rings = order.stitching_order(work).map(turn => ring_for(pattern, layouts[turn.band], turn))
  Temari { pattern, guides, layouts, rings }
}

fn lay_out(pattern: Pattern, guides: Guides, band: Band) -> Layout {
  claim if succeeds { is_grown_as_asked(pattern, band, result) }

  outlines = guides.centers(band.figure.around).map(center => Outline(guides, band.figure, center))

  // The centers are equivalent, so they all have as much room as the first.
  kinds = if band.limit is some(kind) { copy [kind][..] } else { copy pattern.division.kinds()[..] }
  (limit, room) = kinds
      .map(kind => (kind, whole_microns(pattern, outlines[0].reach(guides, kind))))
      .min_by(((_, room)) => room)
    else panic("a division has guide points")

  grown = growth.grow(band.start, pattern.thread_width, room, band.wanted_rounds())
    else fail NoRoom { band: band.name, limit, room }
  Layout { outlines, limit, growth: grown }
}

fn ring_for(pattern: Pattern, layout: Layout, turn: Turn) -> Ring {
  claim result.turn == turn and is_in_place(pattern, layout, result)

  (inner, outer) = layout.growth.edges(turn.round)
  Ring {
    turn,
    dye: pattern.bands[turn.band].dye(turn.round, layout.growth.rounds),
    outline: layout.outlines[turn.center],
    inner: F64(inner) / radius(pattern),
    outer: F64(outer) / radius(pattern),
  }
}

// This is in microns.
pub fn radius(pattern: Pattern) -> F64 { F64(pattern.circumference) / tau }

// Returns the distance along the ball, with rounding error dropped and then rounded down.
// - For a limit, rounding down keeps a band from passing it, and dropping the error keeps a round
//   that fits exactly.
// - The worksheet rounds its distances again, to a tenth of a millimeter with halves going up.
//   Rounding down keeps one that's just under a half below it, and dropping the error keeps an
//   exact half from falling short.
pub fn whole_microns(pattern: Pattern, angle: F64) -> Microns {
  (angle * radius(pattern)).round_to(6).floor().to_int(0, Int.max_value())
    else panic("no distance that's measured is over a quarter of the circumference")
}

// Returns the apothem of a line along the thread: `across` is 0 at its inner edge, and 1 at its
// outer.
pub fn Ring.apothem(self, across: F64) -> F64 { @inner + (@outer - @inner) * across }

// Returns the number of a band's last round, counting from 1.
pub fn Temari.last_round(self, band: Size) -> Int {
  require band < @layouts.size

  // That round is stitched, and no later one is.
  claim any ring in @rings { ring.turn.band == band and ring.turn.round + 1 == result }
  claim every ring in @rings {
    if ring.turn.band == band { ring.turn.round < result }
  }

  spec last = Turn { band, round: @layouts[band].growth.rounds - 1, center: 0 }
  prove @rings.count(ring => ring.turn == last) == 1
  @layouts[band].growth.rounds
}

// However little room a band has, its border is there at every center. Each of the band's other
// rounds, at any center, was stitched before it and lies inside it.
pub proof fn border_finishes_the_band(ball: Temari, band: Size, center: Size) {
  require band < ball.layouts.size and center < ball.layouts[band].outlines.size
  require ball.pattern.bands[band].border is not none

  claim any position, border in ball.rings {
    grown = ball.layouts[band].growth
    border.turn.band == band
      and border.turn.center == center
      and border.dye == ball.pattern.bands[band].border
      and every index, ring in ball.rings {
        if ring.turn.band == band and ring.turn.round != border.turn.round {
          index < position and grown.edges(ring.turn.round).1 <= grown.edges(border.turn.round).0
        }
      }
  }

  last = Turn { band, round: ball.layouts[band].growth.rounds - 1, center }
  prove ball.rings.count(ring => ring.turn == last) == 1
}

// Returns the microns of thread that the ring takes.
pub fn Temari.ring_length(self, ring: Ring) -> F64 {
  ring.outline.perimeter(ring.apothem(0.5)) * radius(@pattern)
}

pub fn Temari.band_length(self, band: Size) -> F64 {
  @rings.sum(ring => if ring.turn.band == band { @ring_length(ring) } else { 0.0 })
}

// How many microns of one color the ball takes.
pub data Skein { dye: Dye, length: F64 }

// Lists each color once, in the order that it's first used, beginning with the guide circles.
pub fn Temari.skeins(self) -> List<Skein> {
  var skeins = Map<u32, Skein>()
  guide_length = F64(@guides.circles.size) * F64(@pattern.circumference)
  skeins[@pattern.guides.color.rgba] = Skein { dye: @pattern.guides, length: guide_length }
  for ring in @rings {
    edit skein = skeins.get_or_insert(ring.dye.color.rgba, Skein { dye: ring.dye, length: 0.0 })
    skein.length += @ring_length(ring)
  }

  skeins.values()
}
