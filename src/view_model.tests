// What a picture of a plan should show at each pixel, by the models of a maker and a needle.
import colors { Color }
import random
import vectors { vec2 }
import ./division { Division }
import ./maker { Lap }
import ./plans { Plan }
import ./solids
import ./sphere { Vector }
import ./stack_model
import ./viewer { Picture, Pixel, Tint }

// Where the ball is on the page, and the point on it that faces the viewer.
pub data Sight { eye: Vector, middle: Pixel, radius: F64 }

pub table View | caption: Str {
  north        | "From the north pole"
  equator      | "From a 4-way point on the equator"
  south        | "From a 6-way point in the south"
  tilted       | "From between the guide points"
}

pub fn View.eye(self, division: Division) -> Vector {
  eye: Vector? = match self {
    :north => Vector { x: 0.0, y: 0.0, z: 1.0 }
    :equator => solids.points(division, :four_way).first_where(point => point.z == 0.0)
    :south => solids.points(division, :six_way).min_by(point => point.z.round_to(6))
    :tilted => sphere.unit(Vector { x: 0.8, y: 0.3, z: 0.45 })
  }

  eye else panic("both solids have such a point")
}

// Returns where the ball should be in the view's saved picture.
pub fn View.sight(self, division: Division) -> Sight {
  Sight { eye: @eye(division), middle: vec2(460.0, 520.0), radius: 400.0 }
}

// Returns the spot on the ball that's at a pixel. North is up, or from above the pole, the
// meridian of longitude 0 runs down.
pub fn Sight.spot_at(self, pixel: Pixel) -> Vector? {
  flat = (pixel - @middle) / @radius
  if flat.length() >= 1.0 { return none }
  @east() * flat.x + @east().cross(@eye) * flat.y + @eye * (1.0 - flat.dot(flat)).sqrt()
}

fn Sight.pixel_at(self, spot: Vector) -> Pixel {
  @middle + vec2(spot.dot(@east()), spot.dot(@east().cross(@eye))) * @radius
}

fn Sight.east(self) -> Vector {
  longitude = @eye.y.atan2(@eye.x)
  Vector { x: -longitude.sin(), y: longitude.cos(), z: 0.0 }
}

fn has_hue(shown: Color, dye: Color) -> Bool {
  (seen, plain) = (shown.to_oklab(), dye.to_oklab())
  vec2(seen.1 - plain.1, seen.2 - plain.2).length() <= 0.01
}

// Whether `shown` is right for a thread of this dye, `across` of the way from one edge to the
// other. Its edges have to be dark, since only that shows which of two threads of one color is on
// top.
fn is_thread(shown: Color, dye: Color, across: F64) -> Bool {
  if not has_hue(shown, dye) { return false }

  from_edge = min(across, 1.0 - across)
  darkening = dye.to_oklab().0 - shown.to_oklab().0
  if from_edge < 0.1 { return 0.05 < darkening < 0.2 }
  if 0.2 < from_edge < 0.3 { return shown == dye }
  -0.1 < darkening < if from_edge <= 0.2 { 0.2 } else { 0.01 }
}

// Whether a thread's color can still be told through the highlight and the shadow. `from_middle` is
// 1 at the ball's rim, and only toward there may the shadow deepen, until it takes half of the
// color.
pub fn shows_the_color(tint: Tint, from_middle: F64) -> Bool {
  tint.white <= 0.15 and tint.black <= max(0.15, 0.5 * from_middle)
}

fn is_right(shown: Text?, plan: Plan, laps: [Lap], spot: Vector?) -> Bool {
  point = spot else return shown is none
  color = colors.parse(shown else "") else return false
  if stack_model.top_thread(plan, laps, point) is some(thread) {
    return is_thread(color, laps[thread.lap].dye(), thread.across)
  }

  to_guide = solids.circles(plan.division).map(pole => point.dot(pole).abs().asin()).min()
  across = 0.5 + (to_guide else panic("there are guide circles")) / plan.angle(plan.thread)
  if across < 1.0 { is_thread(color, plans.guides, across) } else { color == plans.wrap }
}

// Compares the picture with these laps, on a grid of pixels over the ball and just past its rim.
// Coordinates are rounded, so a color only counts as wrong if those right beside it are too.
pub fn wrong_pixels(
  picture: Picture,
  sight: Sight,
  plan: Plan,
  laps: [Lap],
  rows: Size,
) -> List<Pixel> {
  nudges = [vec2(0.0, 0.0), vec2(0.3, 0.2), vec2(-0.2, 0.3), vec2(-0.3, -0.2), vec2(0.2, -0.3)]
  grid = List.filled_by(rows * rows, index => {
    cell = vec2(F64(index % rows) + 0.37, F64(index / rows) + 0.61) / F64(rows)
    sight.middle + (cell * 2.04 - vec2(1.02, 1.02)) * sight.radius
  })

  grid.filter(pixel => {
    from_middle = (pixel - sight.middle).length() / sight.radius
    if from_middle < 1.0 and not shows_the_color(picture.tint_at(pixel), from_middle) {
      return true
    }

    not nudges.any(nudge => {
      is_right(picture.color_at(pixel + nudge), plan, laps, sight.spot_at(pixel + nudge))
    })
  })
}

// A pixel on the line between two neighboring rounds, which are on top all over it.
pub data Seam { pixel: Pixel, inner: Lap, outer: Lap }

// The hairline where an underpass cuts a thread may cross a seam, and show this much of a pixel.
pub const hairline_share = 0.05

// Tries random spots between rounds, and returns the pixels there that can be judged.
pub fn seams(sight: Sight, plan: Plan, laps: [Lap], tries: Size) -> List<Seam> {
  var rng = random.new(1), found = List<Seam>()
  for _ in 0..tries {
    probe = random_probe(edit rng, laps) else continue
    if probe.goes_unjudged(sight, plan, laps) { continue }

    pixel = sight.pixel_at(probe.spot)
    found.push(Seam { pixel, inner: laps[probe.inner], outer: laps[probe.outer] })
  }

  found
}

// A spot on the seam between the laps at positions `inner` and `outer`. `inward` is the seam's
// pole.
data Probe { spot: Vector, inward: Vector, inner: Size, outer: Size }

// Picks a spot on some lap's inner edge. Returns none if there's no round inside that lap.
fn random_probe(edit rng: random.Rng, laps: [Lap]) -> Probe? {
  if laps.is_empty() { return none }

  outer = rng.below(laps.size)
  lap = laps[outer]
  (from, to) = lap.polygon.side(rng.below(lap.polygon.corners.size), lap.inner)
  spot = sphere.unit(from.mix(to, rng.float()))
  inner = try laps[..outer].find_last_where(other => {
    other.band == lap.band and other.polygon.center == lap.polygon.center
  })

  Probe { spot, inward: sphere.unit(from.cross(to)), inner, outer }
}

// These are all the places where a pixel on a seam may rightly have another color.
fn Probe.goes_unjudged(self, sight: Sight, plan: Plan, laps: [Lap]) -> Bool {
  // At the rim, a pixel spans whole threads.
  @is_near_the_rim(sight)
    // The tip of a corner may be on top of the inner round, and be too small for the model to find.
    or @is_at_a_corner_tip(sight, laps)
    // A thread that lies over the inner round has its point blurred as it goes under the outer.
    or @is_at_a_wedge(sight, plan, laps)
    or sight.spots_around(@spot).any(beside => {
      // Something else is really on top.
      @has_another_on_top(plan, laps, beside)
        // A hairline runs along the edge of a thread that either round passes under.
        or @has_an_underpass(plan, laps, beside)
    })
}

fn Probe.is_near_the_rim(self, sight: Sight) -> Bool { @spot.dot(sight.eye) < 0.4 }

// Whether a lap that's stitched between the two rounds has a corner within a pixel.
fn Probe.is_at_a_corner_tip(self, sight: Sight, laps: [Lap]) -> Bool {
  pixel = sight.pixel_at(@spot)
  for lap in laps[@inner + 1..@outer] {
    for side in 0..lap.polygon.corners.size {
      (tip, _) = lap.polygon.side(side, lap.outer)
      if tip.dot(sight.eye) > 0.0 and (sight.pixel_at(tip) - pixel).length() < 1.0 { return true }
    }
  }

  false
}

// Whether a lap that's stitched between the two rounds is on top, up to 3 pixels along the seam.
fn Probe.is_at_a_wedge(self, sight: Sight, plan: Plan, laps: [Lap]) -> Bool {
  along = @inward.cross(@spot)
  [-3.0, -1.5, 1.5, 3.0].any(pixels => {
    step = along * (pixels / (sight.pixel_at(along) - sight.middle).length())
    top = stack_model.top_thread(plan, laps, sphere.unit(@spot + step + @inward * 1e-6))
    top is some(thread) and @inner < thread.lap < @outer
  })
}

fn Probe.has_another_on_top(self, plan: Plan, laps: [Lap], beside: Vector) -> Bool {
  top = stack_model.top_thread(plan, laps, beside)?.lap
  top != @inner and top != @outer
}

fn Probe.has_an_underpass(self, plan: Plan, laps: [Lap], beside: Vector) -> Bool {
  [@inner, @outer].any(lap => stack_model.is_at_an_underpass(plan, laps, lap, beside))
}

// Returns spots that are spread over a spot's pixel, and over a square that's twice as wide.
fn Sight.spots_around(self, spot: Vector) -> List<Vector> {
  pixel = @pixel_at(spot)
  [1.0, 2.0].flat_map(spread => viewer.points_in(pixel).map(point => {
    @spot_at(pixel.mix(point, spread)) else panic("the spot is far from the rim")
  }))
}

// Returns the pixels between two rounds that have any color but a shade of one of those two.
pub fn leaks(picture: Picture, sight: Sight, plan: Plan, laps: [Lap], tries: Size) -> List<Pixel> {
  seams(sight, plan, laps, tries).filter_map(seam => {
    own = picture.share_at(seam.pixel, name => {
      color = colors.parse(name) else panic("a fill has a color")
      has_hue(color, seam.inner.dye()) or has_hue(color, seam.outer.dye())
    })

    if 1.0 - own < hairline_share { none } else { seam.pixel }
  })
}
