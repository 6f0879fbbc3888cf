// A slow and obvious model of a maker who stitches a plan. It has its own centers, polygons, limits
// and order, and mustn't take any of them from the program.
import colors { Color }
import math { pi, tau }
import ./division { Division, Kind }
import ./plans { BandPlan, Plan }
import ./samples { Motif }
import ./solids
import ./sphere { Vector }

// `corners` is the flat polygon with an apothem of 1 that touches the ball at `center`. It's
// stitched counterclockwise.
pub data Polygon { center: Vector, corners: List<Vector> }

// Returns the kind of point at the center, and the kinds that the corners aim at.
pub fn kinds_of(motif: Motif, division: Division) -> (Kind, List<Kind>) {
  pole = if division == :c8 { Kind.eight_way } else { Kind.ten_way }
  match motif {
    :pole_to_six => (pole, [:six_way])
    :pole_to_four => (pole, [:four_way])
    :pole => (pole, [:six_way, :four_way])
    :six_to_pole => (:six_way, [pole])
    :six_to_four => (:six_way, [:four_way])
    :hexagon => (:six_way, [pole, :four_way])
    :square | :diamond => (:four_way, [pole, :six_way])
  }
}

fn polygons(division: Division, motif: Motif) -> List<Polygon> {
  (around, toward) = kinds_of(motif, division)
  solids.points(division, around).map(center => {
    targets = toward.flat_map(kind => {
      nearest_first = solids.points(division, kind).sorted_by(point => -point.dot(center))
      copy nearest_first[..around.ways / 2]
    })

    across = center.unit_perpendicular() else panic("a center is a unit vector")
    flat = targets
      .map(target => target / target.dot(center) - center)
      .sorted_by(corner => across.cross(corner).dot(center).atan2(across.dot(corner)))
    (p, q) = (flat[0].length(), flat[1].length())
    corners = flat.map(corner => if motif == :diamond {
      corner * ((p * p + q * q).sqrt() / (p * q))
    } else {
      sphere.unit(corner) / (pi / F64(flat.size)).cos()
    })

    Polygon { center, corners }
  })
}

// Returns the side that passes through the spot as the polygon grows, and its apothem just then.
// The flat spot is a mix of that side's two corners, and the weights add up to the polygon's scale.
pub fn Polygon.locate(self, spot: Vector) -> (Size, F64) {
  for side, from in @corners {
    to = @corners[(side + 1) % @corners.size]
    (from_weight, to_weight) = (spot.cross(to).dot(@center), from.cross(spot).dot(@center))
    if min(from_weight, to_weight) > -1e-12 {
      scale = (from_weight + to_weight) / from.cross(to).dot(@center)
      return (side, scale.abs().atan2(spot.dot(@center)))
    }
  }

  panic("the sides go all the way around")
}

// Returns the two ends of a side.
pub fn Polygon.side(self, side: Size, apothem: F64) -> (Vector, Vector) {
  ends = [side, side + 1].map(index => {
    sphere.unit(@center + @corners[index % @corners.size] * apothem.tan())
  })

  (ends[0], ends[1])
}

// Returns the kind of point that stops a band, and how many whole microns away that is. If several
// kinds are as near, it's the one with the most lines.
pub fn limit_of(plan: Plan, band: BandPlan) -> (Kind, Int) {
  kinds: List<Kind> = match band.limit {
    :first => [:ten_way, :eight_way, :six_way, :four_way]
    :pole => [:ten_way, :eight_way]
    :six => [:six_way]
    :four => [:four_way]
  }

  polygon = polygons(plan.division, band.motif).last() else panic("a band has centers")
  var nearest = (kinds[0], Int.max_value())
  for kind in kinds {
    for point in solids.points(plan.division, kind) {
      if (point - polygon.center).length() < 1e-9 { continue }
      microns = polygon.locate(point).1 / tau * F64(plan.circumference)
      room = (microns + 1e-6).floor().to_int() else panic("a distance is finite")
      if room < nearest.1 { nearest = (kind, room) }
    }
  }

  nearest
}

// One round of thread around one center. `inner` and `outer` are the apothems of its edges.
pub data Lap { band: Size, round: Size, is_border: Bool, polygon: Polygon, inner: F64, outer: F64 }

pub fn Lap.dye(self) -> Color {
  if @is_border { plans.border_dye(@band) } else { plans.dye(@band, @round) }
}

// Returns the laps in the order that they're stitched.
pub fn stitch(plan: Plan) -> List<Lap> {
  var laps = List<Lap>(), in_hand = List<Size>()
  for index, band in plan.bands {
    if not band.is_together {
      laps.append(take_turns(plan, in_hand))
      in_hand.clear()
    }

    in_hand.push(index)
  }

  laps + take_turns(plan, in_hand)
}

// Adds a round to each of the bands in turn, until none of them can have another. The maker keeps
// room for a band's border, and turns to it once no more of the rounds inside are wanted or fit.
fn take_turns(plan: Plan, bands: [Size]) -> List<Lap> {
  rooms = bands.map(index => limit_of(plan, plan.bands[index]).1)
  var laps = List<Lap>(), round = 0
  loop {
    laps_before = laps.size
    for position, index in bands {
      band = plan.bands[index]
      edge = band.start + round * plan.thread
      if edge + plan.thread > rooms[position] { continue }
      if laps.any(lap => lap.band == index and lap.is_border) { continue }

      has_enough = band.rounds is some(wanted) and round >= wanted
      if has_enough and not band.has_border { continue }
      is_border = band.has_border and (has_enough or edge + 2 * plan.thread > rooms[position])
      (inner, outer) = (plan.angle(edge), plan.angle(edge + plan.thread))
      for polygon in polygons(plan.division, band.motif) {
        laps.push(Lap { band: index, round, is_border, polygon, inner, outer })
      }
    }

    if laps.size == laps_before { return laps }
    round += 1
  }
}

// Returns the two ends of the line along the middle of the thread on one side.
pub fn Lap.middle(self, side: Size) -> (Vector, Vector) {
  @polygon.side(side, (@inner + @outer) / 2.0)
}

pub fn Lap.middles(self) -> List<(Vector, Vector)> {
  List.filled_by(@polygon.corners.size, side => @middle(side))
}

// Returns the microns of thread that the lap takes.
pub fn Lap.length(self, plan: Plan) -> F64 {
  @middles().sum(((from, to)) => 2.0 * ((from - to).length() / 2.0).asin())
    * F64(plan.circumference) / tau
}
