// A slow and obvious count of a plan's crossings. It follows each lap all the way around, and sees
// where it changes from one side of each earlier lap to the other.
import ./layering { Crossings }
import ./maker { Lap }
import ./plans { Plan }
import ./sphere { Vector }
import ./stack_model

// One side of a lap, along the middle of its thread.
data Arc { from: Vector, to: Vector, pole: Vector }

// Whether a point of the arc's great circle is on the arc, which includes its ends.
fn Arc.has(self, point: Vector) -> Bool {
  min(@from.cross(point).dot(@pole), point.cross(@to).dot(@pole)) > -1e-9
}

// Cuts the arc wherever it meets one of the others, and returns the middle of each part, in order.
fn Arc.spots_between(self, others: [Arc]) -> List<Vector> {
  var cuts: List<Vector> = [@from, @to]
  for other in others {
    axis = @pole.cross(other.pole)
    if axis.length() < 1e-9 { continue }
    for point in [sphere.unit(axis), -sphere.unit(axis)] {
      if @has(point) and other.has(point) { cuts.push(point) }
    }
  }

  cuts.sort_by(point => (point - @from).length())
  List.filled_by(cuts.size - 1, index => sphere.unit(cuts[index] + cuts[index + 1]))
}

// Returns none if the spot is on the very middle of the lap's thread.
fn is_inside(spot: Vector, lap: Lap) -> Bool? {
  depth = (lap.inner + lap.outer) / 2.0 - lap.polygon.locate(spot).1
  if depth.abs() < 1e-9 { none } else { depth > 0.0 }
}

pub fn crossings(plan: Plan) -> List<Crossings> {
  laps = maker.stitch(plan)
  arcs = laps.map(lap => {
    lap.middles().map(((from, to)) => Arc { from, to, pole: sphere.unit(from.cross(to)) })
  })

  bands = plan.bands.size
  var pairs = List.filled_by(bands * bands, n => Crossings { later: n / bands, earlier: n % bands })
  for index, lap in laps {
    for earlier, other in laps[..index] {
      edit pair = pairs[lap.band * bands + other.band]
      walk = arcs[index]
        .flat_map(arc => arc.spots_between(arcs[earlier]))
        .filter_map(spot => is_inside(spot, other))
      for step, was_inside in walk {
        if walk[(step + 1) % walk.size] == was_inside { continue }
        if stack_model.is_asked_under(plan, lap.band, other.band, not was_inside) {
          pair.under += 1
        } else {
          pair.over += 1
        }
      }
    }
  }

  pairs.filter(pair => pair.over + pair.under > 0)
}
