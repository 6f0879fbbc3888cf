// A slow and obvious count of a plan's crossings, which compares every side with every other.
import ./layering { Crossings }
import ./maker
import ./plans { Plan }
import ./sphere { Vector }
import ./stack_model

fn is_on_arc(point: Vector, from: Vector, to: Vector) -> Bool {
  from.cross(point).dot(point.cross(to)) > 0.0
    and point.dot(from + to) > 0.0
    and min(sphere.distance(point, from), sphere.distance(point, to)) > 1e-8
}

// One side of a lap, along the middle of its thread.
data Arc { band: Size, from: Vector, to: Vector, pole: Vector }

// Finds the very point where each two sides cross, and which way the later is heading there.
pub fn crossings(plan: Plan) -> List<Crossings> {
  arcs = maker.stitch(plan).flat_map(lap => {
    lap.middles().map(((from, to)) => Arc { band: lap.band, from, to, pole: from.cross(to) })
  })

  bands = plan.bands.size
  var pairs = List.filled_by(bands * bands, n => Crossings { later: n / bands, earlier: n % bands })
  for index, arc in arcs {
    for other in arcs[..index] {
      axis = arc.pole.cross(other.pole)
      if axis.length() < 1e-12 { continue }
      for point in [sphere.unit(axis), -sphere.unit(axis)] {
        if is_on_arc(point, arc.from, arc.to) and is_on_arc(point, other.from, other.to) {
          is_inbound = arc.pole.cross(point).dot(other.pole) > 0.0
          edit pair = pairs[arc.band * bands + other.band]
          if stack_model.is_asked_under(plan, arc.band, other.band, is_inbound) {
            pair.under += 1
          } else {
            pair.over += 1
          }
        }
      }
    }
  }

  pairs.filter(pair => pair.over + pair.under > 0)
}
