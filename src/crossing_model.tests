// A slow and obvious count of a plan's crossings. It follows each lap all the way around, and sees
// where it changes from one side of each earlier lap to the other. There, it finds the two of them
// in the finished ball's stack of threads.
import ./crossings { Crossings }
import ./maker { Lap }
import ./plans { Plan }
import ./sphere { Vector }
import ./stack_model

// One side of a lap, along the middle of its thread.
data Arc { from: Vector, to: Vector, pole: Vector }

// Whether a point of the arc's great circle is on the arc, which includes its ends.
fn Arc.has(self, point: Vector) -> Bool {
  min(@from.cross(point).dot(@pole), point.cross(@to).dot(@pole)) > -1e-9
}

// Cuts the arc wherever it meets one of the others, and returns the parts in order.
fn Arc.parts_between(self, others: [Arc]) -> List<Arc> {
  var cuts: List<Vector> = [@from, @to]
  for other in others {
    axis = @pole.cross(other.pole)
    if axis.length() < 1e-9 { continue }
    for point in [sphere.unit(axis), -sphere.unit(axis)] {
      if @has(point) and other.has(point) { cuts.push(point) }
    }
  }

  cuts.sort_by(point => (point - @from).length())
  List.filled_by(cuts.size - 1, index => Arc { ..self, from: cuts[index], to: cuts[index + 1] })
}

// Returns none if the arc runs along the very middle of the lap's thread.
fn Arc.is_inside(self, lap: Lap) -> Bool? {
  depth = (lap.inner + lap.outer) / 2.0 - lap.polygon.locate(sphere.unit(@from + @to)).1
  if depth.abs() < 1e-9 { none } else { depth > 0.0 }
}

// Returns the spot where a crossing is judged, given the arc that begins or ends there, inside the
// other lap. It's a hair along that arc, and far less than that toward the arc's own center.
fn Arc.judged_spot(self, is_entry: Bool) -> Vector {
  (end, hair) = if is_entry { (@from, 1e-10) } else { (@to, -1e-10) }
  end + @pole.cross(end) * hair + @pole * 1e-12
}

pub fn count(plan: Plan) -> List<Crossings> {
  laps = maker.stitch(plan)
  arcs = laps.map(lap => {
    lap.middles().map(((from, to)) => Arc { from, to, pole: sphere.unit(from.cross(to)) })
  })

  bands = plan.bands.size
  var pairs = List.filled_by(bands * bands, n => Crossings { later: n / bands, earlier: n % bands })
  for index, lap in laps {
    for earlier, other in laps[..index] {
      edit pair = pairs[lap.band * bands + other.band]
      walk = arcs[index]
        .flat_map(arc => arc.parts_between(arcs[earlier]))
        .filter_map(part => (part, try part.is_inside(other)))
      for step, (part, was_inside) in walk {
        (next, is_inside) = walk[(step + 1) % walk.size]
        if is_inside == was_inside { continue }

        spot = (if is_inside { next } else { part }).judged_spot(is_entry: is_inside)
        stack = stack_model.stack_at(plan, laps, spot).map(thread => thread.lap)
        [lower, _] = stack.filter(each => each == index or each == earlier)
          else panic("both threads are where they cross")
        if lower == index { pair.under += 1 } else { pair.over += 1 }
      }
    }
  }

  pairs.filter(pair => pair.over + pair.under > 0)
}
