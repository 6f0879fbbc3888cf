// Convex regions of the sphere's surface.
import math { tau }
import ./sphere { Vector, tolerance }

// The corners are in order, and are joined by arcs of great circles.
pub data Patch { corners: List<Vector> }

// Returns the part that's in the hemisphere around `pole`, or none if that part has no area.
pub fn Patch.clip(self, pole: Vector) -> Patch? {
  if @is_outside(pole) { return none }

  var kept = List<Vector>()
  for index, from in @corners {
    to = @corners[(index + 1) % @corners.size]
    (from_height, to_height) = (from.dot(pole), to.dot(pole))
    if from_height >= -tolerance { kept.push(from) }
    if min(from_height, to_height) < -tolerance and max(from_height, to_height) > tolerance {
      kept.push(sphere.unit(from * to_height.abs() + to * from_height.abs()))
    }
  }

  Patch { corners: kept }
}

fn Patch.is_outside(self, pole: Vector) -> Bool {
  @corners.all(corner => corner.dot(pole) <= tolerance)
}

// A quick test that the patch misses the region where the hemispheres around `bounds` overlap. It
// may be false for a near miss.
pub fn Patch.is_clear_of(self, bounds: [Vector]) -> Bool { bounds.any(pole => @is_outside(pole)) }

// Two corners that are nearer than this differ only by rounding error, and give an edge no
// direction.
const shortest_edge = 1e-13

// Returns the inward pole of each edge that isn't along the great circle. The corners have to run
// counterclockwise.
pub fn Patch.bounds_except(self, circle: Vector) -> List<Vector> {
  var bounds = List<Vector>()
  for index, from in @corners {
    to = @corners[(index + 1) % @corners.size]
    if sphere.is_on_circle(from, circle) and sphere.is_on_circle(to, circle) { continue }
    if (to - from).length() > shortest_edge { bounds.push(sphere.unit(from.cross(to - from))) }
  }

  bounds
}

// Returns the part that's in the region where the hemispheres around `bounds` overlap.
pub fn Patch.within(self, bounds: [Vector]) -> Patch? {
  if @is_clear_of(bounds) { return none }

  var inside = copy self
  for pole in bounds { inside = try inside.clip(pole) }
  inside
}

// Cuts out the region where the hemispheres around `bounds` overlap, and returns what's left.
pub fn Patch.without(self, bounds: [Vector]) -> List<Patch> {
  if @is_clear_of(bounds) { return [self] }

  var left = List<Patch>(), inside = copy self
  for pole in bounds {
    if inside.clip(-pole) is some(part) { left.push(part) }
    inside = inside.clip(pole) else return [self]
  }

  left
}

const belt_patches = 24

// Returns a narrow belt along a great circle.
pub fn belt(pole: Vector, width: F64) -> List<Patch> {
  first = pole.unit_perpendicular() else panic("a pole is a unit vector")
  offset = pole * (width / 2.0).atan()  // This stays small, however thick the thread.
  stops = List.filled_by(belt_patches + 1, index => {
    angle = tau * F64(index) / F64(belt_patches)
    first * angle.cos() + pole.cross(first) * angle.sin()
  })

  List.filled_by(belt_patches, index => {
    (from, to) = (stops[index], stops[index + 1])
    Patch { corners: [from + offset, from - offset, to - offset, to + offset].map(sphere.unit) }
  })
}
