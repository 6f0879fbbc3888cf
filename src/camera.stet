// Projects the sphere onto a picture, as seen from far away.
import ./patch { Patch }
import ./sphere { Vector }

// The ball's radius in the picture. Its middle is at (0, 0), and y runs down.
pub const radius = 400

// One curve follows an arc of up to 20 degrees, to within a tenth of a pixel.
const longest_curve = 0.35

pub type Camera { eye: Vector, right: Vector, up: Vector }

// Looks straight down on a point, with north upward.
pub fn Camera.above(eye: Vector) -> Camera {
  is_over_pole = sphere.share_an_axis(eye, sphere.north)
  right = if is_over_pole {
    Vector { x: 0.0, y: 1.0, z: 0.0 }
  } else {
    sphere.unit(sphere.north.cross(eye))
  }

  Camera { eye, right, up: eye.cross(right) }
}

// Returns SVG path data for the part of a patch that faces the camera.
pub fn Camera.patch_path(self, whole: Patch) -> Text {
  visible = whole.clip(@eye) else return ""
  corners = visible.corners
  var path = "M{@project(corners[0])}"
  for index, from in corners { path.add(@arc(from, corners[(index + 1) % corners.size])) }
  path + "Z"
}

fn Camera.arc(self, from: Vector, to: Vector) -> Text {
  angle = sphere.distance(from, to)
  if angle < longest_curve / 10.0 { return "L{@project(to)}" }
  if angle > longest_curve {
    middle = sphere.unit(from + to)
    return @arc(from, middle) + @arc(middle, to)
  }

  tangents_meet = (from + to) / (1.0 + from.dot(to))
  "Q{@project(tangents_meet)} {@project(to)}"
}

fn Camera.project(self, point: Vector) -> Text {
  "{pixels(point.dot(@right))},{pixels(-point.dot(@up))}"
}

// Coarser rounding would widen the hairline where an underpass cuts a thread. Adding 0 turns -0
// into 0.
fn pixels(fraction: F64) -> F64 { (fraction * F64(radius)).round_to(2) + 0.0 }
