// The guide circles that divide a ball, and the points where they meet.
import math { pi, tau }
import ./sphere { Vector }

// The guide circles are the mirror planes of an octahedron (C8) or of an icosahedron (C10). `pole`
// is the kind of point at the solid's vertices.
pub table Division | label: Str | pole: Kind {
  c8               | "C8"       | :eight_way
  c10              | "C10"      | :ten_way
}

// A kind of guide point, named for how many guide lines leave it. The points of one kind are
// equivalent: the ball can be turned to put any of them in the place of another.
pub table Kind | ways: Int | label: Str {
  four_way     | 4         | "4-way"
  six_way      | 6         | "6-way"
  eight_way    | 8         | "8-way"
  ten_way      | 10        | "10-way"
}

pub fn Division.kinds(self) -> [Kind; 3] { [@pole, :six_way, :four_way] }

pub data GuidePoint { position: Vector, kind: Kind }

// Each circle is given by its pole. The points run from north to south, and then eastward.
pub data Guides { circles: List<Vector>, points: List<GuidePoint> }

pub fn Guides.new(division: Division) -> Guides {
  circles = guide_circles(division)
  var points = intersections(circles)
    .map(position => { GuidePoint { position, kind: kind_at(position, circles) } })
  points.sort_by(point => map_position(point.position))
  Guides { circles, points }
}

// Returns all the equivalent centers of one kind.
pub fn Guides.centers(self, kind: Kind) -> List<Vector> {
  @points.filter(point => point.kind == kind).map(point => point.position)
}

// Returns the points of a kind that are closest to `center`, which is of another kind. Each is the
// next guide point along one of the center's lines.
pub fn Guides.neighbors(self, center: Vector, kind: Kind) -> List<Vector> {
  candidates = @centers(kind)
  closest = candidates.map(point => sphere.distance(center, point)).min()
    else panic("the division has points of this kind")
  candidates.filter(point => sphere.distance(center, point) < closest + sphere.tolerance)
}

// Returns the distance from a point of one kind to the nearest other point of the same or another.
pub fn Guides.spacing(self, from: Kind, to: Kind) -> F64 {
  start = @centers(from)[0]
  others = @centers(to).filter(point => not sphere.share_an_axis(point, start))
  others.map(point => sphere.distance(start, point)).min() else panic("each kind has several axes")
}

// Three mirrors bound one triangle of the division, with its sharpest corner at the north pole. As
// in a kaleidoscope, their reflections in each other are all the rest.
fn guide_circles(division: Division) -> List<Vector> {
  sharpest = 2.0 * pi / F64(division.pole.ways)
  lean = 0.5 / sharpest.sin()
  mirrors = [
    Vector { x: 0.0, y: 1.0, z: 0.0 },
    Vector { x: sharpest.sin(), y: -sharpest.cos(), z: 0.0 },
    Vector { x: -lean, y: 0.0, z: (1.0 - lean * lean).sqrt() },
  ]

  var circles = copy mirrors[..], reflected = 0
  while reflected < circles.size {
    for mirror in mirrors {
      image = sphere.reflect(circles[reflected], mirror)
      if not circles.any(known => sphere.share_an_axis(known, image)) { circles.push(image) }
    }

    reflected += 1
  }

  circles
}

fn intersections(circles: [Vector]) -> List<Vector> {
  var points = List<Vector>()
  for index, circle in circles {
    for other in circles[..index] {
      point = sphere.unit(circle.cross(other))
      if not points.any(known => sphere.share_an_axis(known, point)) {
        points.extend([point, -point])
      }
    }
  }

  points
}

fn kind_at(point: Vector, circles: [Vector]) -> Kind {
  ways = 2 * circles.count(circle => sphere.is_on_circle(point, circle))
  Kind.all.first_where(kind => kind.ways == ways) else panic("two to five guide circles meet")
}

// Returns the distance from the north pole and the longitude. They're rounded, so that rounding
// error can't decide the order of two centers, and with it which of their threads lies on top.
fn map_position(point: Vector) -> (F64, F64) {
  longitude = point.y.atan2(point.x).round_to(6).floor_mod(tau)
  (sphere.distance(sphere.north, point).round_to(6), longitude)
}
