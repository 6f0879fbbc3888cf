// The polygon that a band follows around one center, at any size.
//
// A polygon's size is its apothem: the shortest distance along the ball from the center to a side.
// That's to the side's middle, except in a diamond. The sides are arcs of great circles, since
// that's how a taut thread lies.
import ./division { Guides, Kind }
import ./sphere { Vector }

pub table Shape | corners: Int {
  triangle      | 3
  square        | 4
  diamond       | 4
  pentagon      | 5
  hexagon       | 6
  octagon       | 8
  decagon       | 10
}

// Whether the shape can have its corners on the guide lines of this kind of center, and keep the
// center's symmetry.
pub table fits(shape: Shape, around: Kind) -> Bool {
  :square or :diamond   | :four_way  => true
  :triangle or :hexagon | :six_way   => true
  :square or :octagon   | :eight_way => true
  :pentagon or :decagon | :ten_way   => true
  _                     | _          => false
}

// A center's lines lead to the two other kinds of point in turn. A polygon with a corner on only
// every other line has to choose between those kinds.
pub fn skips_lines(shape: Shape, around: Kind) -> Bool { shape.corners < around.ways }

// `toward` has the kinds of point that the corners' guide lines lead to.
pub data Figure { shape: Shape, around: Kind, toward: List<Kind> }

// Seen from the middle of the ball, every size of the polygon is one flat shape on the plane that
// touches the ball at the center, scaled by the tangent of the apothem. `corners` is that flat
// shape with an apothem of 1, counterclockwise. Side i runs from corner i to the next, and faces
// `normals[i]`.
pub type Outline { pub readonly center: Vector, corners: List<Vector>, normals: List<Vector> }

pub fn Outline.new(guides: Guides, figure: Figure, center: Vector) -> Outline {
  var corners = figure.toward.flat_map(kind => guides.neighbors(center, kind)).map(neighbor => {
    // A diamond has the proportions of its four neighbors. The other shapes are regular.
    offset = neighbor / neighbor.dot(center) - center
    if figure.shape == :diamond { offset } else { sphere.unit(offset) }
  })

  sort_counterclockwise(edit corners, center)

  normals = List.filled_by(corners.size, side => {
    sphere.unit((corners[(side + 1) % corners.size] - corners[side]).cross(center))
  })

  apothem = corners[0].dot(normals[0])
  Outline { center, corners: corners.map(corner => corner / apothem), normals }
}

fn sort_counterclockwise(edit directions: List<Vector>, center: Vector) {
  across = sphere.unit(directions[0])
  up = center.cross(across)
  directions.sort_by(direction => direction.dot(up).atan2(direction.dot(across)))
}

pub fn Outline.side_count(self) -> Size { @corners.size }

// Returns a side's two corners, in the order that they're stitched.
pub fn Outline.ends(self, side: Size, apothem: F64) -> (Vector, Vector) {
  (@corner(side, apothem), @corner((side + 1) % @corners.size, apothem))
}

fn Outline.corner(self, index: Size, apothem: F64) -> Vector {
  sphere.unit(@center * apothem.cos() + @corners[index] * apothem.sin())
}

// Returns the distance from the center to the corner on the guide line that leads to `neighbor`.
pub fn Outline.corner_distance(self, neighbor: Vector, apothem: F64) -> F64 {
  index = @corners.find_max_by(corner => sphere.unit(corner).dot(neighbor))
    else panic("a polygon has corners")
  sphere.distance(@center, @corner(index, apothem))
}

// Returns the pole of a side's great circle, on the same side of it as the center.
pub fn Outline.pole(self, side: Size, apothem: F64) -> Vector {
  @center * apothem.sin() - @normals[side] * apothem.cos()
}

pub fn Outline.perimeter(self, apothem: F64) -> F64 {
  (from, to) = @ends(0, apothem)
  sphere.distance(from, to) * F64(@side_count())  // The sides are mirror images of each other.
}

// Returns the apothem at which the growing polygon first touches a guide point of this kind, with a
// corner or with a side. Its own center doesn't count.
pub fn Outline.reach(self, guides: Guides, kind: Kind) -> F64 {
  others = guides.centers(kind).filter(point => not sphere.share_an_axis(point, @center))
  others.map(point => @side_through(point).1).min() else panic("each kind has several axes")
}

// Returns the side that passes through the point as the polygon grows, and the apothem just then.
pub fn Outline.side_through(self, point: Vector) -> (Size, F64) {
  side = @normals.find_max_by(normal => point.dot(normal)) else panic("a polygon has sides")
  (side, point.dot(@normals[side]).atan2(point.dot(@center)))
}
