// The guide points and circles of both divisions, written out from the geometry of the two solids.
// The program finds them another way, by reflection.
import ./division { Division, Kind }
import ./sphere { Vector }

// `slope` is the tangent of the latitude, and the longitude is in degrees.
pub fn point_at(slope: F64, longitude: F64) -> Vector {
  sphere.unit(Vector { x: longitude.to_radians().cos(), y: longitude.to_radians().sin(), z: slope })
}

// Returns points that are evenly spaced along one latitude, going eastward.
fn row(count: Size, slope: F64, first_longitude: F64) -> List<Vector> {
  List.filled_by(count, index => point_at(slope, first_longitude + 360.0 * F64(index) / F64(count)))
}

// The points are in the order that they're stitched.
pub fn points(division: Division, kind: Kind) -> List<Vector> {
  north: List<Vector> = [Vector { x: 0.0, y: 0.0, z: 1.0 }]
  south: List<Vector> = [Vector { x: 0.0, y: 0.0, z: -1.0 }]
  (half_root, golden) = (0.5.sqrt(), (1.0 + 5.0.sqrt()) / 2.0)
  match (division, kind) {
    (:c8, :eight_way) => north + row(4, 0.0, 0.0) + south
    (:c8, :six_way) => row(4, half_root, 45.0) + row(4, -half_root, 45.0)
    (:c8, :four_way) => row(4, 1.0, 0.0) + row(4, 0.0, 45.0) + row(4, -1.0, 0.0)
    (:c10, :ten_way) => north + row(5, 0.5, 0.0) + row(5, -0.5, 36.0) + south
    (:c10, :six_way) => {
      (high, low) = ((1.0 + golden) / 2.0, (2.0 - golden) / 2.0)
      row(5, high, 36.0) + row(5, low, 36.0) + row(5, -low, 0.0) + row(5, -high, 0.0)
    }
    (:c10, :four_way) => {
      (high, low) = (golden, golden - 1.0)
      northern = row(5, high, 0.0) + row(5, low, 36.0)
      northern + row(10, 0.0, 18.0) + row(5, -low, 0.0) + row(5, -high, 36.0)
    }
    (:c8, :ten_way) | (:c10, :eight_way) => []
  }
}

// Returns a pole of each circle. There's a circle halfway between each opposite pair of 8-way or
// 4-way points, and the first half of each list has one point of every pair.
pub fn circles(division: Division) -> List<Vector> {
  [Kind.eight_way, Kind.four_way].flat_map(kind => {
    poles = points(division, kind)
    copy poles[..poles.size / 2]
  })
}
