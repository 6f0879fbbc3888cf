// Geometry on a sphere of radius 1. A distance along its surface is an angle, in radians.
import vectors { Vec3 }

// A point on the sphere is a unit vector. So is a great circle, which is given by its pole.
pub type Vector = Vec3<F64>

// Differences below this are rounding error. On a ball that fits in a hand, it's less than an atom.
pub const tolerance = 1e-9

pub const north = Vector { x: 0.0, y: 0.0, z: 1.0 }

pub fn unit(vector: Vector) -> Vector {
  vector.normalize() else panic("a zero vector has no direction")
}

pub fn distance(a: Vector, b: Vector) -> F64 { a.cross(b).length().atan2(a.dot(b)) }

// Whether the two points are the same or opposite. As poles, they give the same great circle.
pub fn share_an_axis(a: Vector, b: Vector) -> Bool { a.cross(b).length() < tolerance }

pub fn is_on_circle(point: Vector, pole: Vector) -> Bool { point.dot(pole).abs() < tolerance }

// Returns the point's mirror image in the great circle.
pub fn reflect(point: Vector, pole: Vector) -> Vector { point - pole * (2.0 * point.dot(pole)) }
