import ../rules/geometry { Point }
import ../rules/wedge { Bearing }

// A position or a direction in meters, for drawing and pointing. The rules use whole Points.
pub data Vector { x: F64 = 0.0, y: F64 = 0.0 }
pub Vector is vector

pub fn Vector.of(point: Point) -> Vector { Vector { x: F64(point.x), y: F64(point.y) } }

// One meter along a compass bearing.
pub fn Vector.along(degrees: F64) -> Vector {
  Vector { x: degrees.to_radians().sin(), y: -degrees.to_radians().cos() }
}

pub fn Vector.length(self) -> F64 { @dot(self).sqrt() }
pub fn Vector.dot(self, other: Vector) -> F64 { @x * other.x + @y * other.y }
pub fn Vector.cross(self, other: Vector) -> F64 { @x * other.y - @y * other.x }
pub fn Vector.degrees(self) -> F64 { @x.atan2(-@y).to_degrees() }
pub fn Vector.bearing(self) -> Bearing { wedge.bearing(@degrees().round().to_int_clamped()) }

pub fn Vector.is_in_district(self) -> Bool {
  0.0 <= @x <= F64(geometry.side) and 0.0 <= @y <= F64(geometry.side)
}

// The nearest Point that's in the district.
pub fn Vector.rounded(self) -> Point {
  Point {
    x: @x.round().to_int_clamped(0, geometry.side),
    y: @y.round().to_int_clamped(0, geometry.side),
  }
}
