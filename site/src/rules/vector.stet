import ./geometry { Point }

// A position or a direction that needn't be a whole number of millimetres.
pub data Vector { x: F64 = 0.0, y: F64 = 0.0 }
pub Vector is vector

pub fn Vector.of(point: Point) -> Vector { Vector { x: F64(point.x), y: F64(point.y) } }

// Headings are in radians, clockwise from east.
pub fn Vector.toward(heading: F64) -> Vector { Vector { x: heading.cos(), y: heading.sin() } }
pub fn Vector.heading(self) -> F64 { @y.atan2(@x) }

pub fn Vector.length(self) -> F64 { (@x * @x + @y * @y).sqrt() }
pub fn Vector.dot(self, other: Vector) -> F64 { @x * other.x + @y * other.y }
pub fn Vector.turned_right(self) -> Vector { Vector { x: -@y, y: @x } }

pub fn Vector.rounded(self) -> Point { Point { x: whole(@x), y: whole(@y) } }

pub fn whole(length: F64) -> Int {
  claim if length.abs() <= 100_000.0 { (F64(result) - length).abs() <= 0.5 + 1e-6 }

  length.round().to_int() else panic("a length isn't a number")
}
