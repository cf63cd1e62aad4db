// A place or an offset in the flask, measured in cells from its middle, with y pointing down.
pub data Point { x: F64 = 0.0, y: F64 = 0.0 }
pub Point is vector

pub fn Point.polar(length: F64, angle: F64) -> Point {
  Point { x: angle.cos(), y: angle.sin() } * length
}

pub fn Point.length(self) -> F64 { (@x * @x + @y * @y).sqrt() }

pub fn Point.dot(self, other: Point) -> F64 { @x * other.x + @y * other.y }

pub fn Point.distance_to(self, other: Point) -> F64 { (other - self).length() }

// The point that's this fraction of the way to the other.
pub fn Point.toward(self, other: Point, fraction: F64) -> Point { self + (other - self) * fraction }
