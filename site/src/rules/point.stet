// A place on the glass, or a step across it. x is 0 in the middle of the pane, and y points up.
pub data Point { x: F64 = 0.0, y: F64 = 0.0 }
pub Point is vector

pub fn point(x: F64, y: F64) -> Point { Point { x, y } }

// The angle is in radians, counterclockwise from the right.
pub fn polar(angle: F64, length: F64) -> Point { point(angle.cos(), angle.sin()) * length }

pub fn Point.length(self) -> F64 { (@x * @x + @y * @y).sqrt() }
pub fn Point.angle(self) -> F64 { @y.atan2(@x) }
pub fn Point.distance_to(self, other: Point) -> F64 { (other - self).length() }

// The point that's this fraction of the way to the other.
pub fn Point.toward(self, other: Point, fraction: F64) -> Point { self + (other - self) * fraction }

expect point(1.0, 2.0).distance_to(point(4.0, 6.0)) == 5.0
expect point(0.0, 10.0).toward(point(8.0, 30.0), 0.25) == point(2.0, 15.0)
