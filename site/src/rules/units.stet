// The game's units of time and space.

pub const ticks_per_second = 60

// The skin is this many ticks late.
pub const delay = 2 * ticks_per_second

// Places are whole numbers of specks, so that a whole repeat is exactly that, with no rounding.
// This many make one thread. It lets a body cover any number of fifths of a thread in `delay` equal
// ticks, and fifths are what folded cloth needs.
pub const specks_per_mm = 5 * delay

// An exact place, or a movement in one tick, in specks. The way home is along x, and y is to the
// right of that.
pub data Point { x: Int = 0, y: Int = 0 }

pub fn Point.plus(self, other: Point) -> Point { Point { x: @x + other.x, y: @y + other.y } }

pub fn Point.in_mm(self) -> Vector { Vector { x: F64(@x), y: F64(@y) } / F64(specks_per_mm) }

// A place or a direction, for the geometry that needn't be exact. It's in millimeters on the
// blanket, and in pixels on the screen.
pub data Vector { x: F64 = 0.0, y: F64 = 0.0 }
pub Vector is vector

pub fn Vector.toward(radians: F64) -> Vector { Vector { x: radians.cos(), y: radians.sin() } }

pub fn Vector.in_specks(self) -> Point {
  scaled = self * F64(specks_per_mm)
  Point { x: scaled.x.round().to_int_clamped(), y: scaled.y.round().to_int_clamped() }
}

pub fn Vector.length(self) -> F64 { @dot(self).sqrt() }
pub fn Vector.angle(self) -> F64 { @y.atan2(@x) }
pub fn Vector.dot(self, other: Vector) -> F64 { @x * other.x + @y * other.y }
pub fn Vector.distance_to(self, other: Vector) -> F64 { (other - self).length() }
pub fn Vector.turned_right(self) -> Vector { Vector { x: -@y, y: @x } }

pub fn Vector.limited_to(self, length: F64) -> Vector {
  if @length() <= length { self } else { self * (length / @length()) }
}
