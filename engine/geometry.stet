// Points and directions in a plane whose y axis points down.
import math { pi }

// A position or a vector, in the caller's units.
pub data Point { x: F32 = 0.0, y: F32 = 0.0 }

pub Point is vector

pub inline fn Point.new(x: F32, y: F32) -> Point { Point { x, y } }

pub inline fn Point.dot(self, other: Point) -> F32 { @x * other.x + @y * other.y }

pub inline fn Point.length(self) -> F32 { @dot(self).sqrt() }

// The distance along both axes. It's quick to work out, and from 1 to 1.42 times the length.
pub inline fn Point.taxicab_length(self) -> F32 { @x.abs() + @y.abs() }

// Turns a vector clockwise by a right angle, so that up becomes right.
pub inline fn Point.quarter_turn(self) -> Point { Point(-@y, @x) }

pub const up = Point(0.0, -1.0)

// Returns the unit vector that's so many degrees clockwise from up.
//
// This doesn't call std's sin and cos, whose last bit may change with the toolchain. A few bounces
// would make such a change visible in a shot that was already approved.
pub inline fn heading(degrees: F32) -> Point {
  quarters = (degrees / 90.0).round_half_even()
  angle = (degrees - quarters * 90.0) * F32(pi / 180.0)
  square = angle * angle

  // These Taylor series are good to 4e-7 within 45 degrees of zero.
  sine = angle * (1.0 - square / 6.0 * (1.0 - square / 20.0 * (1.0 - square / 42.0)))
  cosine =
    1.0 - square / 2.0 * (1.0 - square / 12.0 * (1.0 - square / 30.0 * (1.0 - square / 56.0)))

  near_up = Point(sine, -cosine)
  turns = i32(quarters)
  turned = if (turns & 1) == 0 { near_up } else { near_up.quarter_turn() }
  if (turns & 2) == 0 { turned } else { -turned }
}

// Each of these is one vector instruction. `max` and `min` take several, to handle NaN and -0.0.
pub inline fn larger(a: F32, b: F32) -> F32 {
  if a > b { a } else { b }
}

pub inline fn smaller(a: F32, b: F32) -> F32 {
  if a < b { a } else { b }
}

pub fn in_order(a: F32, b: F32) -> (F32, F32) { (min(a, b), max(a, b)) }
