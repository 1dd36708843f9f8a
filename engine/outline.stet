// Upright rectangles.
import ./geometry { Point, in_order }

// A rectangle around some obstacles. Its sides may be at infinity.
pub data Outline { left: F32, top: F32, right: F32, bottom: F32 }

pub fn Outline.new(top_left: Point, bottom_right: Point) -> Outline {
  Outline { left: top_left.x, top: top_left.y, right: bottom_right.x, bottom: bottom_right.y }
}

// The rectangle that has these as opposite corners.
pub fn Outline.between(a: Point, b: Point) -> Outline { Outline(a, a).union(Outline(b, b)) }

// The square that reaches so far from a point.
pub fn Outline.around(point: Point, reach: F32) -> Outline {
  Outline(point - Point(reach, reach), point + Point(reach, reach))
}

// How far from zero its furthest finite side is.
pub fn Outline.extent(self) -> F32 {
  [@left, @top, @right, @bottom].filter(side => side.is_finite()).map(side => side.abs()).max()
    else 0.0
}

pub fn Outline.union(self, other: Outline) -> Outline {
  Outline {
    left: min(@left, other.left),
    top: min(@top, other.top),
    right: max(@right, other.right),
    bottom: max(@bottom, other.bottom),
  }
}

// The part of it that's inside another, which it overlaps.
pub fn Outline.within(self, other: Outline) -> Outline {
  Outline {
    left: max(@left, other.left),
    top: max(@top, other.top),
    right: min(@right, other.right),
    bottom: min(@bottom, other.bottom),
  }
}

// Moves each side out by an amount, and by at least a rounding.
pub fn Outline.grown(self, amount: F32) -> Outline {
  Outline {
    left: -raised(-@left, amount),
    top: -raised(-@top, amount),
    right: raised(@right, amount),
    bottom: raised(@bottom, amount),
  }
}

fn raised(side: F32, amount: F32) -> F32 { max(side + amount, side.nextafter(F32.infinity())) }

// The same rectangle with x and y swapped.
pub fn Outline.transposed(self) -> Outline {
  Outline { left: @top, top: @left, right: @bottom, bottom: @right }
}

// Where it starts and ends along a direction, which is up, down, left or right.
pub fn Outline.span(self, way: Point) -> (F32, F32) {
  (low, high) = if way.x != 0.0 { (@left, @right) } else { (@top, @bottom) }
  if way.x + way.y > 0.0 { (low, high) } else { (-high, -low) }
}

// The `span` of a finite one, as dot products give it. Only the sign of a zero may differ. A box's
// own faces have to use this, since that sign can reach a particle and so a shot's fingerprint.
pub fn Outline.projected(self, way: Point) -> (F32, F32) {
  in_order(way.dot(Point(@left, @top)), way.dot(Point(@right, @bottom)))
}

pub fn Outline.has(self, point: Point) -> Bool { @overlaps(Outline(point, point)) }

pub fn Outline.overlaps(self, other: Outline) -> Bool {
  @left <= other.right and other.left <= @right and @top <= other.bottom and other.top <= @bottom
}
