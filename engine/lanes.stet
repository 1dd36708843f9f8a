// Rows of numbers, with one for each SIMD lane, and masks, with a bit for each.
import masks
import ./geometry { Point }

// A Point for each of n lanes.
pub data Points<n> { x: [F32; n] = [0.0; n], y: [F32; n] = [0.0; n] }

pub inline fn Points.filled(point: Point) -> Points<n> {
  Points { x: [point.x; n], y: [point.y; n] }
}

pub inline fn Points.at(self, lane: Int) -> Point { Point(@x[lane], @y[lane]) }

pub inline fn Points.set(edit self, lane: Int, point: Point) {
  @x[lane] = point.x
  @y[lane] = point.y
}

// Stores to the lane either way, so that a loop over the lanes has no branch.
pub inline fn Points.set_if(edit self, should_set: Bool, lane: Int, point: Point) {
  @x[lane] = if should_set { point.x } else { @x[lane] }
  @y[lane] = if should_set { point.y } else { @y[lane] }
}

pub inline fn has_lane(mask: u64, lane: masks.Lane64) -> Bool { (mask & (u64(1) << lane)) != 0 }

// This takes fewer instructions than masks.bitmask_x64, which first narrows each lane to a byte.
pub inline fn mask_where(is_set: fn(masks.Lane64) -> Bool) -> u64 {
  var mask: u64 = 0
  for first in 0..64 by 16 {
    mask |= u64(masks.bitmask_x16(lane => is_set(first + lane))) << first
  }

  mask
}

// Visits each lane whose bit is set in the mask, in order.
pub inline fn each_lane(mask: u64, visit: fn(masks.Lane64)) {
  var rest = mask
  while rest != 0 {
    visit(masks.first_set_bit(rest))
    rest = masks.clear_first_set_bit(rest)
  }
}

// Starts loading a row of 32-bit numbers into the cache.
pub inline fn prefetch<T: Plain>(row: [T]) {
  for lane in 0..row.size by 16 { row.prefetch(lane) }
}

pub inline fn Points.prefetch(self) {
  prefetch(@x)
  prefetch(@y)
}
