// Rows of numbers, with one for each SIMD lane, and masks, with a bit for each.
import masks
import ./geometry { Point }

// A Point for each of n lanes.
pub data Points<n> { x: [F32; n] = [0.0; n], y: [F32; n] = [0.0; n] }

pub inline fn Points.at(self, lane: Int) -> Point { Point(@x[lane], @y[lane]) }

pub inline fn Points.set(edit self, lane: Int, point: Point) {
  @x[lane] = point.x
  @y[lane] = point.y
}

// Stores to the lane either way, so that a loop over the lanes has no branch.
pub inline fn Points.set_if(edit self, should_set: Bool, lane: Int, point: Point) {
  @x[lane] = if should_set { point.x } else { @x[lane] }
  @y[lane] = if should_set { point.y } else { @y[lane] }
}

pub inline fn has_lane(mask: u64, lane: masks.Lane64) -> Bool { (mask & (u64(1) << lane)) != 0 }

// Visits each lane whose bit is set in the mask, in order.
pub inline fn each_lane(mask: u64, visit: fn(masks.Lane64)) {
  var rest = mask
  while rest != 0 {
    visit(masks.first_set_bit(rest))
    rest = masks.clear_first_set_bit(rest)
  }
}
