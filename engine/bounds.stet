// The smallest rectangle that holds every particle at its full size, all along its streak.
import ./appearance
import ./effect { Look }
import ./geometry { Point, larger, smaller }
import ./lanes { Points, has_lane }
import ./page { Lane, Page, lane_count }

pub data Bounds { top_left: Point, bottom_right: Point }

pub fn Bounds.width(self) -> F32 { @bottom_right.x - @top_left.x }

pub fn Bounds.height(self) -> F32 { @bottom_right.y - @top_left.y }

// Here none stands for no particles.
pub fn union(first: Bounds?, second: Bounds?) -> Bounds? {
  a = first else return second
  b = second else return first
  Bounds {
    top_left: least(a.top_left, b.top_left),
    bottom_right: greatest(a.bottom_right, b.bottom_right),
  }
}

pub simd fn bounds_of_page(page: Page, look: Look, shutter: F32) -> Bounds? {
  var extents = Extents()
  for at, block in page.blocks {
    (live, seeds) = (page.marks[at].live, appearance.seeds_of(block))
    for lane in 0..lane_count {
      size = appearance.size(seeds[lane], appearance.age_of(block, lane), look)
      tail = appearance.streak_from(block, lane, shutter)
      extents.widen(lane, has_lane(live, lane), block.position.at(lane), tail, size)
    }
  }

  extents.bounds()
}

// Bounds that are being worked out, for each lane by itself.
pub type Extents { lows: Points<lane_count>, highs: Points<lane_count> }

const far = F32.infinity()

pub inline fn Extents.new() -> Extents {
  Extents {
    lows: Points { x: [far; lane_count], y: [far; lane_count] },
    highs: Points { x: [-far; lane_count], y: [-far; lane_count] },
  }
}

pub inline fn Extents.widen(
  edit self,
  lane: Lane,
  is_live: Bool,
  head: Point,
  tail: Point,
  size: F32,
) {
  // This leaves a vacant lane out, whatever else is in it.
  radius = if is_live { 0.5 * size } else { -far }
  @lows.set(lane, least(least(head, tail) - Point(radius, radius), @lows.at(lane)))
  @highs.set(lane, greatest(greatest(head, tail) + Point(radius, radius), @highs.at(lane)))
}

pub inline fn Extents.bounds(self) -> Bounds? {
  top_left = Point(extreme(@lows.x, smaller), extreme(@lows.y, smaller))
  bottom_right = Point(extreme(@highs.x, larger), extreme(@highs.y, larger))
  if top_left.x == far { none } else { Bounds { top_left, bottom_right } }
}

// Picks among all the lanes. Most of that is done in vectors.
inline fn extreme(row: [F32; lane_count], pick: fn(F32, F32) -> F32) -> F32 {
  var best = [F32(0.0); 16]
  for at in 0..16 {
    best[at] = pick(pick(row[at], row[at + 16]), pick(row[at + 32], row[at + 48]))
  }

  var found = best[0]
  for number in best { found = pick(found, number) }
  found
}

inline fn least(a: Point, b: Point) -> Point { Point(smaller(a.x, b.x), smaller(a.y, b.y)) }

inline fn greatest(a: Point, b: Point) -> Point { Point(larger(a.x, b.x), larger(a.y, b.y)) }
