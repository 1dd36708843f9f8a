// The smallest rectangle that holds every particle at its full size, all along its streak.
import ./appearance { shown_lanes }
import ./breed { Breed }
import ./effect { Look }
import ./geometry { Point, larger, smaller }
import ./lanes { Points, has_lane }
import ./page { Block, Lane, Page, lane_count }

pub data Bounds { top_left: Point, bottom_right: Point }

pub fn Bounds.width(self) -> F32 { @bottom_right.x - @top_left.x }

pub fn Bounds.height(self) -> F32 { @bottom_right.y - @top_left.y }

// What's drawn for a particle: a disc whose diameter is `size`, anywhere from its tail to its head.
pub spec data Sprite { head: Point, tail: Point, size: F32 }

// A rectangle holds a whole streak if it holds the disc at both ends.
pub spec fn Sprite.fits_in(self, bounds: Bounds?) -> Bool {
  opaque

  not @is_drawable() or (bounds is some(it) and it.holds(@head, @size) and it.holds(@tail, @size))
}

spec fn Sprite.is_drawable(self) -> Bool {
  @head.x.is_finite()
    and @head.y.is_finite()
    and @tail.x.is_finite()
    and @tail.y.is_finite()
    and @size.is_finite()
    and @size >= 0.0
}

spec fn Bounds.holds(self, center: Point, size: F32) -> Bool {
  @top_left.x <= center.x - 0.5 * size
    and @top_left.y <= center.y - 0.5 * size
    and @bottom_right.x >= center.x + 0.5 * size
    and @bottom_right.y >= center.y + 0.5 * size
}

pub spec fn has_no_nan(bounds: Bounds?) -> Bool {
  Bounds { top_left, bottom_right } = bounds else return true
  not (top_left.x.is_nan()
    or top_left.y.is_nan()
    or bottom_right.x.is_nan()
    or bottom_right.y.is_nan())
}

// Whether all that fits in `inner` fits in `outer`.
pub spec fn covers(outer: Bounds?, inner: Bounds?) -> Bool {
  every sprite: Sprite {
    if sprite.fits_in(inner) { sprite.fits_in(outer) }
  }
}

pub spec fn sprite_of(block: Block, lane: Lane, look: Look, shutter: F32) -> Sprite {
  Sprite {
    head: block.position.at(lane),
    tail: appearance.streak_from(block, lane, shutter),
    size: appearance.size(u32.wrap(block.id[lane]), appearance.age_of(block, lane), look),
  }
}

pub spec fn page_fits_in(bounds: Bounds?, page: Page, breed: Breed, shutter: F32) -> Bool {
  every at, block in page.blocks {
    every lane in 0..lane_count {
      if page.marks.get(at) is some(marks)
          and has_bit(shown_lanes(block, marks.live, breed), lane) {
        sprite_of(block, lane, breed.look, shutter).fits_in(bounds)
      }
    }
  }
}

// Here none stands for no particles.
pub fn union(first: Bounds?, second: Bounds?) -> Bounds? {
  claim if has_no_nan(first) and has_no_nan(second) {
    has_no_nan(result) and covers(result, first) and covers(result, second)
  }

  a = first else return second
  b = second else return first
  Bounds {
    top_left: least(a.top_left, b.top_left),
    bottom_right: greatest(a.bottom_right, b.bottom_right),
  }
}

pub simd fn bounds_of_page(page: Page, breed: Breed, shutter: F32) -> Bounds? {
  claim has_no_nan(result) and page_fits_in(result, page, breed, shutter)

  look = breed.look
  var extents = Extents()
  for at, block in page.blocks {
    invariant extents.holds_blocks(page, at, breed, shutter)

    (shown, seeds) = (shown_lanes(block, page.marks[at].live, breed), appearance.seeds_of(block))
    for lane in 0..lane_count {
      invariant extents.holds_lanes(block, shown, lane, look, shutter)

      size = appearance.size(seeds[lane], appearance.age_of(block, lane), look)
      tail = appearance.streak_from(block, lane, shutter)
      extents.widen(lane, has_lane(shown, lane), block.position.at(lane), tail, size)
    }
  }

  extents.bounds()
}

// Bounds that are being worked out, for each lane by itself.
pub type Extents { lows: Points<lane_count>, highs: Points<lane_count> }
  claim every lane in 0..lane_count {
    has_no_nan(Bounds { top_left: @lows.at(lane), bottom_right: @highs.at(lane) })
  }

pub spec fn Extents.of_lane(self, lane: Lane) -> Bounds {
  Bounds { top_left: @lows.at(lane), bottom_right: @highs.at(lane) }
}

// Whether it has taken in a block's first so many lanes.
pub spec fn Extents.holds_lanes(
  self,
  block: Block,
  shown: u64,
  count: Int,
  look: Look,
  shutter: F32,
) -> Bool {
  every lane in 0..min(count, lane_count) {
    if has_bit(shown, lane) {
      sprite_of(block, lane, look, shutter).fits_in(@of_lane(lane))
    }
  }
}

pub spec fn Extents.holds_blocks(self, page: Page, count: Int, breed: Breed, shutter: F32) -> Bool {
  every at, block in page.blocks {
    if at < count and page.marks.get(at) is some(marks) {
      @holds_lanes(block, shown_lanes(block, marks.live, breed), lane_count, breed.look, shutter)
    }
  }
}

const far = F32.infinity()

pub inline fn Extents.new() -> Extents {
  Extents {
    lows: Points { x: [far; lane_count], y: [far; lane_count] },
    highs: Points { x: [-far; lane_count], y: [-far; lane_count] },
  }
}

pub inline fn Extents.widen(
  edit self,
  lane: Lane,
  is_shown: Bool,
  head: Point,
  tail: Point,
  size: F32,
) {
  claim if is_shown { Sprite { head, tail, size }.fits_in(@of_lane(lane)) }
  claim every other in 0..lane_count { covers(@of_lane(other), (old self).of_lane(other)) }

  // This leaves a vacant or hidden lane out, whatever else is in it.
  radius = if is_shown { 0.5 * size } else { -far }
  proof if is_shown and Sprite { head, tail, size }.is_drawable() {
    edges_keep_their_order(head.x, tail.x, radius)
    edges_keep_their_order(head.y, tail.y, radius)
  }

  @lows.set(lane, least(least(head, tail) - Point(radius, radius), @lows.at(lane)))
  @highs.set(lane, greatest(greatest(head, tail) + Point(radius, radius), @highs.at(lane)))
}

pub inline fn Extents.bounds(self) -> Bounds? {
  claim has_no_nan(result)
  claim every lane in 0..lane_count { covers(result, @of_lane(lane)) }

  top_left = Point(extreme(@lows.x, smaller), extreme(@lows.y, smaller))
  bottom_right = Point(extreme(@highs.x, larger), extreme(@highs.y, larger))
  if top_left.x == far { none } else { Bounds { top_left, bottom_right } }
}

// Picks among all the lanes. Most of that is done in vectors.
inline fn extreme(row: [F32; lane_count], pick: fn(F32, F32) -> F32) -> F32 {
  proved require every number in row { not number.is_nan() }
  claim every number in row { pick(result, number) == result }

  var best = [F32(0.0); 16]
  for at in 0..16 {
    invariant every lane, number in row {
      lane % 16 >= at or pick(best[lane % 16], number) == best[lane % 16]
    }

    best[at] = pick(pick(row[at], row[at + 16]), pick(row[at + 32], row[at + 48]))
  }

  prove every at in 0..16 { pick(best[at], row[at]) == best[at] }
  var found = best[0]
  for at, number in best {
    invariant every done in 0..at { pick(found, best[done]) == found }

    found = pick(found, number)
  }

  found
}

inline fn least(a: Point, b: Point) -> Point { Point(smaller(a.x, b.x), smaller(a.y, b.y)) }

inline fn greatest(a: Point, b: Point) -> Point { Point(larger(a.x, b.x), larger(a.y, b.y)) }

proof fn edges_keep_their_order(a: F32, b: F32, radius: F32) {
  require a.is_finite(), b.is_finite(), radius.is_finite()
  claim smaller(a, b) - radius <= a - radius and smaller(a, b) - radius <= b - radius
  claim larger(a, b) + radius >= a + radius and larger(a, b) + radius >= b + radius
}
