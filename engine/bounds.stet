// The smallest rectangle that holds every particle at its full size, all along its streak.
import ./appearance
import ./effect { Look }
import ./geometry { Point, larger, smaller }
import ./lanes { Points, has_lane }
import ./plan { Plan }
import ./page { Page, lane_count }
import ./world { World }

pub data Bounds { top_left: Point, bottom_right: Point }

pub fn Bounds.width(self) -> F32 { @bottom_right.x - @top_left.x }

pub fn Bounds.height(self) -> F32 { @bottom_right.y - @top_left.y }

// Here none stands for no particles.
pub fn union(first: Bounds?, second: Bounds?) -> Bounds? {
  a = first else return second
  b = second else return first
  Bounds {
    top_left: least(a.top_left, b.top_left),
    bottom_right: greatest(a.bottom_right, b.bottom_right),
  }
}

pub fn bounds_of(world: World, plan: Plan) -> Bounds? {
  var all: Bounds? = none
  for page in world.pages {
    all = union(all, bounds_of_page(page, plan.kinds[page.kind].look, plan.effect.shutter))
  }

  all
}

// Every block has a particle in it, since a page frees its empty ones.
simd fn bounds_of_page(page: Page, look: Look, shutter: F32) -> Bounds? {
  if page.blocks.is_empty() { return none }

  far = F32.infinity()
  var lows = Points { x: [far; lane_count], y: [far; lane_count] }
  var highs = Points { x: [-far; lane_count], y: [-far; lane_count] }
  for at, block in page.blocks {
    live = page.marks[at].live
    for lane in 0..lane_count {
      is_live = has_lane(live, lane)
      head = block.position.at(lane)
      tail = appearance.streak_from(block, lane, shutter)
      margin = Point(0.5, 0.5) * appearance.size(block, lane, look)
      lows.set_if(is_live, lane, least(lows.at(lane), least(head, tail) - margin))
      highs.set_if(is_live, lane, greatest(highs.at(lane), greatest(head, tail) + margin))
    }
  }

  var all: Bounds? = none
  for lane in 0..lane_count {
    all = union(all, Bounds { top_left: lows.at(lane), bottom_right: highs.at(lane) })
  }

  all
}

inline fn least(a: Point, b: Point) -> Point { Point(smaller(a.x, b.x), smaller(a.y, b.y)) }

inline fn greatest(a: Point, b: Point) -> Point { Point(larger(a.x, b.x), larger(a.y, b.y)) }
