// Keeps particles out of the point where a box's corner only just meets another obstacle.
//
// There's a nook on each side of such a point. A particle that got right to it would be in both,
// and the faces of one would pin it to those of the other. Shortening them would open a hole. So
// they're left whole, and a tiny box, the plug, stops particles before they get there.
import masks
import ./bodies { Body, Slope, Surface, box_normals }
import ./geometry { Point, larger }
import ./lanes { Points }
import ./layout { Site }
import ./outline { Outline }
import ./surfaces { Face, Group, batch_size }

// A plug is this fraction of a skin larger than its core.
const rim_share: F32 = 0.125

// A circle that's all but level with a face soon curves away from it. So it counts as leaving that
// face open even if it leans toward it by this slope, which is about a degree.
const circle_lean: F32 = 0.02

// A path counts as this much longer in deciding whether it's near a plug. That covers its rounding,
// and the slack that a very long one is given.
const path_allowance: F32 = 1.001

pub data Plug {
  // Where the obstacles meet, and all that the faces there can reach around it.
  center: Point,
  core: Outline,
  outline: Outline,
  faces: List<Face>,

  // None of it is further than this from the center, along either axis.
  reach: F32,
}

// The corner of a box, and the one that's opposite.
data Tip { point: Point, opposite: Point, skin: F32, surface: Surface }

// The plugs at the corner where a box's face meets the next one clockwise. If two boxes meet, each
// has the same plug.
pub fn plugs_between(face: Face, next: Face, site: Site) -> List<Plug> {
  point = next.normal * face.corners.1 - face.normal * next.corners.0
  opposite = next.normal * face.corners.0 - face.normal * next.corners.1
  tip = Tip { point, opposite, skin: site.body.skin, surface: face.surface }
  site.neighbors.filter_map(neighbor => Plug.between(tip, try tip.met_by(neighbor)))
}

// The first of two equal plugs wins every tie, so the second only costs time.
pub fn drop_repeated_plugs(edit groups: [Group]) {
  var by_center = Map<(u32, u32), List<Plug>>()
  for edit group in groups {
    group.plugs.retain(plug => {
      edit seen = by_center.get_or_insert((plug.center.x.bits(), plug.center.y.bits()), [])
      is_new = not seen.has(plug)
      if is_new { seen.push(plug) }
      is_new
    })
  }
}

// The furthest that any of their plugs reaches.
pub fn plug_reach(groups: [Group]) -> F32 {
  groups.flat_map(group => group.plugs.map(plug => plug.reach)).max() else 0.0
}

// The direction that it points in, as 1 or -1 along each axis.
fn Tip.outward(self) -> Point {
  Point(F32(1.0).copysign(@point.x - @opposite.x), F32(1.0).copysign(@point.y - @opposite.y))
}

fn Tip.square(self) -> Outline { Outline.around(@point, @skin) }

// The corner of a neighbor that points the other way, if their skins touch and it lies beyond.
fn Tip.met_by(self, neighbor: Body) -> Tip? {
  :box(a, b) = neighbor.shape else return @met_by_slope(neighbor)
  outward = @outward()
  (near_x, far_x) = if outward.x > 0.0 { (a.x, b.x) } else { (b.x, a.x) }
  (near_y, far_y) = if outward.y > 0.0 { (a.y, b.y) } else { (b.y, a.y) }
  other = Tip {
    point: Point(near_x, near_y),
    opposite: Point(far_x, far_y),
    skin: neighbor.skin,
    surface: neighbor.surface,
  }

  is_beyond = is_same_quarter(other.inside(0.5) - @inside(0.5), outward)
  if is_beyond and other.square().overlaps(@square()) { other } else { none }
}

// A wall or a circle that leaves both of its faces open counts as a box that meets it exactly.
fn Tip.met_by_slope(self, neighbor: Body) -> Tip? {
  (slope, outward) = (try Slope.near(neighbor.shape, @point), @outward())
  lean = if neighbor.shape is :circle(_, _) { outward * circle_lean } else { Point {} }
  if not (slope.is_within(@skin) and is_same_quarter(lean - slope.normal, outward)) { return none }
  Tip { ..self, opposite: @point + outward, surface: neighbor.surface }
}

fn is_same_quarter(a: Point, b: Point) -> Bool { a.x * b.x > 0.0 and a.y * b.y > 0.0 }

// The point that's some share of the way into its box.
fn Tip.inside(self, share: F32) -> Point { @point + (@opposite - @point) * share }

// It ends inside a box that's thinner than it is, so that the box's back stays smooth.
fn Plug.between(own: Tip, other: Tip) -> Plug {
  skin = max(own.skin, other.skin)
  limits = Outline.between(own.inside(0.75), other.inside(0.75))
  core =
    own.square().union(other.square()).within(Outline.between(own.inside(0.5), other.inside(0.5)))
  outline = core.grown(skin * rim_share).within(limits)
  overhung = outline.grown(skin * rim_share).within(limits)
  faces = box_normals.map(normal => {
    (along, level) = (normal.quarter_turn(), outline.span(normal).1)
    (start, end) = overhung.span(along)

    // Each side stands in for the obstacle's face that it's parallel to.
    surface = if normal.dot(own.outward()) > 0.0 { own.surface } else { other.surface }

    // If it reached the core, it could pin a particle to a face that reaches the core's edge.
    depth = (level - core.span(normal).1).nextafter(0.0)
    Face { normal, level, start, end, depth, surface, corners: outline.span(along) }
  })

  reach = (overhung.right - overhung.left) + (overhung.bottom - overhung.top) + skin
  Plug { center: (own.point + other.point) * 0.5, core, outline, faces, reach }
}

// Whether any lane's path might meet it.
pub inline fn Plug.is_near(
  self,
  from: Points<batch_size>,
  path: fn(masks.Lane16) -> Point,
) -> Bool {
  near = masks.bitmask_x16(lane => {
    offset = from.at(lane) - @center
    larger(offset.x.abs(), offset.y.abs()) <= @reach + path_allowance * path(lane).taxicab_length()
  })

  near != 0
}

// Where a particle starts its step from. One that was born in the core is put on the surface, on
// its own side of the center. From the very center, it goes to the top.
pub inline fn Plug.cleared(self, point: Point) -> Point {
  offset = point - @center
  is_sideways = offset.x.abs() > offset.y.abs()
  x = if offset.x > 0.0 { @outline.right } else { @outline.left }
  y = if offset.y > 0.0 { @outline.bottom } else { @outline.top }
  is_inside = (@core.left <= point.x)
    & (point.x <= @core.right)
    & (@core.top <= point.y)
    & (point.y <= @core.bottom)
  Point(
    if is_inside & is_sideways { x } else { point.x },
    if is_inside & (not is_sideways) { y } else { point.y },
  )
}
