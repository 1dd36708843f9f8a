// Lets a particle out of a box that's flush with another obstacle. At their joint, the box's face
// would take it for one that's outside, and pin it to the neighbor.
//
// So a particle that's born in such a box is an insider until it has left. Insiders meet a second
// set of faces, in which one side of each joint is sunk a little way into the other.
part of scenery

// What insiders need. If no box has a joint, it's all empty.
pub data Insides {
  // Each group's interiors, and the groups that have any.
  interiors: List<List<Interior>> = [],
  jointed: Groups = 0,

  // The groups as insiders meet them, and how far their boxes are sunk.
  groups: List<Group> = [],
  sinking: F32 = 0.0,
}

// Takes the bodies in the order of their groups, and the interior of each.
fn Insides.of(ordered: [Body], interiors: [Interior?]) -> Insides {
  if interiors.all(interior => interior is none) { return Insides {} }
  var insides = Insides { sinking: sinking_for(interiors) }
  for at, members in interiors.chunks(group_size_for(ordered.size)) {
    insides.interiors.push(members.filter_map(interior => interior))
    insides.jointed |= u32(not insides.interiors[at].is_empty()) << at
  }

  sunk_bodies = sunk(ordered, interiors, insides.sinking)
  insides.groups = groups_of(sunk_bodies, Layout.of(sunk_bodies), _ => {})
  insides
}

// Whether a newborn or an insider is an insider now, given the groups that it's near.
pub fn Insides.has(self, among: Groups, point: Point, is_newborn: Bool) -> Bool {
  var is_inside = false
  each_lane(among & @jointed, at => {
    is_inside = is_inside or @interiors[at].any(interior => {
      if is_newborn { interior.is_birthplace(point) } else { interior.keeps(point, @sinking) }
    })
  })

  is_inside
}

// A box that's flush with some neighbor.
pub data Interior {
  outline: Outline,
  skin: F32,

  // The boxes, floors and upright walls beside it, and those of them that are flush with it.
  solids: List<Outline>,
  flush: List<Outline>,

  // The directions that it's sunk in.
  ways: List<Point>,
}

// This is none unless the body is such a box. Of two boxes, the one that gravity presses on the
// other is sunk, so that particles lie on the real surface.
pub fn Interior.of(site: Site, gravity: Point) -> Interior? {
  (box, neighbors) = (site.body, site.neighbors[..])
  if not box.is_box() { return none }
  downhill =
    Point(if gravity.x < 0.0 { -1.0 } else { 1.0 }, if gravity.y < 0.0 { -1.0 } else { 1.0 })
  var flush = List<Outline>(), ways = List<Point>()
  for other in neighbors {
    way = joint_of(box, other) else continue
    flush.push(other.outline)
    if not other.is_box() or way.dot(downhill) > 0.0 { ways.push_unique(way) }
  }

  if flush.is_empty() { return none }
  solids = neighbors.filter_map(other => if other.fills_outline { other.outline } else { none })
  Interior { outline: box.outline, skin: box.skin, solids, flush, ways }
}

// Whether a particle that's born at a point is inside, with something solid all around it. On a
// joint it is, but not on an open surface.
pub fn Interior.is_birthplace(self, point: Point) -> Bool {
  if not @outline.overlaps(Outline.around(point, @skin)) { return false }
  (rising, falling) = (Point(@skin, -@skin), Point(@skin, @skin))
  [point - rising, point + rising, point - falling, point + falling].all(corner => {
    @outline.has(corner) or @solids.any(solid => solid.has(corner))
  })
}

// Whether an insider is still one. Just outside a joint it is, since the faces overhang that.
pub fn Interior.keeps(self, point: Point, sinking: F32) -> Bool {
  Outline { left, top, right, bottom } = @outline
  if left < point.x < right and top < point.y < bottom { return true }
  square = Outline.around(point, sinking)
  square.overlaps(@outline) and @flush.any(neighbor => square.overlaps(neighbor))
}

// How far boxes are sunk. It's over two skins, and the same for all, so that a row stays level.
pub fn sinking_for(interiors: [Interior?]) -> F32 {
  3.0 * (interiors.filter_map(interior => interior?.skin).max() else 0.0)
}

// The bodies as insiders meet them, given the interior of each.
pub fn sunk(originals: [Body], interiors: [Interior?], sinking: F32) -> List<Body> {
  List.filled_by(originals.size, at => {
    interior = interiors[at] else return originals[at]
    Outline { left, top, right, bottom } = interior.outline
    var low = Point(left, top), high = Point(right, bottom)
    for way in interior.ways {
      if way.x + way.y < 0.0 { low = low + way * sinking } else { high = high + way * sinking }
    }

    Body(:box(low, high), originals[at].surface)
  })
}

// The way from a box to a neighbor that's flush with one of its sides. They may overlap by a skin,
// or be a few roundings apart.
fn joint_of(box: Body, neighbor: Body) -> Point? {
  if not neighbor.fills_outline { return none }
  (own, other, skin) = (box.outline, neighbor.outline, max(box.skin, neighbor.skin))
  if stands_on(own, other, skin) { return Point(0.0, 1.0) }
  if stands_on(other, own, skin) { return Point(0.0, -1.0) }
  if stands_on(own.transposed(), other.transposed(), skin) { return Point(1.0, 0.0) }
  if stands_on(other.transposed(), own.transposed(), skin) { return Point(-1.0, 0.0) }
  none
}

fn stands_on(upper: Outline, lower: Outline, skin: F32) -> Bool {
  -skin <= lower.top - upper.bottom <= skin * flush_share
    and upper.top < lower.top
    and upper.bottom < lower.bottom
    and max(upper.left, lower.left) < min(upper.right, lower.right)
}
