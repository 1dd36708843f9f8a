// Lets a particle out of a box that's flush with another obstacle. At their joint, the box's face
// would take it for one that's outside, and pin it to the neighbor.
//
// So a particle that's born in such a box is an insider until it has left. Insiders meet a second
// set of faces, in which one side of each joint is sunk a little way into the other.
part of scenery

// A box that's flush with some neighbor.
pub data Interior {
  outline: Outline,
  skin: F32,

  // Its own outline, and those of the boxes, floors and upright walls beside it.
  solids: List<Outline>,
}

// This is none unless the shape is such a box.
pub fn Interior.of(shape: Shape, neighbors: [Shape]) -> Interior? {
  :box(a, b) = shape else return none
  if not neighbors.any(other => joint_of(shape, other) is not none) { return none }
  Interior {
    outline: Outline(a, b),
    skin: skin_of_box(a, b),
    solids: neighbors.filter_map(solid_of),
  }
}

// Whether a particle that's born at a point is inside. On a joint it is, but not on an open
// surface.
pub fn Interior.is_birthplace(self, point: Point) -> Bool { @solid_corners(point, @skin) == 4 }

// Whether an insider is still one. The nook beside a joint counts, since a face overhangs it.
pub fn Interior.keeps(self, point: Point, sinking: F32) -> Bool {
  Outline { left, top, right, bottom } = @outline
  (left < point.x < right and top < point.y < bottom) or @solid_corners(point, sinking) >= 3
}

// How many corners of a square around a point are in a solid. It's 0 if the square misses the box.
fn Interior.solid_corners(self, point: Point, reach: F32) -> Size {
  (rising, falling) = (Point(reach, -reach), Point(reach, reach))
  if not @outline.overlaps(Outline(point - falling, point + falling)) { return 0 }
  [point - rising, point + rising, point - falling, point + falling].count(corner => {
    @outline.has(corner) or @solids.any(solid => solid.has(corner))
  })
}

// How far boxes are sunk, which is over two skins. It's the same for all, so that a row stays
// level.
pub fn sinking_for(interiors: [Interior]) -> F32 {
  3.0 * (interiors.map(interior => interior.skin).max() else 0.0)
}

// A shape as insiders meet it. Of two boxes, the one that gravity presses on the other is sunk, so
// that particles lie on the real surface.
pub fn sunk(shape: Shape, neighbors: [Shape], gravity: Point, sinking: F32) -> Shape {
  :box(a, b) = shape else return shape
  downhill =
    Point(if gravity.x < 0.0 { -1.0 } else { 1.0 }, if gravity.y < 0.0 { -1.0 } else { 1.0 })
  var outline = Outline(a, b)
  for other in neighbors {
    way = joint_of(shape, other) else continue
    if other is :box(_, _) and way.dot(downhill) < 0.0 { continue }
    outline = outline.union(Outline(a + way * sinking, b + way * sinking))
  }

  :box(Point(outline.left, outline.top), Point(outline.right, outline.bottom))
}

// The way from a box to a neighbor that's flush with one of its sides. They may overlap by a skin,
// or be a few roundings apart.
fn joint_of(box: Shape, neighbor: Shape) -> Point? {
  (own, other) = (try solid_of(box), try solid_of(neighbor))
  skin = max(skin_of(box), skin_of(neighbor))
  if stands_on(own, other, skin) { return Point(0.0, 1.0) }
  if stands_on(other, own, skin) { return Point(0.0, -1.0) }
  if stands_on(own.transposed(), other.transposed(), skin) { return Point(1.0, 0.0) }
  if stands_on(other.transposed(), own.transposed(), skin) { return Point(-1.0, 0.0) }
  none
}

fn stands_on(upper: Outline, lower: Outline, skin: F32) -> Bool {
  -skin <= lower.top - upper.bottom <= skin * flush_share
    and upper.top < lower.top
    and upper.bottom < lower.bottom
    and max(upper.left, lower.left) < min(upper.right, lower.right)
}

// The rectangle that a shape fills, if it is one.
fn solid_of(shape: Shape) -> Outline? {
  far = F32.infinity()
  match shape {
    :floor(_) | :box(_, _) => outline_of(shape)
    :circle(_, _) => none
    :wall(through, facing) => {
      Point { x, y } = heading(facing)
      if x != 0.0 and y != 0.0 { return none }
      Outline {
        left: if x < 0.0 { through.x } else { -far },
        top: if y < 0.0 { through.y } else { -far },
        right: if x > 0.0 { through.x } else { far },
        bottom: if y > 0.0 { through.y } else { far },
      }
    }
  }
}

fn skin_of(shape: Shape) -> F32 {
  if shape is :box(a, b) { skin_of_box(a, b) } else { 0.0 }
}
