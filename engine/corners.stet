// Keeps the corner where a box meets another obstacle from holding particles.
//
// A box's face reaches a skin's thickness behind its surface and beyond its ends. At the foot of a
// box, its underside would so catch the particles that lie beside it, and pin them to the ground.
part of scenery

// One end of a box's face. `inward` leads from there along the face, which is `length` long.
data End { corner: Point, normal: Point, inward: Point, length: F32, skin: F32 }

// Where a face is covered at a corner, it stops a skin short. The next face keeps particles out of
// that stretch, since it reaches into the ground and is a skin deep.
fn Face.tuck(edit self, neighbors: [Body], skin: F32, is_covered: fn(End) -> Bool) {
  (along, middle) = (@normal.quarter_turn(), @normal * @level)
  length = @corners.1 - @corners.0
  start = End { corner: middle + along * @corners.0, normal: @normal, inward: along, length, skin }
  end = End { ..start, corner: middle + along * @corners.1, inward: -along }
  if is_covered(start) and not start.is_walled_in(neighbors) {
    @start = max(@start, @corners.0 + skin)
  }

  if is_covered(end) and not end.is_walled_in(neighbors) { @end = min(@end, @corners.1 - skin) }
}

// Tucks a box's fitted faces wherever they lie on a floor, an upright wall or another box.
fn tucked_on_ground(faces: [Face], neighbors: [Body], skin: F32, rows: Rows) -> List<Face> {
  faces.map(face => {
    var tucked = copy face
    tucked.tuck(neighbors, skin, end => {
      next = faces.first_where(it => it.normal == -end.inward) else panic("a box has four faces")

      // A gap has to be sealed by the next face, since particles from either side can get into it.
      is_sealed = next.start <= next.normal.quarter_turn().dot(end.corner) <= next.end
      end.is_on_ground(neighbors, if is_sealed { skin } else { skin * flush_share }, rows)
    })

    tucked
  })
}

// A neighbor that a face lies on, from `low` to `high` as measured inward from one end.
data Footing { low: F32, high: F32, skin: F32, widest_seam: F32 }

// Whether the ground goes from outside the box to well under it. A seam on the way is left to a
// plug, unless it's so wide that the box doesn't meet the tile before it.
fn End.is_on_ground(self, neighbors: [Body], widest_gap: F32, rows: Rows) -> Bool {
  leeway = leeway_for(@skin, @length)
  footings = neighbors.filter_map(other => @footing_on(other, widest_gap, rows))
  footings.any(outer => {
    seam = if outer.high < -(@skin + outer.skin) { outer.widest_seam } else { 0.0 }
    outer.low < -leeway and footings.any(inner => {
      inner.low <= outer.high + seam and inner.high >= min(@skin + inner.skin, @length - leeway)
    })
  })
}

// If the overlap is deeper than a skin, no particle on the ground is within this face's reach.
fn End.footing_on(self, other: Body, widest_gap: F32, rows: Rows) -> Footing? {
  if not other.fills_outline { return none }
  (solid, level, skin) = (other.outline, @normal.dot(@corner), other.skin)
  (near, far) = solid.span(@normal)
  if not (level - max(@skin, skin) <= near <= level + widest_gap and level < far) { return none }
  (low, high) = solid.span(@inward)
  Footing {
    low: low - @inward.dot(@corner),
    high: high - @inward.dot(@corner),
    skin,
    widest_seam: if other.is_box() { rows.widest_seam(-@normal, -near) } else { 0.0 },
  }
}

// Whether a neighbor that's flush with the next face fills the corner, so that there isn't one.
fn End.is_walled_in(self, neighbors: [Body]) -> Bool {
  neighbors.any(other => {
    other.fills_outline
      and other.outline.has(@corner - (@normal + @inward) * @skin)
      and other.outline.span(@inward).1 <= @inward.dot(@corner) + @skin
  })
}

// Whether a wall or a circle meets the corner and closes in on the face from there. The next face
// has to reach into it by more than it rounds.
fn End.is_on_slope(self, other: Body) -> Bool {
  slope = Slope.near(other.shape, @corner) else return false
  slope.is_within(@skin)
    and slope.normal.dot(@normal) < 0.0
    and slope.normal.dot(@inward) <= 0.0
    and [@normal, @normal + @inward].all(way => {
      Slope.near(other.shape, @corner + way * @skin) is some(below)
        and below.height <= -roundings_away * below.rounding
    })
}
