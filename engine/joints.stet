// Fits a box's faces to the obstacles that touch it. A face reaches a skin's thickness behind its
// surface and beyond its corners, and that mustn't act through a neighbor or stick out of one.
part of scenery

// How far from a face's corner a neighbor may end, and still be flush with it.
fn leeway_for(skin: F32, length: F32) -> F32 { min(skin * flush_share, length / 4.0) }

// Takes a box's four sides, in clockwise order.
fn fitted_sides(sides: [Face], neighbors: [Body], skin: F32, rows: Rows) -> List<Face> {
  faces = sides.map(side => {
    var face = copy side
    for other in neighbors {
      if other.is_box() {
        face.depth = min(face.depth, side.depth_short_of(other.outline))
      }
    }

    face
  })

  fitted = List.filled_by(4, nth => {
    next_depths = (faces[(nth + 3) % 4].depth, faces[(nth + 1) % 4].depth)
    faces[nth].fitted_to(neighbors, skin, next_depths, rows)
  })

  tucked_on_ground(fitted, neighbors, skin, rows)
}

// `next_depths` are those of the faces that it meets, at its start and at its end.
fn Face.fitted_to(self, neighbors: [Body], skin: F32, next_depths: (F32, F32), rows: Rows) -> Face {
  leeway = leeway_for(skin, @corners.1 - @corners.0)
  var fitted = copy self

  // A step can only be smoothed over if the next face is deep enough to lift particles up it.
  steps = (min(leeway, next_depths.0), min(leeway, next_depths.1))
  @trim(edit fitted, neighbors, skin, steps, rows)

  // Particles slip past a circle that only touches the ground, so sealing can undo this.
  fitted.tuck(neighbors, skin, end => neighbors.any(other => end.is_on_slope(other)))
  @keep_sealed(edit fitted, neighbors, skin)
  @bridge(edit fitted, neighbors, leeway, rows.widest_seam(@normal, @level))
  fitted
}

// If just the overhang sticks out of a neighbor, it would trip whatever slides over the seam. So
// the face ends a little way inside that neighbor instead. At each end, the neighbor may fall short
// of the corner by one of `steps`.
fn Face.trim(self, edit fitted: Face, neighbors: [Body], skin: F32, steps: (F32, F32), rows: Rows) {
  along = @normal.quarter_turn()
  seams = (rows.widest_seam(-along, -@corners.0), rows.widest_seam(along, @corners.1))
  for other in neighbors {
    if @stretch_inside(other, seams.0) is some((low, high))
        and @start < low <= @corners.0 + steps.0 {
      fitted.start = max(fitted.start, min(low + skin, (low + high) / 2.0))
    }

    if @stretch_inside(other, seams.1) is some((low, high))
        and @corners.1 - steps.1 <= high < @end {
      fitted.end = min(fitted.end, max(high - skin, (low + high) / 2.0))
    }
  }
}

// A trimmed face still has to reach into whatever else its overhang did, such as a floor that the
// box stands on. Particles slide along that, and would pass under the face unless something shields
// it.
fn Face.keep_sealed(self, edit fitted: Face, neighbors: [Body], skin: F32) {
  shields = neighbors.filter_map(other => @shield_from(other, skin))
  for other in neighbors {
    (low, high) = @stretch_inside(other, skin) else continue
    middle = (low + high) / 2.0
    (start, end) = (max(@start, max(high - skin, middle)), min(@end, min(low + skin, middle)))
    if @start <= high and start < fitted.start {
      inner = max(fitted.start, high)
      if not shields.any(it => it.start <= high and inner < it.high) { fitted.start = start }
    }

    if low <= @end and fitted.end < end {
      inner = min(fitted.end, low)
      if not shields.any(it => it.low < inner and low <= it.end) { fitted.end = end }
    }
  }
}

// Carries a face over a seam in its own row that's wider than its overhang.
fn Face.bridge(self, edit fitted: Face, neighbors: [Body], leeway: F32, widest_seam: F32) {
  along = @normal.quarter_turn()
  for other in neighbors {
    if not other.is_box() or (other.outline.span(@normal).1 - @level).abs() > leeway { continue }
    (low, high) = other.outline.span(along)

    // Beyond a trimmed end, the seam is at the foot of that neighbor. If its own overhang closes
    // the seam, then that's what particles should bounce off.
    overhang = other.skin - leeway
    is_closed = (
      @start < fitted.start and @corners.0 <= high + overhang,
      fitted.end < @end and low - overhang <= @corners.1,
    )

    if @corners.0 - widest_seam <= high < @start and not is_closed.0 {
      fitted.start = min(fitted.start, high)
    }

    if @end < low <= @corners.1 + widest_seam and not is_closed.1 {
      fitted.end = max(fitted.end, low)
    }
  }
}

// Over a step that's been smoothed, a particle can get just under a face without crossing it. If
// it's heading down, one move could take it through the skin. So such a face has a second one at
// its full depth, which only those particles reach.
fn Face.backstop(self, neighbors: [Body], skin: F32) -> Face? {
  corners = [@corners.0, @corners.1].map(at => @normal * @level + @normal.quarter_turn() * at)
  has_step = neighbors.any(other => {
    if other.fills_outline { return 0.0 < @level - other.outline.span(@normal).1 <= skin }

    corners.any(corner => Slope.near(other.shape, corner) is some(slope) and slope.is_within(skin))
  })

  if not has_step { return none }

  // However it rounds, the first face has to reach whatever this one stops.
  level = (@level - @depth).nextafter(@level)
  Face { ..self, level, start: max(@start, @corners.0), end: min(@end, @corners.1), depth: 0.0 }
}

// A neighbor that covers a face's line from `low` to `high`, and does the face's job from `start`
// to `end`.
data Shield { low: F32, high: F32, start: F32, end: F32 }

// A circle isn't one, since particles slip past it where it only touches what they slide along.
fn Face.shield_from(self, other: Body, skin: F32) -> Shield? {
  if other.shape is :circle(_, _) { return none }
  overhang = other.skin
  (low, high) = try @stretch_inside(other, min(overhang, skin))

  // If it goes as far as the box's corner, then any slit beyond that is a real one, past them both.
  Shield {
    low,
    high,
    start: if low <= @corners.0 { min(low - overhang, @start) } else { low - overhang },
    end: if @corners.1 <= high { max(high + overhang, @end) } else { high + overhang },
  }
}

// A face puts a particle that's just behind it back on its surface. If a thin box is in between, as
// where two hairlines meet at a corner, that would pull the particle through it.
fn Face.depth_short_of(self, box: Outline) -> F32 {
  (low, high) = box.span(@normal.quarter_turn())
  (back, front) = box.span(@normal)
  is_behind = low <= @end and high >= @start
  is_thin = front - back < 2.0 * @depth
  far_side = @level - back
  if is_behind and is_thin and 0.0 < far_side <= @depth { far_side / 2.0 } else { @depth }
}

// Where a shape starts and stops covering the endless line that a face is on. A box has to be in
// front of that line, with a gap of at most `widest_gap`.
fn Face.stretch_inside(self, other: Body, widest_gap: F32) -> (F32, F32)? {
  along = @normal.quarter_turn()
  match other.shape {
    :floor(y) => @stretch_behind(Point(0.0, y), up)
    :wall(through, facing) => @stretch_behind(through, heading(facing))
    :box(_, _) => {
      (near, far) = other.outline.span(@normal)
      if near - @level <= widest_gap and far > @level { other.outline.span(along) } else { none }
    }
    :circle(center, radius) => {
      distance = (@normal.dot(center) - @level).abs()
      if distance >= radius { return none }
      half_chord = ((radius - distance) * (radius + distance)).sqrt()
      (along.dot(center) - half_chord, along.dot(center) + half_chord)
    }
  }
}

// The same for a wall, given a point on it and the way that it faces.
fn Face.stretch_behind(self, through: Point, outward: Point) -> (F32, F32)? {
  along = @normal.quarter_turn()
  slope = outward.dot(along)
  if slope == 0.0 { return none }
  edge = along.dot(through) + (@normal.dot(through) - @level) * outward.dot(@normal) / slope
  in_order(edge, F32.infinity().copysign(-slope))
}
