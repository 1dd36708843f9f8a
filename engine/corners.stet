// The passes that keep the corner where a box meets another obstacle from holding particles.
// fitting.stet gives their order.
//
// A box's face reaches a skin's thickness behind its surface and beyond its ends. At the foot of a
// box, its underside would so catch the particles that lie beside it, and pin them to the ground.
part of fitting

// Where a face is covered at a corner, it stops a skin short. The next face keeps particles out of
// that stretch, since it reaches into the ground and is a skin deep.
fn End.tuck(edit self) {
  if not @is_walled_in() { @stop_at(max(@stop, @corner + @skin())) }
}

// Whether a neighbor that's flush with the next face fills the corner, so that there isn't one.
fn End.is_walled_in(self) -> Bool {
  outside = @point() - (@normal + @inward) * @skin()
  @site.neighbors.any(other => {
    other.fills_outline
      and other.outline.has(outside)
      and other.outline.span(@inward).1 <= @corner + @skin()
  })
}

// Whether a wall or a circle meets the corner and closes in on the face from there. The next face
// has to reach into it by more than it rounds.
fn End.is_on_slope(self) -> Bool {
  point = @point()
  @site.neighbors.any(other => {
    slope = Slope.near(other.shape, point) else return false
    slope.is_within(@skin())
      and slope.normal.dot(@normal) < 0.0
      and slope.normal.dot(@inward) <= 0.0
      and [@normal, @normal + @inward].all(way => {
        Slope.near(other.shape, point + way * @skin()) is some(below)
          and below.height <= -roundings_away * below.rounding
      })
  })
}

// Whether a floor, an upright wall or other boxes go from outside the box to well under it. A seam
// on the way is left to a plug, unless it's so wide that the box doesn't meet the tile before it.
//
// Particles from either side can get into a gap under the box. So the box has to be flush with the
// ground, unless the next face seals that gap.
fn End.is_on_ground(self, is_sealed: Bool) -> Bool {
  (skin, leeway) = (@skin(), @leeway())
  widest_gap = if is_sealed { skin } else { skin * flush_share }
  footings = @site.neighbors.filter_map(other => @footing_on(other, widest_gap))
  footings.any(outer => {
    seam = if outer.high < -(skin + outer.skin) { outer.widest_seam } else { 0.0 }
    outer.low < -leeway and footings.any(inner => {
      inner.low <= outer.high + seam and inner.high >= min(skin + inner.skin, @length - leeway)
    })
  })
}

// A neighbor that a face lies on, from `low` to `high` as measured from the corner.
data Footing { low: F32, high: F32, skin: F32, widest_seam: F32 }

// If the overlap is deeper than a skin, no particle on the ground is within this face's reach.
fn End.footing_on(self, other: Body, widest_gap: F32) -> Footing? {
  (near, far) = other.outline.span(@normal)
  is_flush = @level - max(@skin(), other.skin) <= near <= @level + widest_gap and @level < far
  if not (other.fills_outline and is_flush) { return none }
  (low, high) = other.outline.span(@inward)
  Footing {
    low: low - @corner,
    high: high - @corner,
    skin: other.skin,
    widest_seam: if other.is_box() { @site.rows.widest_seam(-@normal, -near) } else { 0.0 },
  }
}
