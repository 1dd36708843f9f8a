// The passes that make a joint between a box and its neighbor smooth, and keep it sealed.
// fitting.stet gives their order.
part of fitting

// If just the overhang sticks out of a neighbor, it would trip whatever slides over the seam. So
// the face ends a little way inside that neighbor instead.
fn End.trim(edit self, next_depth: F32) {
  // The neighbor may fall short of the corner, if the next face can lift particles up that step.
  step = min(@leeway(), next_depth)
  widest_seam = @site.rows.widest_seam(-@inward, -@corner)
  for other in @site.neighbors {
    (low, high) = @stretch_inside(other, widest_seam) else continue
    if @overhang() < low <= @corner + step {
      @stop_at(max(@stop, min(low + @skin(), (low + high) / 2.0)))
    }
  }
}

// A face that's been shortened still has to reach into whatever else its overhang did, such as a
// floor that the box stands on. Particles slide along that, and would pass under the face unless
// something shields it.
fn End.keep_sealed(edit self) {
  if @reach is :whole { return }
  shields = @site.neighbors.filter_map(other => @shield_from(other))
  for other in @site.neighbors {
    (low, high) = @stretch_inside(other, @skin()) else continue
    sealing = max(@overhang(), max(high - @skin(), (low + high) / 2.0))
    if @overhang() <= high and sealing < @stop {
      is_shielded = shields.any(shield => shield.start <= high and max(@stop, high) < shield.end)
      if not is_shielded { @stop_at(sealing) }
    }
  }
}

// The stretch of a face's line where a neighbor does the face's job.
data Shield { start: F32, end: F32 }

// A circle isn't one, since particles slip past it where it only touches what they slide along.
fn End.shield_from(self, other: Body) -> Shield? {
  if other.shape is :circle(_, _) { return none }
  (low, high) = try @stretch_inside(other, min(other.skin, @skin()))

  // If it goes as far as the box's corner, then any slit beyond that is a real one, past them both.
  start = if low <= @corner { min(low - other.skin, @overhang()) } else { low - other.skin }
  Shield { start, end: high }
}

// Carries a face over a seam in its own row that's wider than its overhang.
fn End.bridge(edit self) {
  widest_seam = @site.rows.widest_seam(@normal, @level)
  for other in @site.neighbors {
    if not other.is_box() or (other.outline.span(@normal).1 - @level).abs() > @leeway() { continue }
    far_bank = other.outline.span(@inward).1

    // Beyond an end that's been shortened, the seam is at the foot of a neighbor. If the other
    // box's own overhang closes the seam, then that neighbor is what particles should bounce off.
    is_closed = @reach is not :whole and @corner <= far_bank + (other.skin - @leeway())
    if @corner - widest_seam <= far_bank < @overhang() and not is_closed {
      @stop_at(min(@stop, far_bank))
    }
  }
}

// Where a body starts and stops covering the endless line that the face is on. A box has to be in
// front of that line, with a gap of at most `widest_gap`.
fn End.stretch_inside(self, other: Body, widest_gap: F32) -> (F32, F32)? {
  match other.shape {
    :floor(y) => @stretch_behind(Point(0.0, y), up)
    :wall(through, facing) => @stretch_behind(through, heading(facing))
    :box(_, _) => {
      (near, far) = other.outline.span(@normal)
      if near - @level <= widest_gap and far > @level { other.outline.span(@inward) } else { none }
    }
    :circle(center, radius) => {
      distance = (@normal.dot(center) - @level).abs()
      if distance >= radius { return none }
      half_chord = ((radius - distance) * (radius + distance)).sqrt()
      (@inward.dot(center) - half_chord, @inward.dot(center) + half_chord)
    }
  }
}

// The same for a wall, given a point on it and the way that it faces.
fn End.stretch_behind(self, through: Point, outward: Point) -> (F32, F32)? {
  slope = outward.dot(@inward)
  if slope == 0.0 { return none }
  edge = @inward.dot(through) + (@normal.dot(through) - @level) * outward.dot(@normal) / slope
  in_order(edge, F32.infinity().copysign(-slope))
}
