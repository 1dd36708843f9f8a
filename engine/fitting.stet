// Makes a box's faces, and fits them to the obstacles that touch it. A bare face reaches a skin's
// thickness behind its surface and beyond its corners, and that mustn't act through a neighbor or
// stick out of one. These are the passes. Each relies on the ones before it.
//
// 1. `depth_of` keeps a face from reaching through a thin box behind it.
// 2. `trim` cuts back an overhang that would stick out of a neighbor. That leaves a step for the
//    next face to smooth over, so it needs all four depths.
// 3. `tuck` stops a face short of a corner that's on a slope or a hill.
// 4. `keep_sealed` gives back as much as is needed to close a crack that 2 or 3 opened. Particles
//    slip past a circle that only touches the ground, so it has to be able to undo 3.
// 5. `bridge` carries a face over a seam. It treats an end that's still cut back differently, so it
//    has to know what 4 left.
// 6. `tuck` stops a face short of a corner that's on level ground. It's last because 4 would undo
//    it, and because it depends on how far the next face reaches after 5.
//
// Passes 2 to 6 work on one `End` at a time. The finished faces then get their backstops, and a
// corner that's still open gets its plugs. joints.stet has 2, 4 and 5, and corners.stet 3 and 6.
part corners, joints

import ./bodies { Body, Slope, box_normals }
import ./geometry { Point, heading, in_order, up }
import ./layout { Site }
import ./plugs { plugs_between }
import ./rounding { flush_share, roundings_away }
import ./surfaces { Face, Group }

pub fn fitted_box(site: Site) -> Group {
  sides = fitted_sides(site)
  var group = Group { faces: sides.map(side => side.face(site)) }
  for nth, side in sides {
    next = (nth + 1) % sides.size

    // A face that stops short of the corner is covered there, so there's at most one nook.
    if side.ends[1].reach is not :short and sides[next].ends[0].reach is not :short {
      group.plugs.append(plugs_between(group.faces[nth], group.faces[next], site))
    }

    if side.backstop(site) is some(backstop) { group.faces.push(backstop) }
  }

  group
}

fn fitted_sides(site: Site) -> List<Side> {
  bare = box_normals.map(normal => Side.of(site, normal))
  var joined = copy bare
  each_end(edit joined, (edit end) => {
    end.trim(next_depth: end.next_side(bare).depth)
    if end.is_on_slope() { end.tuck() }
    end.keep_sealed()
    end.bridge()
  })

  var sides = copy joined
  each_end(edit sides, (edit end) => {
    if end.is_on_ground(is_sealed: end.next_side(joined).reaches(end.point())) { end.tuck() }
  })

  sides
}

fn each_end(edit sides: [Side], fit: fn(edit End)) {
  for edit side in sides {
    for edit end in side.ends { fit(edit end) }
  }
}

// A face while it's being fitted. Its ends are in clockwise order.
data Side { normal: Point, level: F32, depth: F32, ends: [End; 2] }

// One end of a face. Places along the face are measured in the direction `inward`, which leads from
// this end to the other, so each pass reads the same for both.
data End {
  site: read Site,
  normal: Point,
  level: F32,
  inward: Point,
  length: F32,

  // Where the box ends, and where the face does. A pass moves the face's end with `stop_at`.
  corner: F32,
  stop: F32,
  reach: Reach = :whole,
}

// What the passes so far have left of an end.
type Reach =
  // It has all of its overhang, or more.
  | whole

  // It has lost some of that, but still gets to the corner.
  | cut_back

  // It stops before the corner.
  | short

fn Side.of(site: Site, normal: Point) -> Side {
  Body { outline, skin, .. } = site.body
  (along, level) = (normal.quarter_turn(), outline.projected(normal).1)
  (low, high) = outline.projected(along)
  first = End {
    site,
    normal,
    level,
    inward: along,
    length: high - low,
    corner: low,
    stop: low - skin,
  }

  last = End { ..first, inward: -along, corner: -high, stop: -high - skin }
  Side { normal, level, depth: depth_of(site, normal), ends: [first, last] }
}

fn Side.face(self, site: Site) -> Face {
  Face {
    normal: @normal,
    level: @level,
    start: @ends[0].stop,
    end: -@ends[1].stop,
    depth: @depth,
    surface: site.body.surface,
    corners: (@ends[0].corner, -@ends[1].corner),
  }
}

// Whether a point on its line is between its ends.
fn Side.reaches(self, point: Point) -> Bool { @ends.all(end => end.stop <= end.inward.dot(point)) }

fn End.skin(self) -> F32 { @site.body.skin }

// The box's corner, as a point.
fn End.point(self) -> Point { @normal * @level + @inward * @corner }

// Where the bare face stops.
fn End.overhang(self) -> F32 { @corner - @skin() }

// How far from the corner a neighbor may end, and still be flush with it.
fn End.leeway(self) -> F32 { min(@skin() * flush_share, @length / 4.0) }

// The side that this end meets.
fn End.next_side(self, sides: [Side]) -> read Side {
  sides.first_where(side => side.normal == -@inward) else panic("a box has four sides")
}

fn End.stop_at(edit self, stop: F32) {
  @stop = stop
  @reach = if stop <= @overhang() { :whole } else if stop <= @corner { :cut_back } else { :short }
}

// A face puts a particle that's just behind it back on its surface. If a thin box is in between, as
// where two hairlines meet at a corner, that would pull the particle through it.
fn depth_of(site: Site, normal: Point) -> F32 {
  Body { outline, skin, .. } = site.body
  (back, level) = outline.span(normal)
  (start, end) = outline.span(normal.quarter_turn())

  // Any deeper, and a thin box's underside would catch a particle that's leaving its top.
  deepest = min(skin, (level - back) / 2.0)
  var depth = deepest
  for other in site.neighbors {
    (low, high) = other.outline.span(normal.quarter_turn())
    (far, near) = other.outline.span(normal)
    is_behind = low <= end + skin and start - skin <= high and 0.0 < level - far <= deepest
    if other.is_box() and is_behind and near - far < 2.0 * deepest {
      depth = min(depth, (level - far) / 2.0)
    }
  }

  depth
}

// Over a step that's been smoothed, a particle can get just under a face without crossing it. If
// it's heading down, one move could take it through the skin. So such a face has a second one at
// its full depth, which only those particles reach.
fn Side.backstop(self, site: Site) -> Face? {
  skin = site.body.skin
  has_step = site.neighbors.any(other => {
    if other.fills_outline { return 0.0 < @level - other.outline.span(@normal).1 <= skin }

    @ends.any(end => Slope.near(other.shape, end.point()) is some(slope) and slope.is_within(skin))
  })

  if not has_step { return none }

  // However it rounds, the first face has to reach whatever this one stops.
  face = @face(site)
  Face {
    ..face,
    level: (@level - @depth).nextafter(@level),
    start: max(face.start, face.corners.0),
    end: min(face.end, face.corners.1),
    depth: 0.0,
  }
}
