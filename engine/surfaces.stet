// The flat faces and discs that stand for obstacles, and where a particle's path first meets one.
//
// The whole path is tested and not just its end, so a fast particle can't skip over a thin
// obstacle.
import masks
import ./bodies { Surface }
import ./geometry { Point, heading, larger, smaller }
import ./lanes { Points, each_lane }
import ./nearby { Groups }
import ./plugs { Plug }
import ./rounding { almost_one, blur_share, skin_share }

// How many paths are tested at once.
pub const batch_size = 16

// The points whose dot product with `normal` is `level`, and with its quarter turn is from `start`
// to `end`. It stops a particle that's heading into it, unless that's over `depth` behind it.
pub data Face {
  normal: Point,
  level: F32,
  start: F32,
  end: F32,
  depth: F32,
  surface: Surface,

  // Where the box really starts and ends. The face overhangs it, so that no corner has a crack.
  corners: (F32, F32),
}

// A particle that's within `core` of the center was born there, and is free to leave.
pub data Disc { center: Point, radius: F32, core: F32, surface: Surface }

// Of two surfaces that are hit at once, the earlier wins, and faces come before discs. Plugs come
// after all of those, in any group.
pub data Group { faces: List<Face> = [], discs: List<Disc> = [], plugs: List<Plug> = [] }

pub fn Face.of_wall(through: Point, facing: F32, surface: Surface) -> Face {
  normal = heading(facing)
  far = F32.infinity()
  level = normal.dot(through)
  Face { normal, level, start: -far, end: far, depth: far, surface, corners: (-far, far) }
}

pub inline fn Face.is_slanted(self) -> Bool { @normal.x != 0.0 and @normal.y != 0.0 }

// Whether a particle might meet this wall within `reach` of a point.
pub inline fn Face.is_near(self, point: Point, reach: F32) -> Bool {
  @normal.dot(point) - @level <= reach + point.taxicab_length() * skin_share
}

// The first surface on each lane's path, as the line that touches it there.
pub data Hits {
  // How much of the path is clear. It's 1 if nothing is hit, and the other fields are then 0.
  share: [F32; batch_size] = [1.0; batch_size],
  normal: Points<batch_size> = Points {},
  level: [F32; batch_size] = [0.0; batch_size],
  radius: [F32; batch_size] = [0.0; batch_size],
  bounce: [F32; batch_size] = [0.0; batch_size],
  friction: [F32; batch_size] = [0.0; batch_size],
}

pub inline fn first_hits(
  groups: [Group],
  among: Groups,
  from: Points<batch_size>,
  path: Points<batch_size>,
) -> Hits {
  var hits = Hits {}
  each_lane(among, at => {
    for face in groups[at].faces { hits.meet_face(face, from, path) }
    for disc in groups[at].discs { hits.meet_disc(disc, from, path) }
  })

  each_lane(among, at => {
    for plug in groups[at].plugs {
      if not plug.is_near(from, lane => path.at(lane)) { continue }
      for face in plug.faces { hits.meet_face(face, from, path) }
    }
  })

  hits
}

inline fn Hits.meet_face(
  edit self,
  face: Face,
  from: Points<batch_size>,
  path: Points<batch_size>,
) {
  if masks.bitmask_x16(lane => face.is_line_crossed(from.at(lane), path.at(lane))) == 0 { return }
  for lane in 0..batch_size {
    (start, move) = (from.at(lane), path.at(lane))
    height = larger(face.normal.dot(start) - face.level, 0.0)
    share = smaller(height / -face.normal.dot(move), almost_one)
    along = face.normal.quarter_turn().dot(start + move * share)
    extra = slack(face.normal.quarter_turn().dot(move * share).abs(), face.depth)
    is_hit = face.is_line_crossed(start, move)
      & (face.start - extra <= along)
      & (along <= face.end + extra)
    @keep_if_first(lane, is_hit, share, face.normal, face.level, 0.0, face.surface)
  }
}

inline fn Face.is_line_crossed(self, start: Point, move: Point) -> Bool {
  height = @normal.dot(start) - @level
  descent = -@normal.dot(move)
  (descent > 0.0) & (descent + slack(descent, @depth) > height) & (height >= -@depth)
}

// How near a miss has to count as a hit, so far along a path. It's 0 unless the path is so long
// that rounding could carry a particle through the whole skin.
inline fn slack(distance: F32, skin: F32) -> F32 { larger(distance * blur_share - skin, 0.0) }

inline fn Hits.meet_disc(
  edit self,
  disc: Disc,
  from: Points<batch_size>,
  path: Points<batch_size>,
) {
  if masks.bitmask_x16(lane => disc.is_within_reach(from.at(lane), path.at(lane))) == 0 { return }
  for lane in 0..batch_size {
    (start, move) = (from.at(lane), path.at(lane))
    outward = start - disc.center
    per_length = 1.0 / move.length()
    ahead = -outward.dot(move) * per_length
    aside = outward.dot(move.quarter_turn()) * per_length
    half_chord_squared = disc.radius * disc.radius - aside * aside
    half_chord = half_chord_squared.sqrt()
    distance = larger(ahead - half_chord, 0.0)
    share = smaller(distance * per_length, almost_one)

    // From very far away, the end of the path could round to any side of the center.
    contact = if distance * blur_share < 0.1 * disc.radius {
      outward + move * share
    } else {
      (move.quarter_turn() * aside - move * half_chord) * per_length
    }

    normal = contact * (1.0 / contact.length())
    is_reached = (distance - slack(distance, disc.radius - disc.core)) * per_length < 1.0
    is_hit = disc.is_within_reach(start, move) & (half_chord_squared > 0.0) & is_reached
    level = normal.dot(disc.center) + disc.radius
    @keep_if_first(lane, is_hit, share, normal, level, disc.radius, disc.surface)
  }
}

// Whether a particle is outside, heading closer, and near enough that it might arrive.
inline fn Disc.is_within_reach(self, start: Point, move: Point) -> Bool {
  outward = start - @center
  distance_squared = outward.dot(outward)
  reach = @radius + move.x.abs() + move.y.abs() + slack(move.taxicab_length(), @radius - @core)
  (distance_squared >= @core * @core)
    & (outward.dot(move) < 0.0)
    & (distance_squared <= reach * reach)
}

inline fn Hits.keep_if_first(
  edit self,
  lane: masks.Lane16,
  is_hit: Bool,
  share: F32,
  normal: Point,
  level: F32,
  radius: F32,
  surface: Surface,
) {
  is_first = is_hit & (share < @share[lane])
  @share[lane] = if is_first { share } else { @share[lane] }
  @normal.set_if(is_first, lane, normal)
  @level[lane] = if is_first { level } else { @level[lane] }
  @radius[lane] = if is_first { radius } else { @radius[lane] }
  @bounce[lane] = if is_first { surface.bounce } else { @bounce[lane] }
  @friction[lane] = if is_first { surface.friction } else { @friction[lane] }
}

// The lanes that would go over halfway through the skin of a box or a circle, on a straight line
// from one point to another. Once a particle is all the way through, nothing stops it.
pub inline fn breaches(
  groups: [Group],
  among: Groups,
  from: Points<batch_size>,
  to: Points<batch_size>,
) -> u16 {
  // Particles that are at rest in a corner touch it without going anywhere.
  if masks.bitmask_x16(lane => (to.at(lane) - from.at(lane)).taxicab_length() != 0.0) == 0 {
    return 0
  }

  var lanes: u16 = 0
  each_lane(among, at => {
    for face in groups[at].faces { lanes |= face.breaches(from, to) }
    for disc in groups[at].discs {
      lanes |= masks.bitmask_x16(lane => disc.is_breached(from.at(lane), to.at(lane)))
    }

    for plug in groups[at].plugs {
      if not plug.is_near(from, lane => to.at(lane) - from.at(lane)) { continue }
      for face in plug.faces { lanes |= face.breaches(from, to) }
    }
  })

  lanes
}

inline fn Face.breaches(self, from: Points<batch_size>, to: Points<batch_size>) -> u16 {
  sinking = masks.bitmask_x16(lane => @is_sunk_into(from.at(lane), to.at(lane)))
  if sinking == 0 { return 0 }
  sinking & masks.bitmask_x16(lane => {
    (start, end) = (from.at(lane), to.at(lane))
    @is_spanning(start, end) | @is_passed_at_corner(start, end)
  })
}

inline fn Face.is_sunk_into(self, from: Point, to: Point) -> Bool {
  (before, after) = (@normal.dot(from) - @level, @normal.dot(to) - @level)
  (before >= -@depth) & (after < smaller(before, -0.5 * @depth))
}

// Whether a line that sinks into it does so between its corners.
inline fn Face.is_spanning(self, from: Point, to: Point) -> Bool {
  excess = @level - @normal.dot(to) - 0.5 * @depth
  crossing = to + (from - to) * smaller(excess / @normal.dot(from - to), 1.0)
  along = @normal.quarter_turn().dot(crossing)
  (@corners.0 < along) & (along < @corners.1)
}

// A particle in the nook between two boxes is right on their corners, or in an overhang. If one box
// pulled it all the way through the other's skin there, it could get out along their seam.
inline fn Face.is_passed_at_corner(self, from: Point, to: Point) -> Bool {
  (was, now) = (@normal.quarter_turn().dot(from), @normal.quarter_turn().dot(to))
  (@normal.dot(to) - @level < -@depth) & (@start <= smaller(was, now)) & (larger(was, now) <= @end)
}

// This works back from the line's end, which is where it matters that rounding is slight.
inline fn Disc.is_breached(self, from: Point, to: Point) -> Bool {
  (before, after, back) = (from - @center, to - @center, from - to)
  nearest = after + back * larger(-after.dot(back) / back.dot(back), 0.0)
  limit = 0.5 * (@radius + @core)
  (before.dot(before) >= @core * @core)
    & (before.dot(back) > 0.0)
    & (nearest.dot(nearest) < limit * limit)
}
