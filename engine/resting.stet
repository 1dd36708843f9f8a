// Finds the particles that are lying on a circle or a slanted wall. Rounding can leave one just
// above it, and a gentle or short step then hits nothing, as if the particle were in the air.
import masks
import ./geometry { Point }
import ./lanes { Points, each_lane }
import ./nearby { Groups }
import ./rounding { grain_at, rounding_of_circle, roundings_away }
import ./surfaces { Group, batch_size }

// Whether a step from rest goes toward a surface, but so little that its rounding can matter. No
// particle has been seen to spin at rest with a step of over 2.5 roundings.
pub inline fn is_gentle(stride: F32, rounding: F32) -> Bool {
  (0.0 < stride) & (stride < 3.0 * rounding)
}

// A batch's particles as they start a step. `push` is what gravity and the air add to one at rest.
pub data Starts {
  position: Points<batch_size>,
  velocity: Points<batch_size>,
  push: Points<batch_size>,
  seconds: F32,
}

// The lanes that are lying on some surface.
pub data Lying {
  // Friction would stop these again if they touched it.
  gripped: u16 = 0,

  // Those of them on a circle that rounds by more than their step, so that touching it moves them.
  jostled: u16 = 0,

  // These would slide, but are hardly moving. They may be wedged against another.
  wedged: u16 = 0,
}

pub inline fn Starts.lying_on(self, groups: [Group], among: Groups) -> Lying {
  var lying = Lying {}
  each_lane(among, at => {
    for face in groups[at].faces {
      if not face.is_slanted() { continue }
      var heights = [F32(0.0); batch_size]
      for lane in 0..batch_size {
        heights[lane] = face.normal.dot(@position.at(lane)) - face.level
      }

      lying.add(self, heights, Points.filled(face.normal), 0.0, face.surface.friction)
    }

    for disc in groups[at].discs {
      var heights = [F32(0.0); batch_size], normals = Points<batch_size> {}
      for lane in 0..batch_size {
        outward = @position.at(lane) - disc.center
        heights[lane] = outward.length() - disc.radius
        normals.set(lane, outward * (1.0 / outward.length()))
      }

      lying.add(self, heights, normals, disc.radius, disc.surface.friction)
    }
  })

  lying
}

inline fn Lying.add(
  edit self,
  starts: Starts,
  heights: [F32; batch_size],
  normals: Points<batch_size>,
  radius: F32,
  friction: F32,
) {
  var rounding = [F32(0.0); batch_size]
  for lane in 0..batch_size {
    rounding[lane] =
      grain_at(starts.position.at(lane), normals.at(lane)) + rounding_of_circle(radius)
  }

  near = masks.bitmask_x16(lane => heights[lane].abs() <= roundings_away * rounding[lane])
  gripped =
    near & masks.bitmask_x16(lane => grips(starts.velocity.at(lane), normals.at(lane), friction))
  @gripped |= gripped
  @jostled |= gripped & masks.bitmask_x16(lane => {
    starts.push.at(lane).taxicab_length() * starts.seconds < rounding_of_circle(radius)
  })

  @wedged |= near & masks.bitmask_x16(lane => {
    (push, normal) = (starts.push.at(lane), normals.at(lane))
    (normal.dot(push) < 0.0)
      & is_gentle(push.length() * starts.seconds, rounding[lane])
      & (not grips(push, normal, friction))
      & starts.is_slower_than_a_fall(lane, roundings_away * rounding[lane])
  })
}

// Whether a velocity is into a surface, and friction would stop it from sliding.
inline fn grips(velocity: Point, normal: Point, friction: F32) -> Bool {
  impact = -normal.dot(velocity)
  (impact > 0.0) & (normal.quarter_turn().dot(velocity).abs() <= impact * friction)
}

// Whether a lane is going no faster than its push would make it in some distance.
inline fn Starts.is_slower_than_a_fall(self, lane: masks.Lane16, distance: F32) -> Bool {
  velocity = @velocity.at(lane)
  velocity.dot(velocity) * @seconds <= 2.0 * @push.at(lane).taxicab_length() * distance
}
