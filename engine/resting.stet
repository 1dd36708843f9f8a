// Brings particles to rest, and keeps them there. Two things stand in the way:
// - Each step can feed a small hop, so that it never dies down. `rebound_speed` ends those.
// - Rounding can leave a particle just above a circle or a slanted wall. A gentle or short step
//   then hits nothing, as if it were in the air. `keep_resting` finds those.
import masks
import ./collisions { Contact }
import ./dynamics { Dynamics }
import ./geometry { Point, larger, smaller }
import ./lanes { Points, each_lane, has_lane }
import ./nearby { Groups }
import ./rounding { grain_at, rounding_of_circle, roundings_away }
import ./scenery { Scenery }
import ./surfaces { Group, batch_size }

// The greatest bounce that's sure to die down. A greater one counts as this in deciding which hops
// are the last, since at 1, any hop would be.
const liveliest_bounce: F32 = 0.9

// A particle that goes along a surface more than this many times as fast as it hits it, beyond what
// friction would stop, is skimming past and not settling.
const flattest_landing: F32 = 4.0

// A particle is light if so many steps from rest fit in the scenery's margin. That's over 80
// roundings, and a gentle step is under 5 along both axes, so every gentle particle is light.
const light_steps: F32 = 16.0

// Gravity, the air and rounding can each feed a small hop, so that it never dies down. `skim` is
// the particle's speed along the surface.
pub inline fn rebound_speed(impact: F32, skim: F32, contact: Contact, dynamics: Dynamics) -> F32 {
  Contact { normal, surface, pressed, grain, rounding } = contact
  lost = impact * (1.0 - smaller(surface.bounce, liveliest_bounce))

  // Being put above the surface adds this much to the square of the next impact.
  from_rounding = pressed * rounding * (2.0 * dynamics.steps_per_second)

  // The velocity has the whole step's gravity in it, however early the hit came.
  from_gravity = normal.dot(dynamics.gravity).abs() * dynamics.seconds
  hop = larger(impact * surface.bounce - from_gravity, 0.0)

  // It has the air's push too. That's only taken off if the bounce loses less than a step gives
  // back, since a larger hop dies down anyway.
  from_air = pressed - from_gravity
  is_blown = (from_air > 0.0) & ((lost - from_air) * (impact + hop) < from_rounding)
  fading = if is_blown { larger(impact * surface.bounce - pressed, 0.0) } else { hop }

  // If rounding alone could make up for what's lost, here and in each step of the hop, then the
  // particle doesn't hop at all. One that's skimming past isn't settling, and is left as it is.
  is_noise = is_gentle(pressed * dynamics.seconds, rounding)
    & (skim <= impact * (flattest_landing + surface.friction))
    & ((lost - grain * (0.5 * dynamics.steps_per_second)) * (impact + fading) < from_rounding)
  if is_noise { 0.0 } else { fading }
}

// Whether a step from rest goes toward a surface, but so little that its rounding can matter. No
// particle has been seen to spin at rest with a step of over 2.5 roundings.
inline fn is_gentle(stride: F32, rounding: F32) -> Bool {
  (0.0 < stride) & (stride < 3.0 * rounding)
}

// A batch's particles as they start a step. `push` is what gravity and the air add to one at rest.
pub data Starts {
  position: Points<batch_size>,
  velocity: Points<batch_size>,
  push: Points<batch_size>,
  seconds: F32,

  // The lanes whose particles wouldn't burst, and those that had no velocity before this push.
  sturdy: u16,
  stopped: u16,

  // The groups that any of them is near.
  near: Groups,
}

// Takes where the particles have got to, and puts back each that had stopped and that only rounding
// has moved. Returns a mask of the lanes that are at rest, whether or not they touched anything.
pub inline fn Starts.keep_resting(
  self,
  edit position: Points<batch_size>,
  edit velocity: Points<batch_size>,
  touched: u16,
  scenery: Scenery,
) -> u16 {
  if @near & scenery.rounded == 0 { return 0 }

  // Most particles are pushed so hard that they're only worth a look if they've stopped and missed.
  light = masks.bitmask_x16(lane => {
    stride = @push.at(lane).taxicab_length() * @seconds
    light_steps * stride < scenery.margin_at(@position.at(lane))
  })

  if @sturdy & (light | (@stopped & ~touched)) == 0 { return 0 }
  lying = @lying_on(scenery.groups, @near & scenery.rounded)
  held = @sturdy & @stopped & ((lying.gripped & ~touched) | lying.jostled)
  for lane in 0..batch_size {
    position.set_if(has_lane(held, lane), lane, @position.at(lane))
    velocity.set_if(has_lane(held, lane), lane, Point {})
  }

  held | (@sturdy & lying.wedged)
}

// The lanes that are lying on some surface.
data Lying {
  // Friction would stop these again if they touched it.
  gripped: u16 = 0,

  // Those of them on a circle that rounds by more than their step, so that touching it moves them.
  jostled: u16 = 0,

  // These would slide, but are hardly moving. They may be wedged against another.
  wedged: u16 = 0,
}

inline fn Starts.lying_on(self, groups: [Group], among: Groups) -> Lying {
  var lying = Lying {}
  each_lane(among, at => {
    for face in groups[at].faces {
      if not face.is_slanted() { continue }
      var heights = [F32(0.0); batch_size]
      for lane in 0..batch_size {
        heights[lane] = face.normal.dot(@position.at(lane)) - face.level
      }

      lying.add(self, heights, Points.filled(face.normal), 0.0, face.surface.friction)
    }

    for disc in groups[at].discs {
      var heights = [F32(0.0); batch_size], normals = Points<batch_size> {}
      for lane in 0..batch_size {
        outward = @position.at(lane) - disc.center
        heights[lane] = outward.length() - disc.radius
        normals.set(lane, outward * (1.0 / outward.length()))
      }

      lying.add(self, heights, normals, disc.radius, disc.surface.friction)
    }
  })

  lying
}

inline fn Lying.add(
  edit self,
  starts: Starts,
  heights: [F32; batch_size],
  normals: Points<batch_size>,
  radius: F32,
  friction: F32,
) {
  var rounding = [F32(0.0); batch_size]
  for lane in 0..batch_size {
    rounding[lane] =
      grain_at(starts.position.at(lane), normals.at(lane)) + rounding_of_circle(radius)
  }

  near = masks.bitmask_x16(lane => heights[lane].abs() <= roundings_away * rounding[lane])
  gripped =
    near & masks.bitmask_x16(lane => grips(starts.velocity.at(lane), normals.at(lane), friction))
  @gripped |= gripped
  @jostled |= gripped & masks.bitmask_x16(lane => {
    starts.push.at(lane).taxicab_length() * starts.seconds < rounding_of_circle(radius)
  })

  @wedged |= near & masks.bitmask_x16(lane => {
    (push, normal) = (starts.push.at(lane), normals.at(lane))
    (normal.dot(push) < 0.0)
      & is_gentle(push.length() * starts.seconds, rounding[lane])
      & (not grips(push, normal, friction))
      & starts.is_slower_than_a_fall(lane, roundings_away * rounding[lane])
  })
}

// Whether a velocity is into a surface, and friction would stop it from sliding.
inline fn grips(velocity: Point, normal: Point, friction: F32) -> Bool {
  impact = -normal.dot(velocity)
  (impact > 0.0) & (normal.quarter_turn().dot(velocity).abs() <= impact * friction)
}

// Whether a lane is going no faster than its push would make it in some distance.
inline fn Starts.is_slower_than_a_fall(self, lane: masks.Lane16, distance: F32) -> Bool {
  velocity = @velocity.at(lane)
  velocity.dot(velocity) * @seconds <= 2.0 * @push.at(lane).taxicab_length() * distance
}
