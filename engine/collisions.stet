// Moves the particles that are near obstacles. Only a few of a block's lanes are, so they're
// gathered from many blocks into full batches, and put back afterward.
import masks
import ./bodies { Surface }
import ./dynamics { Dynamics }
import ./geometry { Point, larger }
import ./lanes { Points, each_lane, has_lane }
import ./nearby { Groups }
import ./page { Block, Marks, lane_count, live_lanes }
import ./resting { Starts, rebound_speed }
import ./rounding { grain_at, rounding_of_circle }
import ./scenery { Scenery }
import ./surfaces { Group, Hits, batch_size, breaches, first_hits }
import ./traits { has_only_moved }

// A particle that's wedged in a corner could bounce forever. After this many bounces in one step,
// it waits where it is for the next.
const most_bounces = 3

// A sliding particle leaves its surface at this slope at least. If it went exactly along it,
// rounding could make it hit again at once, and stick. Much more would show as extra friction.
const least_lift: F32 = 0.000_002

// Obstacles are looked for within this many times the taxicab length of a particle's path. A bounce
// adds no speed, so that almost always covers where it goes afterward too.
pub const reach_share: F32 = 1.5

// If it goes further than this, as when it's put back from behind a wall, every obstacle is tried.
const leash_share: F32 = 1.45

// Particles that have their new velocities, and have yet to move.
pub type Batch {
  position: Points<batch_size> = Points {},
  velocity: Points<batch_size> = Points {},
  push: Points<batch_size> = Points {},
  seconds: [F32; batch_size] = [0.0; batch_size],

  // Each one's lane, counting from the first of the blocks.
  homes: [u32; batch_size] = [0; batch_size],
  fragile: u16 = 0,

  // The lanes that had no velocity at all before this step's push.
  stopped: u16 = 0,
  is_for_insiders: Bool,

  // The groups that any of them is near.
  groups: Groups = 0,
  pub readonly count: Int where 0 <= it <= batch_size = 0,
}

pub fn Batch.new(is_for_insiders: Bool) -> Batch { Batch { is_for_insiders } }

// What a batch needs to know of a particle.
pub data Traveler {
  position: Point,
  velocity: Point,

  // Its lane, counting from the first of the blocks.
  home: u32,

  // How long it moves for, and what gravity and the air would give it in that time, from rest.
  seconds: F32,
  push: Point,
  is_fragile: Bool,
  was_stopped: Bool,
  near: Groups,
}

pub inline fn Batch.add(edit self, traveler: Traveler) {
  require @count < batch_size

  @position.set(@count, traveler.position)
  @velocity.set(@count, traveler.velocity)
  @push.set(@count, traveler.push)
  @seconds[@count] = traveler.seconds
  @homes[@count] = traveler.home
  @fragile |= u16(traveler.is_fragile) << @count
  @stopped |= u16(traveler.was_stopped) << @count
  @groups |= traveler.near
  @count += 1
}

// Moves the particles, and puts them back. That empties the batch.
pub simd fn Batch.move(
  edit self,
  edit blocks: [Block],
  edit marks: [Marks],
  dynamics: Dynamics,
  scenery: Scenery,
) {
  claim live_lanes(marks) <= live_lanes(old marks)
  claim every at, block in blocks { has_only_moved(block, (old blocks)[at]) }

  count = @count

  // A spare lane gets no time, so that it can't slow the batch down by hitting something.
  for nth in 0..batch_size {
    @seconds[nth] = if i32(nth) < i32(count) { @seconds[nth] } else { 0.0 }
  }

  surfaces = if @is_for_insiders { scenery.insides.groups[..] } else { scenery.groups[..] }
  each_lane(@groups, at => {
    for plug in surfaces[at].plugs {
      for nth in 0..batch_size { @position.set(nth, plug.cleared(@position.at(nth))) }
    }
  })

  starts = Starts {
    position: @position,
    velocity: @velocity,
    push: @push,
    seconds: dynamics.seconds,
    sturdy: u16((1 << count) - 1) & ~@fragile,
    stopped: @stopped,
    near: @groups,
  }

  touched = @travel(dynamics, scenery, surfaces)
  grounded = touched | starts.keep_resting(edit @position, edit @velocity, touched, scenery)

  var airtime = [F32(0.0); batch_size]
  for nth in 0..batch_size {
    airtime[nth] = if has_lane(grounded, nth) { 0.0 } else { dynamics.seconds }
  }

  for nth in 0..count {
    edit block = blocks[Int(@homes[nth]) / lane_count]
    lane = Int(@homes[nth]) % lane_count
    block.position.set(lane, @position.at(nth))
    block.velocity.set(lane, @velocity.at(nth))
    block.airtime[lane] += airtime[nth]
  }

  each_lane(touched & @fragile, nth => {
    marks[Int(@homes[nth]) / lane_count].burst_lane(Int(@homes[nth]) % lane_count)
  })

  (@fragile, @stopped, @groups, @count) = (0, 0, 0, 0)
}

// Returns a mask of the lanes that touched an obstacle.
inline fn Batch.travel(edit self, dynamics: Dynamics, scenery: Scenery, surfaces: [Group]) -> u16 {
  var trip = Trip { position: @position, velocity: @velocity, seconds_left: @seconds }
  leash = Leash.around(@position, trip.path())
  var touched: u16 = 0, groups = @groups
  for _ in 0..most_bounces {
    (from, path) = (copy trip.position, trip.path())
    if leash.is_strained(from, path) { groups = scenery.all_groups() }
    hits = first_hits(surfaces, groups, from, path)
    trip.advance(path, hits)

    touching = masks.bitmask_x16(lane => hits.share[lane] < 1.0)
    if touching == 0 { break }
    touched |= touching
    trip.bounce(hits, @push, dynamics)

    if leash.is_strained(trip.position, Points {}) { groups = scenery.all_groups() }
    trip.put_back(touching & breaches(surfaces, groups, from, trip.position), from, hits, scenery)
    trip.end_for(touching & @fragile, hits)
  }

  (@position, @velocity) = (trip.position, trip.velocity)
  touched
}

// A batch's particles, partway through their step.
data Trip {
  position: Points<batch_size>,
  velocity: Points<batch_size>,
  seconds_left: [F32; batch_size],
}

// The rest of each lane's way, if nothing stops it.
inline fn Trip.path(self) -> Points<batch_size> {
  var path = Points<batch_size> {}
  for lane in 0..batch_size { path.set(lane, @velocity.at(lane) * @seconds_left[lane]) }
  path
}

// Moves each lane as far along its path as is clear.
inline fn Trip.advance(edit self, path: Points<batch_size>, hits: Hits) {
  for lane in 0..batch_size {
    @position.set(lane, @position.at(lane) + path.at(lane) * hits.share[lane])
    @seconds_left[lane] *= 1.0 - hits.share[lane]
  }
}

// Puts each lane that hit a surface on it, with the velocity that it leaves with.
inline fn Trip.bounce(edit self, hits: Hits, push: Points<batch_size>, dynamics: Dynamics) {
  for lane in 0..batch_size {
    (is_hit, normal) = (hits.share[lane] < 1.0, hits.normal.at(lane))
    surface = Surface { bounce: hits.bounce[lane], friction: hits.friction[lane] }
    @position.set_if(is_hit, lane, onto_surface(@position.at(lane), normal, hits.level[lane]))
    grain = grain_at(@position.at(lane), normal)
    rounding = grain + rounding_of_circle(hits.radius[lane])
    contact = Contact { normal, surface, pressed: -normal.dot(push.at(lane)), grain, rounding }
    @velocity.set_if(is_hit, lane, rebounded(@velocity.at(lane), contact, dynamics))
  }
}

// A large circle rounds coarsely, so its surface may seem to be inside a small neighbor. A particle
// that would be put there bounces from where it was instead, unless it's buried behind a wall.
inline fn Trip.put_back(
  edit self,
  breaching: u16,
  from: Points<batch_size>,
  hits: Hits,
  scenery: Scenery,
) {
  each_lane(breaching, lane => {
    if not scenery.is_buried(from.at(lane), hits.normal.at(lane), hits.level[lane]) {
      @position.set(lane, from.at(lane))
    }
  })
}

// A particle that bursts goes no further. Its velocity tells its pieces which way the surface
// faces.
inline fn Trip.end_for(edit self, bursting: u16, hits: Hits) {
  if bursting == 0 { return }
  for lane in 0..batch_size {
    is_bursting = has_lane(bursting, lane)
    @velocity.set_if(is_bursting, lane, hits.normal.at(lane))
    @seconds_left[lane] = if is_bursting { 0.0 } else { @seconds_left[lane] }
  }
}

// How far each lane can get from where it started, and still only meet groups that it was near.
data Leash { start: Points<batch_size>, length: [F32; batch_size] }

inline fn Leash.around(start: Points<batch_size>, path: Points<batch_size>) -> Leash {
  var length = [F32(0.0); batch_size]
  for lane in 0..batch_size { length[lane] = leash_share * path.at(lane).taxicab_length() }
  Leash { start, length }
}

// Whether any lane has got further than that, or is about to.
inline fn Leash.is_strained(self, position: Points<batch_size>, path: Points<batch_size>) -> Bool {
  strays = masks.bitmask_x16(lane => {
    so_far = position.at(lane) - @start.at(lane)
    so_far.taxicab_length() + path.at(lane).taxicab_length() > @length[lane]
  })

  strays != 0
}

// Going back onto the surface at each contact keeps rounding from sinking a particle into it.
pub inline fn onto_surface(position: Point, normal: Point, level: F32) -> Point {
  position - normal * (normal.dot(position) - level)
}

// Where a particle touches a surface.
pub data Contact {
  normal: Point,
  surface: Surface,

  // The speed into the surface that gravity and the air would give it in this step, from rest.
  pressed: F32,

  // How far its own position rounds across the surface, and how far off the surface it may be put.
  grain: F32,
  rounding: F32,
}

// The velocity that a particle leaves a surface with.
pub inline fn rebounded(velocity: Point, contact: Contact, dynamics: Dynamics) -> Point {
  Contact { normal, surface, .. } = contact
  along = normal.quarter_turn()
  (impact, skim) = (-normal.dot(velocity), along.dot(velocity))
  rebound = rebound_speed(impact, skim.abs(), contact, dynamics)
  slide = larger(skim.abs() - (impact + rebound) * surface.friction, 0.0)
  normal * larger(rebound, slide * least_lift) + along * slide.copysign(skim)
}
