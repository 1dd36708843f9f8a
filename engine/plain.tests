// A plain version of the engine, which does one particle at a time and tries every obstacle. The
// engine has to agree with it bit for bit, so the order of each float operation here matters.
import splitmix
import ../tests/helpers { plain_bounds }
import ./air { Air }
import ./bodies { Body, Surface }
import ./chance { Between, child_id, fraction_of, lane_stream_step, scrambled }
import ./curve { Curve }
import ./dynamics { Dynamics }
import ./effect { Effect, Emitter }
import ./frame { Frame, Layer, Particle }
import ./geometry { Point, heading, larger, up }
import ./keyframes { stretch_at }
import ./layout { Rows, Site }
import ./plan { Kind, Plan }
import ./rate { Rate }
import ./scenery { Interior, add_surfaces, sinking_for, sunk }
import ./surfaces { Disc, Face, Group }

data Mote {
  id: u64,
  position: Point,
  previous: Point,
  velocity: Point,
  drag: F32,
  stream: u32,
  life: i32,
  steps_left: i32,
  is_fragile: Bool,
  next_move: F32 = 1.0,
  is_hidden: Bool = false,
  is_insider: Bool = false,
  gust: Point = Point {},
  airtime: F32 = 0.0,
}

// The choices that are made at one particle's birth.
unique type Stream { state: u64 }

fn Stream.new(id: u64) -> Stream { Stream { state: id } }

fn Stream.bits(edit self) -> u32 { u32(splitmix.next(edit @state) >> 32) }

fn Stream.fraction(edit self) -> F32 { fraction_of(@bits()) }

fn Stream.pick(edit self, range: Between) -> F32 { range.at(@fraction()) }

// Picks a number from a range of this width whose middle is zero.
fn Stream.scatter(edit self, width: F32) -> F32 { (@fraction() - 0.5) * width }

data Hit { share: F32, normal: Point, level: F32, surface: Surface, radius: F32 = 0.0 }

data Landing { id: u64, position: Point, normal: Point }

// The places set the order of drawing. They're added and freed 16 at a time.
data Swarm { places: List<Mote?> = [], landings: List<Landing> = [], born: Int = 0, due: Int = 0 }

// All the obstacles, as most particles meet them and as insiders do.
data Views { outside: Group, inside: Group, interiors: List<Interior>, sinking: F32 }

pub fn plain_frames(effect: Effect) -> List<Frame> {
  plan = Plan(effect)
  all = effect.obstacles.map(Body.of)
  rows = Rows.of(all)
  interiors = all.map(body => Interior.of(Site { body, neighbors: all, rows }, effect.gravity))
  sinking = sinking_for(interiors)
  scenery = Views {
    outside: group_of(all),
    inside: group_of(sunk(all, interiors, sinking)),
    interiors: interiors.filter_map(interior => interior),
    sinking,
  }

  var swarms = List.filled(plan.kinds.size, Swarm {}), frames = List<Frame>()
  for step in 0..=Int(effect.frame_count - 1) * effect.steps_per_frame {
    if step > 0 { move_all(edit swarms, plan, scenery, step - 1) }
    give_birth(edit swarms, plan, step)
    if step % effect.steps_per_frame == 0 { frames.push(picture(swarms, plan, frames.size)) }
  }

  frames
}

fn group_of(all: [Body]) -> Group {
  var group = Group {}
  rows = Rows.of(all)
  for body in all {
    add_surfaces(edit group, Site { body, neighbors: all, rows })
  }

  group
}

fn move_all(edit swarms: [Swarm], plan: Plan, scenery: Views, step: Int) {
  air = Air.at(plan.stage, (F64(step) + 0.5) / F64(plan.effect.steps_per_frame))
  for at, edit swarm in swarms {
    dynamics = Dynamics.of(plan.stage, plan.kinds[at].breed.motion)
    swarm.landings = []
    for edit place in swarm.places {
      edit mote = place else continue
      if step % plan.effect.steps_per_frame == 0 { mote.previous = mote.position }
      mote.is_insider = scenery.interiors.any(interior => {
        if mote.steps_left == mote.life { return interior.is_birthplace(mote.position) }
        mote.is_insider and interior.keeps(mote.position, scenery.sinking)
      })

      view = if mote.is_insider { scenery.inside } else { scenery.outside }
      if mote.step(dynamics, air, view, plan.stage.scenery.margin) is some(landing) {
        swarm.landings.push(landing)
      }

      if mote.steps_left == 0 { place = none }
    }
  }
}

fn Mote.step(edit self, dynamics: Dynamics, air: Air, scenery: Group, margin: F32) -> Landing? {
  @stream = @stream +% lane_stream_step
  bits = scrambled(@stream)
  draw = Point(fraction_of(bits) - 0.5, fraction_of(bits <<% 16) - 0.5)
  @gust = @gust * dynamics.gust_kept + draw * dynamics.gust_added

  was_stopped = @velocity == Point {}
  var wind = air.wind
  for vortex in air.vortices { wind = wind + vortex.wind_at(@position) }
  var seconds = @next_move * dynamics.seconds
  pull = @drag * air.drag * seconds
  @velocity =
    (@velocity + (dynamics.gravity + @gust) * seconds + wind * pull) * (1.0 / (1.0 + pull))
  push = (dynamics.gravity * seconds + wind * pull) * (1.0 / (1.0 + pull))
  (@next_move, @is_hidden) = (1.0, false)
  @steps_left -= 1
  for plug in scenery.plugs { @position = plug.cleared(@position) }

  var is_wedged = false
  for bed in if @is_fragile { [] } else { beds_at(scenery, @position) } {
    stride = push.taxicab_length() * dynamics.seconds
    is_jostled = stride < 2.0 * bed.radius * F32.epsilon()
    is_missed = first_hit(scenery, @position, @velocity * seconds) is none
    if was_stopped and bed.grips(@velocity) and (is_missed or is_jostled) {
      @velocity = Point {}
      return none
    }

    is_gentle = 0.0 < push.length() * dynamics.seconds < 3.0 * bed.rounding
    if is_gentle and bed.normal.dot(push) < 0.0 and not bed.grips(push) {
      is_wedged = is_wedged or @is_slower_than_a_fall(push, dynamics, 4.0 * bed.rounding)
    }
  }

  for bounces in 0..3 {
    path = @velocity * seconds
    hit = first_hit(scenery, @position, path) else {
      @position = @position + path
      if bounces == 0 and not is_wedged { @airtime += dynamics.seconds }
      break
    }

    contact = @position + path * hit.share
    landed = contact - hit.normal * (hit.normal.dot(contact) - hit.level)
    is_buried =
      hit.level - hit.normal.dot(@position) > margin + @position.taxicab_length() * 0.000_01
    if is_buried or not is_breached(scenery, @position, landed) { @position = landed }
    if @is_fragile {
      // Its lane goes on along the normal for no time, which can turn a -0.0 into 0.0.
      @steps_left = 0
      return Landing { id: @id, position: @position + hit.normal * 0.0, normal: hit.normal }
    }

    @velocity = rebounded(@velocity, push, landed, hit, dynamics)
    seconds *= 1.0 - hit.share
  }

  none
}

fn Mote.is_slower_than_a_fall(self, push: Point, dynamics: Dynamics, distance: F32) -> Bool {
  @velocity.dot(@velocity) * dynamics.seconds <= 2.0 * push.taxicab_length() * distance
}

// A circle or a slanted wall that's within a few roundings of a particle.
data Bed { normal: Point, radius: F32, rounding: F32, friction: F32 }

fn beds_at(scenery: Group, point: Point) -> List<Bed> {
  slopes = scenery.faces.filter(face => face.normal.x != 0.0 and face.normal.y != 0.0)
  slopes.filter_map(
    it => bed_at(point, it.normal.dot(point) - it.level, it.normal, 0.0, it.surface)
  )
    + scenery.discs.filter_map(disc => {
      distance = (point - disc.center).length()
      normal = (point - disc.center) * (1.0 / distance)
      bed_at(point, distance - disc.radius, normal, disc.radius, disc.surface)
    })
}

fn bed_at(point: Point, height: F32, normal: Point, radius: F32, surface: Surface) -> Bed? {
  bed = Bed {
    normal,
    radius,
    rounding: rounding(point, normal, radius),
    friction: surface.friction,
  }

  if height.abs() <= 4.0 * bed.rounding { bed } else { none }
}

fn Bed.grips(self, velocity: Point) -> Bool {
  impact = -@normal.dot(velocity)
  impact > 0.0 and @normal.quarter_turn().dot(velocity).abs() <= impact * @friction
}

fn first_hit(scenery: Group, from: Point, path: Point) -> Hit? {
  hits = scenery.faces.filter_map(face => face_hit(face, from, path))
    + scenery.discs.filter_map(disc => disc_hit(disc, from, path))
    + scenery.plugs.flat_map(plug => plug.faces.filter_map(face => face_hit(face, from, path)))
  hits.min_by(hit => hit.share)
}

fn is_breached(scenery: Group, from: Point, to: Point) -> Bool {
  scenery.faces.any(face => is_face_breached(face, from, to))
    or scenery.discs.any(disc => is_disc_breached(disc, from, to))
    or scenery.plugs.any(plug => plug.faces.any(face => is_face_breached(face, from, to)))
}

fn is_face_breached(face: Face, from: Point, to: Point) -> Bool {
  (was, now) = (face.level - face.normal.dot(from), face.level - face.normal.dot(to))
  if was > face.depth or now <= was or now <= face.depth / 2.0 { return false }
  ends = [from, to].map(end => face.normal.quarter_turn().dot(end))
  if now > face.depth and ends.all(end => face.start <= end <= face.end) { return true }
  share_back = min((now - face.depth / 2.0) / face.normal.dot(from - to), 1.0)
  face.corners.0 < face.normal.quarter_turn().dot(to + (from - to) * share_back) < face.corners.1
}

fn is_disc_breached(disc: Disc, from: Point, to: Point) -> Bool {
  (was, now, back) = (from - disc.center, to - disc.center, from - to)
  if was.dot(was) < disc.core * disc.core or not (was.dot(back) > 0.0) { return false }
  nearest = if now.dot(back) < 0.0 { now - back * (now.dot(back) / back.dot(back)) } else { now }
  halfway = (disc.radius + disc.core) / 2.0
  nearest.dot(nearest) < halfway * halfway
}

fn face_hit(face: Face, from: Point, path: Point) -> Hit? {
  height = face.normal.dot(from) - face.level
  descent = -face.normal.dot(path)
  if descent <= 0.0 or height < -face.depth { return none }
  if descent + slack(descent, face.depth) <= height { return none }
  share = min(larger(height, 0.0) / descent, 0.999_999_94)
  along = face.normal.quarter_turn().dot(from + path * share)
  extra = slack(face.normal.quarter_turn().dot(path * share).abs(), face.depth)
  if along < face.start - extra or along > face.end + extra { return none }
  Hit { share, normal: face.normal, level: face.level, surface: face.surface }
}

fn slack(distance: F32, skin: F32) -> F32 { max(distance * 0.000_000_5 - skin, 0.0) }

fn disc_hit(disc: Disc, from: Point, path: Point) -> Hit? {
  outward = from - disc.center
  skin = disc.radius - disc.core
  reach = disc.radius + path.x.abs() + path.y.abs() + slack(path.taxicab_length(), skin)
  if not (disc.core * disc.core <= outward.dot(outward) <= reach * reach) { return none }
  if outward.dot(path) >= 0.0 { return none }

  per_length = 1.0 / path.length()
  aside = outward.dot(path.quarter_turn()) * per_length
  half_chord_squared = disc.radius * disc.radius - aside * aside
  if not (half_chord_squared > 0.0) { return none }
  distance = larger(-outward.dot(path) * per_length - half_chord_squared.sqrt(), 0.0)
  if not ((distance - slack(distance, skin)) * per_length < 1.0) { return none }
  share = min(distance * per_length, 0.999_999_94)
  var contact = outward + path * share
  if distance * 0.000_000_5 >= 0.1 * disc.radius {
    contact = (path.quarter_turn() * aside - path * half_chord_squared.sqrt()) * per_length
  }

  normal = contact * (1.0 / contact.length())
  level = normal.dot(disc.center) + disc.radius
  Hit { share, normal, level, surface: disc.surface, radius: disc.radius }
}

fn rounding(point: Point, normal: Point, radius: F32) -> F32 {
  ((normal.x * point.x).abs() + (normal.y * point.y).abs()) * F32.epsilon()
    + 2.0 * radius * F32.epsilon()
}

fn rebounded(velocity: Point, push: Point, place: Point, hit: Hit, dynamics: Dynamics) -> Point {
  (impact, pressed) = (-hit.normal.dot(velocity), -hit.normal.dot(push))
  from_gravity = hit.normal.dot(dynamics.gravity).abs() * dynamics.seconds
  lost = impact * (1.0 - min(hit.surface.bounce, 0.9))
  lift = rounding(place, hit.normal, hit.radius)
  gain = pressed * lift * (2.0 * dynamics.steps_per_second)
  var rebound = larger(impact * hit.surface.bounce - from_gravity, 0.0)
  if pressed > from_gravity and (lost - (pressed - from_gravity)) * (impact + rebound) < gain {
    rebound = larger(impact * hit.surface.bounce - pressed, 0.0)
  }

  blur = 0.5 * rounding(place, hit.normal, 0.0) * dynamics.steps_per_second
  along = hit.normal.quarter_turn()
  if 0.0 < pressed * dynamics.seconds < 3.0 * lift
      and along.dot(velocity).abs() <= impact * (4.0 + hit.surface.friction)
      and (lost - blur) * (impact + rebound) < gain {
    rebound = 0.0
  }

  slide = larger(along.dot(velocity).abs() - (impact + rebound) * hit.surface.friction, 0.0)
  hit.normal * larger(rebound, slide * 0.000_002) + along * slide.copysign(along.dot(velocity))
}

fn give_birth(edit swarms: [Swarm], plan: Plan, step: Int) {
  var room =
    plan.effect.particle_limit - swarms.sum(it => it.places.count(place => place is not none))
  in_turn = List.filled_by(plan.kinds.size, at => at).sorted_by(at => {
    kind = plan.kinds[at]
    (~kind.priority, plan.effect.emitters[kind.emitter].name[..], kind.breed.generation)
  })

  for at in in_turn {
    kind = plan.kinds[at]
    due = if kind.parents is some(parents) {
      swarms[parents].landings.flat_map(landing => pieces_of(landing, plan.effect, kind))
    } else {
      emitted(plan.effect, kind, step, swarms[at].due)
    }

    edit swarm = swarms[at]
    var vacancy = 0
    for mote in due.first_items(room) {
      while swarm.places.get(vacancy) is some(some(_)) { vacancy += 1 }
      if vacancy == swarm.places.size { swarm.places.grow_by(16, none) }
      swarm.places[vacancy] = mote
      swarm.born += 1
      room -= 1
    }

    swarm.due += due.size
    swarm.places = swarm.places.chunks(16)
      .filter(block => block.any(place => place is not none))
      .flat_map(block => copy block)
  }
}

// The particles that are due at a step, given how many were due before it.
fn emitted(effect: Effect, kind: Kind, step: Int, earlier: Int) -> List<Mote> {
  emitter = effect.emitters[kind.emitter]
  var motes = List<Mote>()
  for nth in earlier..emitter.count {
    (next_move, is_late) = timing(effect, emitter, nth, step) else break
    delay = 1.0 - F64(next_move)
    var middle = emitter.position, inherited: Point? = none, direction = emitter.motion.direction
    if stretch_at(emitter.path, step, effect.steps_per_frame) is some(path) {
      (from, to, share) = (path.from, path.to, path.share(delay))
      middle.x = F32(from.x + (F64(to.x) - from.x) * share)
      middle.y = F32(from.y + (F64(to.y) - from.y) * share)
      pace = F32(path.pace(delay) * effect.steps_per_second())
      if emitter.inherit > 0.0 { inherited = (to - from) * emitter.inherit * pace }
      if emitter.curved and Curve.of(emitter.path, path.keys_passed - 1) is some(curve) {
        middle = curve.point(share)
        scale = F64(emitter.inherit) * effect.steps_per_second() / F64(path.steps)
        if emitter.inherit > 0.0 { inherited = curve.velocity(share, scale) }
      }
    }

    if stretch_at(emitter.aim, step, effect.steps_per_frame) is some(aim) {
      degrees = aim.from + (F64(aim.to) - aim.from) * aim.share(delay)
      direction += F32(degrees - (degrees / 360.0).round_half_even() * 360.0)
    }

    id = child_id(kind.breed.emitter_id, nth)
    var stream = Stream(id)
    offset = Point(stream.scatter(emitter.width), stream.scatter(emitter.height))
    var mote = launched(effect, kind, id, stream, middle + offset, up, direction)
    if inherited is some(velocity) { mote.velocity = mote.velocity + velocity }
    motes.push(Mote { ..mote, next_move, is_hidden: is_late and not emitter.path.is_empty() })
  }

  motes
}

// How much of a step the nth particle is there for, and whether it's due after the step's start.
// This is none if it's due in a later step.
fn timing(effect: Effect, emitter: Emitter, nth: Int, step: Int) -> (F32, Bool)? {
  start = Int(emitter.start_frame) * effect.steps_per_frame
  if Rate.of(emitter.rate, start, effect.steps_per_frame, effect.frames_per_second) is some(rate) {
    if rate.due_before(step + 1) <= nth { return none }
    next_move = rate.first_moves(step, u32(nth))[0]
    return (next_move, next_move < 1.0)
  }

  delay = nth * emitter.duration * effect.steps_per_frame
  if start + delay / emitter.count > step { return none }
  (1.0 - F32(delay % emitter.count) / F32(emitter.count), delay % emitter.count > 0)
}

fn pieces_of(landing: Landing, effect: Effect, kind: Kind) -> List<Mote> {
  List.filled_by(effect.emitters[kind.emitter].bursts[kind.breed.generation - 1].count, nth => {
    id = child_id(landing.id, nth)
    launched(
      effect,
      kind,
      id,
      Stream(id),
      landing.position,
      landing.normal,
      kind.breed.motion.direction,
    )
  })
}

fn launched(
  effect: Effect,
  kind: Kind,
  id: u64,
  take stream: Stream,
  position: Point,
  outward: Point,
  direction: F32,
) -> Mote {
  motion = kind.breed.motion
  aim = heading(direction + stream.scatter(motion.spread))
  speed = stream.pick(motion.speed)
  life = max(i32((stream.pick(motion.life) * effect.steps_per_second()).round_half_even()), 1)
  Mote {
    id,
    position,
    previous: position,
    velocity: (outward.quarter_turn() * aim.x - outward * aim.y) * speed,
    drag: stream.pick(motion.drag),
    stream: stream.bits(),
    life,
    steps_left: life,
    is_fragile: stream.fraction() < kind.breed.burst_chance,
  }
}

fn picture(swarms: [Swarm], plan: Plan, number: Size) -> Frame {
  var layers = plan.effect.emitters.map(emitter => Layer { name: emitter.name })
  for at, kind in plan.kinds {
    edit layer = layers[kind.emitter]
    layer.born += swarms[at].born
    layer.skipped += swarms[at].due - swarms[at].born
    for place in swarms[at].places {
      if place is some(mote) and not mote.is_hidden {
        layer.particles.push(mote.drawn(kind, plan.effect.shutter))
      }
    }
  }

  frame = Frame { number, layers, bounds: none }
  Frame { ..frame, bounds: plain_bounds([frame]) }
}

fn Mote.drawn(self, kind: Kind, shutter: F32) -> Particle {
  draws = List.filled_by(4, nth => scrambled(u32.wrap(@id) +% u32(nth) *% lane_stream_step))
  look = kind.breed.look
  age = 1.0 - F32(@steps_left) / F32(@life)
  color = look.colors[(Int(draws[0]) * look.colors.size) >> 32]
  Particle {
    id: @id,
    generation: u32(kind.breed.generation),
    position: @position,
    streak_from: @position + (@previous - @position) * shutter,
    color: color.tinted(kind.breed.tints[Int(age * 255.0 + 0.5)]),
    size: look.size.at(fraction_of(draws[1])) * (1.0 + (look.end_scale - 1.0) * age),
    angle: 360.0 * fraction_of(draws[2]) + look.spin.at(fraction_of(draws[3])) * @airtime,
    age,
  }
}
