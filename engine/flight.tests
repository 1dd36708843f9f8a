// Compares the lanes, bit for bit, with a plain version that moves one particle at a time.
import random
import ./air { Vortex }
import ./effect { Obstacle }
import ./pool { Newborn, Pool }
import ./scenery { Disc, Face, Surface }

data PlainParticle {
  now: Newborn,
  gust: Point = Point {},
  airtime: F32 = 0.0,
  has_burst: Bool = false,
}

data PlainHit { share: F32, normal: Point, level: F32, surface: Surface }

fn PlainParticle.step(edit self, dynamics: Dynamics, air: Air, scenery: Scenery) {
  @now.stream = @now.stream +% lane_stream_step
  bits = scrambled(@now.stream)
  draw = Point(fraction_of(bits) - 0.5, fraction_of(bits <<% 16) - 0.5)
  @gust = @gust * dynamics.gust_kept + draw * dynamics.gust_added

  var wind = air.wind
  for vortex in air.vortices { wind = wind + vortex.wind_at(@now.position) }
  seconds = @now.first_move * dynamics.seconds
  pull = @now.drag * air.drag * seconds
  pushed = @now.velocity + (dynamics.gravity + @gust) * seconds + wind * pull
  @now.velocity = pushed * (1.0 / (1.0 + pull))

  if @travel(seconds, dynamics, scenery) == 0 { @airtime += dynamics.seconds }
  @now.first_move = 1.0
  @now.life = if @has_burst { 0 } else { @now.life - 1 }
}

// Returns how many times it hit something.
fn PlainParticle.travel(edit self, seconds: F32, dynamics: Dynamics, scenery: Scenery) -> Int {
  var seconds_left = seconds
  for bounces in 0..3 {
    (from, path) = (@now.position, @now.velocity * seconds_left)
    hits = scenery.faces.filter_map(face => face_hit(face, from, path))
      + scenery.discs.filter_map(disc => disc_hit(disc, from, path))
    hit = hits.filter(it => it.share < 1.0).min_by(it => it.share) else {
      @now.position = from + path
      return bounces
    }

    contact = from + path * hit.share
    @now.position = contact - hit.normal * (hit.normal.dot(contact) - hit.level)
    if @now.is_fragile {
      (@has_burst, @now.velocity) = (true, hit.normal)
      return 1
    }

    @now.velocity = rebounded(@now.velocity, hit, dynamics)
    seconds_left *= 1.0 - hit.share
  }

  3
}

fn face_hit(face: Face, from: Point, path: Point) -> PlainHit? {
  height = face.normal.dot(from) - face.level
  if face.normal.dot(path) >= 0.0 or height < -face.depth { return none }
  share = max(height, 0.0) / -face.normal.dot(path)
  along = face.normal.quarter_turn().dot(from + path * share)
  if along < face.start or along > face.end { return none }
  PlainHit { share, normal: face.normal, level: face.level, surface: face.surface }
}

fn disc_hit(disc: Disc, from: Point, path: Point) -> PlainHit? {
  outward = from - disc.center
  if outward.length() < disc.core or outward.dot(path) >= 0.0 { return none }
  per_length = 1.0 / path.length()
  aside = outward.dot(path.quarter_turn()) * per_length
  if aside.abs() >= disc.radius { return none }
  half_chord = (disc.radius * disc.radius - aside * aside).sqrt()
  share = max(-outward.dot(path) * per_length - half_chord, 0.0) * per_length
  contact = outward + path * share
  normal = contact * (1.0 / contact.length())
  PlainHit { share, normal, level: normal.dot(disc.center) + disc.radius, surface: disc.surface }
}

fn rebounded(velocity: Point, hit: PlainHit, dynamics: Dynamics) -> Point {
  impact = -hit.normal.dot(velocity)
  from_gravity = hit.normal.dot(dynamics.gravity).abs() * dynamics.seconds
  rebound = max(impact * hit.surface.bounce - from_gravity, 0.0)
  var forward = hit.normal.quarter_turn()
  if forward.dot(velocity) < 0.0 { forward = -forward }
  slide = max(forward.dot(velocity) - (impact + rebound) * hit.surface.friction, 0.0)
  hit.normal * max(rebound, slide * least_lift) + forward * slide
}

fn any_point(edit rng: random.Rng, width: F32) -> Point {
  (Point(F32(rng.float()), F32(rng.float())) - 0.5) * width
}

fn any_newborn(edit rng: random.Rng) -> Newborn {
  Newborn {
    id: 0,
    position: any_point(edit rng, 100.0),
    velocity: any_point(edit rng, 3000.0),
    drag: F32(rng.below(8)),
    stream: u32(rng.below(1 << 32)),
    life: i32(1 + rng.below(120)),
    first_move: F32(rng.float()),
    is_fragile: rng.below(4) == 0,
  }
}

const cramped: List<Obstacle> = [
  Obstacle { shape: :floor(45.0) },
  Obstacle { shape: :wall(Point(-50.0, 0.0), 70.0), bounce: 1.0, friction: 0.0 },
  Obstacle { shape: :wall(Point(50.0, 0.0), 230.0), bounce: 0.9 },
  Obstacle { shape: :box(Point(-30.0, -10.0), Point(0.0, 10.0)), bounce: 0.0 },
  Obstacle { shape: :circle(Point(20.0, 35.0), 18.0), bounce: 0.7, friction: 0.1 },
]

test "each lane does exactly what a particle would on its own" (seed: u32) {
  var rng = random.new(seed)
  motion = Motion { flutter: F32(rng.below(3) * 300) }
  dynamics = Dynamics.of(Effect { frame_count: 1 }, motion)
  vortex = Vortex { center: any_point(edit rng, 100.0), radius_squared: 400.0, strength: 4000.0 }
  air = Air { wind: any_point(edit rng, 200.0), vortices: [vortex, vortex], drag: 0.7 }
  scenery = Scenery.of(cramped)

  var plain = List.filled_by(40, _ => PlainParticle { now: any_newborn(edit rng) })
  var pool = Pool {}
  pool.refill(plain.size, nth => plain[nth].now)
  for _ in 0..100 {
    fly(edit pool.blocks, dynamics, air, scenery, is_new_frame: true)
    for nth, edit particle in plain {
      block = pool.blocks[nth / lane_count]
      lane = nth % lane_count
      particle.has_burst = false
      if particle.now.life > 0 {
        expect block.previous.at(lane) == particle.now.position
        particle.step(dynamics, air, scenery)
        expect block.position.at(lane) == particle.now.position
        expect block.velocity.at(lane) == particle.now.velocity
        expect block.airtime[lane] == particle.airtime
      }

      expect has_lane(block.live, lane) == (particle.now.life > 0)
      expect has_lane(block.burst, lane) == particle.has_burst
    }
  }
}
