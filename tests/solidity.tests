// Looks for particles that get into obstacles or through them. It works out where those are in 64
// bits, from the effect's own settings, and so shares no geometry with the engine.
import particles { Between, Effect, Emitter, Keyframe, Motion, Obstacle, Point, Shape }
import random { Rng }
import ./dice { Dice }
import ./helpers { box_between, compass, played }

// How far inside a shape a point is. It's negative outside.
fn depth(shape: Shape, point: Point) -> F64 {
  (x, y) = (F64(point.x), F64(point.y))
  match shape {
    :floor(level) => y - level
    :wall(through, facing) => {
      angle = F64(facing).to_radians()
      (y - through.y) * angle.cos() - (x - through.x) * angle.sin()
    }
    :box(low, high) => min(min(x - low.x, high.x - x), min(y - low.y, high.y - y))
    :circle(center, radius) => radius - (x - center.x).hypot(y - center.y)
  }
}

// Each particle's position in each frame of its life.
fn tracks(effect: Effect) -> List<List<Point>> {
  var by_id = Map<u64, List<Point>>()
  for frame in played(effect) {
    for particle in frame.layers.flat_map(layer => layer.particles) {
      by_id.get_or_insert(particle.id, []).push(particle.position)
    }
  }

  by_id.values()
}

fn hail(seed: u32, top_speed: F32, width: F32) -> Emitter {
  motion = Motion { speed: Between(0.0, top_speed), life: Between.exactly(9.0), flutter: 300.0 }
  Emitter { name: "hail", seed, count: 64, width, height: width, motion }
}

test "a particle that's born in the open never gets inside an obstacle" (seed: u32, speed: u16) {
  var dice = Dice.both_ways(seed, is_wild: false)
  obstacles = dice.clutter()
  effect = Effect {
    ..dice.effect(),
    emitters: [dice.animated(hail(seed, F32(speed), 300.0))],
    obstacles,
  }

  // With the shutter wide open, a particle's first streak starts where it was born.
  var is_in_the_open = Map<u64, Bool>()
  for frame in played(Effect { ..effect, shutter: 1.0 }) {
    for particle in frame.layers[0].particles {
      is_free = is_in_the_open.get_or_insert_by(particle.id, () => {
        obstacles.all(obstacle => depth(obstacle.shape, particle.streak_from) < -0.01)
          or obstacles.all(obstacle => depth(obstacle.shape, particle.position) <= 0.0)
      })

      if not is_free { continue }

      // Rounding grows with the distance from the origin.
      tolerance = 0.01 + 0.000_01 * F64(particle.position.length())
      expect obstacles.all(obstacle => depth(obstacle.shape, particle.position) < tolerance)
    }
  }
}

test "no particle gets out of a cage of thin boxes, however fast it goes" (
  seed: u32,
  bounce: u8,
  steps_per_frame: u8,
) {
  thickness = [F32(0.000_01), 0.000_1, 0.000_5, 0.001, 0.002, 0.5, 20.0][seed % 7]
  expect_caged(seed, thickness, bounce, 1 + steps_per_frame % 4)
}

test "a particle isn't pulled through the corner where two hairlines meet" {
  expect_caged(0, thickness: 0.000_1, bounce: 0, steps_per_frame: 1)
}

test "no particle is flung out of a cage by the fastest path" (seed: u32, along: i16, bounce: u8) {
  far = Point(F32(along) * 30.0, [F32(-1e6), 1e6][seed % 2])
  path = [Keyframe(0, Point {}), Keyframe(1, far)]
  expect_caged_wand(Emitter { ..hail(seed, 100.0, 90.0), path, inherit: 1.0 }, bounce)
}

test "no particle is flung out of a cage by the fastest curve" (seed: u32, along: i16, bounce: u8) {
  far = Point(F32(along) * 30.0, [F32(-1e6), 1e6][seed % 2])

  // It comes to the middle of the cage on frame 2, where they're all born, at two million a frame.
  path = [Keyframe(0, far), Keyframe(1, -far), Keyframe(2, Point {}), Keyframe(3, -far)]
  wand = Emitter { ..hail(seed, 100.0, 90.0), start_frame: 2, path, curved: true, inherit: 1.0 }
  expect_caged_wand(wand, bounce)
}

fn expect_caged_wand(wand: Emitter, bounce: u8) {
  effect = Effect {
    frame_count: 9,
    frames_per_second: each(1.0, 1e6),
    steps_per_frame: 1,
    emitters: [wand],
    obstacles: cage(50.5).map(shape => Obstacle { shape, bounce: F32(bounce) / 255.0 }),
  }

  for track in tracks(effect) {
    expect track.all(point => point.x.abs() <= 50.5 and point.y.abs() <= 50.5)
  }
}

fn cage(outer: F32) -> List<Shape> {
  inner = F32(50.0)
  [
    :box(Point(-outer, -outer), Point(outer, -inner)),
    :box(Point(-outer, inner), Point(outer, outer)),
    :box(Point(-outer, -outer), Point(-inner, outer)),
    :box(Point(inner, -outer), Point(outer, outer)),
  ]
}

fn expect_caged(seed: u32, thickness: F32, bounce: u8, steps_per_frame: u8) {
  var dice = Dice(seed, is_wild: false)
  outer = 50.0 + thickness
  sides = cage(outer)
  effect = Effect {
    ..dice.effect(),
    steps_per_frame,
    emitters: [hail(seed, [F32(100.0), 1e4, 1e6][seed % 3], 90.0)],
    obstacles: sides.map(shape => Obstacle { shape, bounce: F32(bounce) / 255.0, friction: 0.1 }),
  }

  for track in tracks(effect) {
    expect track.all(point => max(point.x.abs(), point.y.abs()) <= outer)
  }
}

test "particles that slide down a wide hill are stopped by a post" {
  hill = Shape.circle(Point(-6000.0, 8000.0), 10_000.0)
  post = Shape.box(Point(0.0, -100.0), Point(20.0, 30.0))
  motion = Motion { speed: Between(0.0, 50.0), life: Between.exactly(9.0), flutter: 300.0 }
  effect = Effect {
    frame_count: 120,
    emitters: [Emitter { name: "a", count: 64, position: Point(-9.0, -20.0), motion }],
    obstacles: [hill, post].map(shape => Obstacle { shape, friction: 0.1 }),
  }

  for track in tracks(effect) { expect track.all(point => point.x < 0.01) }
}

// One side of a room. A particle has got out if it's more than `give` deep in `beyond`.
data Side { shape: Shape, beyond: Shape, give: F64 }

// A shape of any kind and size, whose surface is 50 from the middle of a room, and faces it.
fn side_of_room(edit rng: Rng, middle: Point, quarter_turns: Size) -> Side {
  facing = 90.0 * F32(quarter_turns)
  inward = compass[quarter_turns]
  surface = middle - inward * 50.0
  rounding = 0.000_01 * F64(middle.length() + 150.0)
  match rng.below(4) {
    0 => {
      wall = Shape.wall(surface, facing + F32(rng.float()) * 20.0 - 10.0)

      // The largest circle may round a particle a little way into it.
      Side { shape: wall, beyond: wall, give: 0.5 }
    }
    1 => {
      radius = F32(200.0 * 4000.0.pow(rng.float()))
      circle = Shape.circle(surface - inward * radius, radius)
      Side { shape: circle, beyond: circle, give: rounding + 0.000_02 * radius }
    }
    else => {
      thickness = max(F32(1e-8 * 1e10.pow(rng.float())), middle.length() * 1e-6 + 0.000_01)
      reach = inward.quarter_turn() * F32(150.0 * 5000.0.pow(rng.float() * F64(rng.below(2))))
      Side {
        shape: box_between(surface - reach, surface + reach - inward * thickness),
        beyond: :wall(surface, facing),
        give: min(F64(thickness), rounding + 0.000_01 * reach.length()),
      }
    }
  }
}

test "no particle gets out of a room, whatever its sides are made of" (seed: u32, bounce: u8) {
  var rng = random.new(seed), dice = Dice(seed, is_wild: false)
  middle = Point(0.6, -0.8) * [F32(0.0), 80.0, 1000.0, 100_000.0][rng.below(4)]
  sides = List.filled_by(4, turns => side_of_room(edit rng, middle, turns))
  top_speed = [F32(100.0), 100.0, 1e4, 1e6][rng.below(4)]
  effect = Effect {
    ..dice.effect(),
    emitters: [Emitter { ..hail(seed, top_speed, 70.0), position: middle }],
    obstacles: sides.map(side => {
      Obstacle { shape: side.shape, bounce: F32(bounce) / 255.0, friction: 0.1 }
    }),
  }

  for track in tracks(effect) {
    for side in sides {
      expect track.all(point => depth(side.beyond, point) < side.give)
    }
  }
}

// Fires weightless particles from near a point, and returns where they are two frames later. A step
// takes them `stride` units, give or take a few roundings.
fn volley(shape: Shape, from: Point, direction: F32, stride: F32, scatter: Point) -> List<Point> {
  motion = Motion {
    direction,
    spread: 0.0,
    speed: Between(stride * 29.999_97, stride * 30.000_03),
    drag: Between.exactly(0.0),
  }

  emitter = Emitter {
    name: "a",
    count: 512,
    position: from,
    width: scatter.x,
    height: scatter.y,
    motion,
  }

  effect = Effect {
    frame_count: 3,
    steps_per_frame: 1,
    gravity: Point {},
    emitters: [emitter],
    obstacles: [Obstacle { shape }],
  }

  played(effect)[2].layers[0].particles.map(particle => particle.position)
}

test "a long step that ends just at a surface doesn't get through it" {
  shape = each(Shape.box(Point(-1.0, 0.3), Point(1.0, 1.0)), :circle(Point(0.0, 1.3), 1.0))
  ends = volley(shape, Point(0.0, 0.3 - 1666.0), 180.0, 1666.0, Point(0.0, 0.001))
  expect ends.all(end => end.y < 0.31)
}

test "a long step doesn't slip in between the two faces at a corner" {
  box = Shape.box(Point {}, Point(1.0, 1.0))
  stride = 100.0 * F32(each(30..50))
  ends = volley(box, Point(-2000.0, -2000.0), 135.0, stride, Point(0.002, 0.002))
  expect ends.all(end => min(end.x, end.y) < 0.01)
}

test "a long step doesn't skip a tiny circle" {
  ends = volley(:circle(Point {}, 0.000_1), Point(-9000.0, 0.0), 90.0, 30_000.0, Point(99.0, 0.0))
  expect ends.all(end => end.x < 0.0)
}

test "a step of any length is stopped by a shape of any size that it's aimed at" (seed: u32) {
  var rng = random.new(seed)
  (size, distance) = (F32(1e-6 * 1e8.pow(rng.float())), F32(200.0 * 100.0.pow(rng.float())))
  top = size * F32(rng.float())
  stride = if rng.below(2) == 0 { distance } else { distance * F32(1.0 + 0.6 * rng.float()) }
  shape = each(
    Shape.circle(Point(0.0, top + size), size),
    :box(Point(-size, top), Point(size, top + size)),
    :box(Point(-1e5, top), Point(1e5, top + max(size, 0.001))),
  )

  ends = volley(shape, Point(0.0, top - distance), 180.0, stride, Point(0.0, distance * 1e-6))
  expect ends.all(end => end.y < top + 0.1 * size)
}

test "a step of any length is stopped by a corner that it's aimed at from any side" (seed: u32) {
  var rng = random.new(seed)
  distance = 200.0 * 100.0.pow(rng.float())
  size = F32(distance * 1e-4 * 100.0.pow(rng.float()))
  quarter_turns = rng.below(4)
  direction = F32(90 * quarter_turns + 20 + rng.below(50))
  angle = F64(direction).to_radians()
  ahead = Point(F32(angle.sin()), -F32(angle.cos()))

  // The corner is at the origin, and the box lies ahead of it.
  far = Point(size.copysign(ahead.x), size.copysign(ahead.y))
  box = box_between(Point {}, far)
  (stride, scatter) = (F32(distance * (1.0 + 0.6 * rng.float())), F32(distance * 1e-6))
  ends = volley(box, -ahead * F32(distance), direction, stride, Point(scatter, scatter))
  expect ends.all(end => min(end.x / far.x, end.y / far.y) < 0.1)
}

test "no particle gets out of a cage of tiles, however their edges line up" (
  seed: u32,
  bounce: u8,
) {
  var rng = random.new(seed), dice = Dice(seed, is_wild: false)
  outer = 50.0 + [F32(0.000_01), 0.000_1, 0.001, 0.01, 20.0][rng.below(5)]
  var tiles = List<Shape>()
  for outward in compass {
    // A side may run into a corner, or only touch the next side at a point.
    cuts = [-[50.0, outer][rng.below(2)], F32(rng.below(99) - 49), [50.0, outer][rng.below(2)]]
    along = outward.quarter_turn()
    for at in 0..2 {
      tiles.push(
        box_between(outward * 50.0 + along * cuts[at], outward * outer + along * cuts[at + 1])
      )
    }
  }

  rng.shuffle(edit tiles)
  effect = Effect {
    ..dice.effect(),
    emitters: [hail(seed, [F32(100.0), 1e4, 1e6][rng.below(3)], 90.0)],
    obstacles: tiles.map(shape => Obstacle { shape, bounce: F32(bounce) / 255.0, friction: 0.1 }),
  }

  for track in tracks(effect) {
    expect track.all(point => max(point.x.abs(), point.y.abs()) <= outer)
  }
}

// A side of a room that's 100 wide. A box may run into a corner, or only touch the next side there.
fn square_side(edit rng: Rng, middle: Point, quarter_turns: Size) -> Shape {
  inward = compass[quarter_turns]
  surface = middle - inward * 50.0
  if rng.below(4) == 0 { return :wall(surface, 90.0 * F32(quarter_turns)) }
  thickness = [F32(0.001), 0.02, 2.0, 20.0][rng.below(4)]
  ends = List.filled_by(2, _ => [50.0, 50.0 + thickness, 5000.0][rng.below(3)])
  along = inward.quarter_turn()
  box_between(surface - along * ends[0], surface + along * ends[1] - inward * thickness)
}

// A shape that stands against one of that room's sides and reaches the next, or is sunk in the next
// and flush with it, give or take a hair. It keeps clear of the room's middle.
fn furniture(edit rng: Rng, middle: Point) -> Shape {
  quarter_turns = rng.below(4)
  (inward, way) = (compass[quarter_turns], F32(2 * rng.below(2) - 1))
  along = inward.quarter_turn() * way
  hair = [F32(0.0), 0.0, 0.000_01, 0.001, 0.005][rng.below(5)] * F32(2 * rng.below(2) - 1)
  corner = middle - inward * 50.0 + along * (50.0 + hair)
  size = F32(1 + rng.below(35))
  match rng.below(6) {
    0 => box_between(corner, corner + (inward - along) * size)
    1 => box_between(corner, corner + (inward + along) * size)
    2 => :wall(corner, 90.0 * F32(quarter_turns) + way * size)
    else => :circle(corner - along * size, size)
  }
}

// How far a particle may be put from where it touched a shape. It grows with a box's coordinates.
fn rounding_at(shape: Shape) -> F64 {
  :box(low, high) = shape else return 0.01
  max(0.01, 0.000_01 * F64(max(low.length(), high.length())))
}

test "no obstacle that's added to a room opens a hole in it" (seed: u32, bounce: u8) {
  var rng = random.new(seed)
  middle = [Point {}, Point(50.0, -50.0), Point(800.0, 650.0)][rng.below(3)]
  var shapes = List.filled_by(4, turns => square_side(edit rng, middle, turns))
  shapes.append(List.filled_by(1 + rng.below(4), _ => furniture(edit rng, middle)))
  rng.shuffle(edit shapes)

  // The two emitters' particles fall into opposite corners, or onto opposite sides.
  motion = Motion { life: Between.exactly(9.0), flutter: 100.0 }
  emitter = Emitter { name: "down", seed, count: 16, position: middle, motion }
  effect = Effect {
    frame_count: 40,
    gravity: compass[rng.below(4)] * 600.0 + compass[rng.below(4)] * 400.0,
    emitters: [
      emitter,
      Emitter { ..emitter, name: "up", motion: Motion { ..motion, weight: -1.0 } },
    ],
    obstacles: shapes.map(shape => Obstacle { shape, bounce: F32(bounce) / 255.0, friction: 0.1 }),
  }

  room = box_between(middle - 50.0, middle + 50.0)
  give = shapes.map(rounding_at).max() else 0.0
  for track in tracks(effect) { expect track.all(point => depth(room, point) > -give) }
}

test "no particle is pressed through a corner, however its two boxes overlap" (seed: u32) {
  var rng = random.new(seed)
  corner = [Point {}, Point(50.0, 50.0), Point(800.0, 700.0)][rng.below(3)]
  first = rng.below(4)
  ways = [compass[first], compass[(first + 1) % 4]]
  boxes = List.filled_by(2, nth => {
    (outward, along) = (ways[nth], ways[1 - nth])
    length = F32(60.0 * 200.0.pow(rng.float()))
    overlap = length * 0.000_01 * F32(rng.float()) * F32(rng.below(2))
    thickness = F32(0.01 * 2000.0.pow(rng.float()))
    box_between(corner - along * length, corner + along * overlap + outward * thickness)
  })

  bounce = F32(rng.float())

  // These keep the particles from going around the boxes' other ends.
  walls = List.filled_by(2, nth => Shape.wall(corner - ways[nth] * 50.0, 90.0 * F32(first + nth)))
  motion = Motion { speed: Between(0.0, 10.0), life: Between.exactly(9.0), flutter: 600.0 }
  effect = Effect {
    frame_count: 60,
    gravity: ways[0] * 600.0 + ways[1] * 400.0,
    emitters: [
      Emitter { name: "a", seed, count: 64, position: corner - ways[0] - ways[1], motion },
    ],
    obstacles: (boxes + walls).map(shape => Obstacle { shape, bounce, friction: 0.3 }),
  }

  for track in tracks(effect) {
    expect track.all(point => ways.all(way => way.dot(point - corner) < 0.1))
  }
}

test "no particle slides into a row of uneven tiles, whatever hairlines lie across them" (
  seed: u32,
) {
  var rng = random.new(seed)
  down = compass[rng.below(4)]
  ahead = down.quarter_turn() * F32(2 * rng.below(2) - 1)
  start = [Point {}, Point(800.0, 700.0), Point(-4000.0, 100.0)][rng.below(3)]
  rounding = 0.000_001 * (start.length() + 50.0)
  levels = List.filled_by(4, _ => start + down * (rounding * F32(rng.below(4))))
  tiles = List.filled_by(4, nth => {
    box_between(
      levels[nth] + ahead * F32(20 * nth),
      start + ahead * F32(20 * nth + 20) + down * 20.0,
    )
  })

  hairlines = List.filled_by(rng.below(3), _ => {
    corner = levels[rng.below(4)] + ahead * F32(10 * rng.below(8))
    box_between(corner, corner + ahead * 10.0 - down * (rounding * F32(1 + rng.below(20))))
  })

  motion = Motion { speed: Between(0.0, 10.0), life: Between.exactly(9.0) }
  effect = Effect {
    frame_count: 30,
    gravity: down * 600.0,
    wind: [Keyframe(0, ahead * 100.0)],
    emitters: [
      Emitter { name: "a", seed, count: 16, position: start + ahead * 5.0 - down, motion },
    ],
    obstacles: (tiles + hairlines).map(shape => Obstacle { shape, friction: 0.0 }),
  }

  for track in tracks(effect) {
    for tile in tiles { expect track.all(point => depth(tile, point) < 0.1) }
  }
}

test "no particle skims into a box whose top is flush with its neighbor, give or take rounding" (
  seed: u32,
) {
  var rng = random.new(seed)
  quarter_turns = rng.below(4)
  (above, way) = (compass[quarter_turns], F32(2 * rng.below(2) - 1))
  ahead = above.quarter_turn() * way
  corner = [Point {}, Point(800.0, 700.0), Point(-4000.0, 100.0)][rng.below(3)]
  box = box_between(corner, corner + ahead * 300.0 - above * 50.0)

  // The neighbor is level, or falls toward the box by up to ten degrees.
  joint = corner - above * (0.000_001 * (corner.length() + 300.0) * F32(rng.float()))
  tilt = 10.0 * 0.001.pow(rng.float())
  outward = above * F32(tilt.to_radians().cos()) + ahead * F32(tilt.to_radians().sin())
  neighbor = each(
    box_between(joint, joint - ahead * 300.0 - above * 50.0),
    Shape.wall(joint, 90.0 * F32(quarter_turns) + F32(tilt) * way),
    Shape.circle(joint - outward * 3000.0, 3000.0),
  )

  // They're thrown at a shallow angle, to land all around the joint.
  motion = Motion {
    direction: 90.0 * F32(quarter_turns) + 90.0 * way,
    spread: 0.0,
    speed: Between(300.0, 1500.0),
    drag: Between.exactly(0.0),
  }

  position = joint - ahead * 20.0 + above * F32(20.0 * tilt.to_radians().tan() + 0.1)
  effect = Effect {
    frame_count: 6,
    gravity: above * -600.0,
    emitters: [Emitter { name: "a", seed, count: 256, position, motion }],
    obstacles: [box, neighbor].map(shape => Obstacle { shape, bounce: 0.0, friction: 0.0 }),
  }

  for track in tracks(effect) { expect track.all(point => depth(box, point) < 0.1) }
}
