// No particle that's born in the open passes through an obstacle, whatever other obstacles touch
// it. solidity.tests has the other half of that rule.
import particles { Between, Effect, Emitter, Keyframe, Motion, Obstacle, Point, Shape }
import random { Rng }
import ./dice { Dice }
import ./helpers { box_between, compass, frame_at, is_near, places, played }
import ./scenes {
  any_ground, any_way, breeze, crate, crowd, depth, hail, lasting, rightward, tracks,
}

test "a ball at the foot of a post lets nothing through the post" {
  post = Shape.box(Point(800.0, 0.0), Point(802.0, 700.0))
  ball = Shape.circle(Point(800.0, 650.0), 50.0)
  motion = Motion { life: Between.exactly(10.0) }
  for frame in played(
    crowd(120, Point(640.0, 600.0), motion, [:floor(700.0), post, ball], breeze)
  ) {
    expect places(frame).count(place => place.x > 800.01) == 0
  }
}

test "nothing gets into a log with round ends" {
  shapes: List<Shape> = [
    :floor(700.0),
    :box(Point(800.0, 600.0), Point(1000.0, 700.0)),
    :circle(Point(800.0, 650.0), 50.0),
    :circle(Point(1000.0, 650.0), 50.0),
  ]

  motion = Motion { ..rightward, life: Between.exactly(10.0) }
  for frame in played(crowd(120, Point(640.0, 690.0), motion, shapes, breeze)) {
    expect places(frame).count(place => 800.01 < place.x < 999.99 and place.y > 600.01) == 0
  }
}

test "a long box doesn't pull a particle out through the corner where a short one touches it" {
  shapes: List<Shape> = [
    :box(Point(-500.0, 0.0), Point(0.0, 20.0)),
    :box(Point(0.0, -2000.0), Point(20.0, 0.015)),
    :wall(Point(-50.0, 0.0), 90.0),
  ]

  motion = Motion { ..any_way, speed: Between(0.0, 10.0), flutter: 600.0 }
  var effect = crowd(60, Point(-1.0, -1.0), motion, shapes, breeze)
  for edit obstacle in effect.obstacles { obstacle.bounce = 0.9 }
  for frame in played(effect) { expect places(frame).count(place => place.y > 0.1) == 0 }
}

test "particles don't slide into a tile that's a rounding higher, if a hairline lies across it" {
  shapes: List<Shape> = [
    :box(Point(600.0, 700.0), Point(800.0, 720.0)),
    :box(Point(800.0, 699.999), Point(1000.0, 720.0)),
    :box(Point(900.0, 699.99), Point(950.0, 700.0)),
  ]

  for frame in played(crowd(120, Point(780.0, 700.0), rightward, shapes, breeze)) {
    expect places(frame).count(place => 800.01 < place.x < 999.99 and place.y > 700.01) == 0
  }
}

test "particles slide from a gentle ramp onto a box that's a rounding higher, and not into it" {
  shapes: List<Shape> = [
    :wall(Point(800.0, 700.001), 1.0),
    :box(Point(800.0, 700.0), Point(2000.0, 800.0)),
  ]

  effect = Effect {
    ..crowd(31, Point(780.0, 695.0), rightward, wind: breeze),
    obstacles: shapes.map(shape => Obstacle { shape, bounce: 0.0, friction: 0.0 }),
  }

  expect places(frame_at(effect, 30)).count(end => end.x > 900.0 and end.y <= 700.01) == 1000
}

test "a box on the ground keeps out particles that are born outside it" {
  for frame in played(crowd(300, Point(300.0, 690.0), rightward, [any_ground(), crate], breeze)) {
    expect places(frame).count(place => place.x > 500.01) == 0
  }
}

test "particles that slide down a wide hill are stopped by a post" {
  hill = Shape.circle(Point(-6000.0, 8000.0), 10_000.0)
  post = Shape.box(Point(0.0, -100.0), Point(20.0, 30.0))
  motion = Motion { speed: Between(0.0, 50.0), life: Between.exactly(9.0), flutter: 300.0 }
  effect = Effect {
    frame_count: 120,
    emitters: [Emitter { name: "a", count: 64, position: Point(-9.0, -20.0), motion }],
    obstacles: [hill, post].map(shape => Obstacle { shape, friction: 0.1 }),
  }

  for track in tracks(effect) { expect track.all(point => point.x < 0.01) }
}

// Where a thousand particles are, ten seconds after they're dropped between two icy circles whose
// centers are 100 apart.
fn between_circles(radius: F32) -> List<Point> {
  motion = Motion {
    ..lasting,
    spread: 0.0,
    speed: Between.exactly(0.0),
    drag: Between.exactly(0.0),
  }

  var effect = crowd(301, Point(0.0, -60.0), motion)
  effect.emitters[0].width = 40.0
  effect.obstacles =
    [F32(-50.0), 50.0].map(x => Obstacle { shape: :circle(Point(x, 0.0), radius), friction: 0.0 })
  places(frame_at(effect, 300))
}

test "circles that only touch don't seal their gap, and a slight overlap does" {
  expect between_circles(50.0).count(place => place.y > 50.0) == 1000
  expect between_circles(50.5).count(place => place.y.is_near(-7.09, 0.01)) == 1000
}

test "nothing leaks out of a funnel, or into the ball and box that are wedged in it" (
  seed: u64,
  bounce: u8,
  speed: u16,
) {
  motion = Motion { speed: Between(0.0, F32(speed)), life: Between.exactly(9.0), flutter: 900.0 }
  shapes: List<Shape> = [
    :wall(Point(500.0, 500.0), 60.0),
    :wall(Point(500.0, 500.0), -60.0),
    :circle(Point(470.0, 450.0), 20.0),
    :box(Point(515.0, 440.0), Point(560.0, 450.0)),
  ]

  effect = Effect {
    frame_count: 60,
    emitters: [
      Emitter { name: "hail", seed, count: 48, position: Point(500.0, 400.0), width: 90.0, motion },
    ],
    obstacles: shapes.map(shape => Obstacle { shape, bounce: F32(bounce) / 255.0, friction: 0.1 }),
  }

  for frame in played(effect) {
    for particle in frame.layers[0].particles {
      Point { x, y } = particle.position
      expect (500.0 - y) * 0.5 - (x - 500.0).abs() * 0.8660254 > -0.01
      expect not is_near(particle.position, Point(470.0, 450.0), 19.99)
      expect not (515.01 < x < 559.99 and 440.01 < y < 449.99)
    }
  }
}

// One side of a room. A particle has got out if it's more than `give` deep in `beyond`.
data Side { shape: Shape, beyond: Shape, give: F64 }

// A shape of any kind and size, whose surface is 50 from the middle of a room, and faces it.
fn side_of_room(edit rng: Rng, middle: Point, quarter_turns: Size) -> Side {
  facing = 90.0 * F32(quarter_turns)
  inward = compass[quarter_turns]
  surface = middle - inward * 50.0
  rounding = 0.000_01 * F64(middle.length() + 150.0)
  match rng.below(4) {
    0 => {
      wall = Shape.wall(surface, facing + F32(rng.float()) * 20.0 - 10.0)

      // The largest circle may round a particle a little way into it.
      Side { shape: wall, beyond: wall, give: 0.5 }
    }
    1 => {
      radius = F32(200.0 * 4000.0.pow(rng.float()))
      circle = Shape.circle(surface - inward * radius, radius)
      Side { shape: circle, beyond: circle, give: rounding + 0.000_02 * radius }
    }
    else => {
      thickness = max(F32(1e-8 * 1e10.pow(rng.float())), middle.length() * 1e-6 + 0.000_01)
      reach = inward.quarter_turn() * F32(150.0 * 5000.0.pow(rng.float() * F64(rng.below(2))))
      Side {
        shape: box_between(surface - reach, surface + reach - inward * thickness),
        beyond: :wall(surface, facing),
        give: min(F64(thickness), rounding + 0.000_01 * reach.length()),
      }
    }
  }
}

test "no particle gets out of a room, whatever its sides are made of" (seed: u32, bounce: u8) {
  var rng = random.new(seed), dice = Dice(seed, is_wild: false)
  middle = Point(0.6, -0.8) * [F32(0.0), 80.0, 1000.0, 100_000.0][rng.below(4)]
  sides = List.filled_by(4, turns => side_of_room(edit rng, middle, turns))
  top_speed = [F32(100.0), 100.0, 1e4, 1e6][rng.below(4)]
  effect = Effect {
    ..dice.effect(),
    emitters: [Emitter { ..hail(seed, top_speed, 70.0), position: middle }],
    obstacles: sides.map(side => {
      Obstacle { shape: side.shape, bounce: F32(bounce) / 255.0, friction: 0.1 }
    }),
  }

  for track in tracks(effect) {
    for side in sides {
      expect track.all(point => depth(side.beyond, point) < side.give)
    }
  }
}

test "no particle gets out of a cage of tiles, however their edges line up" (
  seed: u32,
  bounce: u8,
) {
  var rng = random.new(seed), dice = Dice(seed, is_wild: false)
  outer = 50.0 + [F32(0.000_01), 0.000_1, 0.001, 0.01, 20.0][rng.below(5)]
  var tiles = List<Shape>()
  for outward in compass {
    // A side may run into a corner, or only touch the next side at a point.
    cuts = [-[50.0, outer][rng.below(2)], F32(rng.below(99) - 49), [50.0, outer][rng.below(2)]]
    along = outward.quarter_turn()
    for at in 0..2 {
      tiles.push(
        box_between(outward * 50.0 + along * cuts[at], outward * outer + along * cuts[at + 1])
      )
    }
  }

  rng.shuffle(edit tiles)
  effect = Effect {
    ..dice.effect(),
    emitters: [hail(seed, [F32(100.0), 1e4, 1e6][rng.below(3)], 90.0)],
    obstacles: tiles.map(shape => Obstacle { shape, bounce: F32(bounce) / 255.0, friction: 0.1 }),
  }

  for track in tracks(effect) {
    expect track.all(point => max(point.x.abs(), point.y.abs()) <= outer)
  }
}

// A side of a room that's 100 wide. A box may run into a corner, or only touch the next side there.
fn square_side(edit rng: Rng, middle: Point, quarter_turns: Size) -> Shape {
  inward = compass[quarter_turns]
  surface = middle - inward * 50.0
  if rng.below(4) == 0 { return :wall(surface, 90.0 * F32(quarter_turns)) }
  thickness = [F32(0.001), 0.02, 2.0, 20.0][rng.below(4)]
  ends = List.filled_by(2, _ => [50.0, 50.0 + thickness, 5000.0][rng.below(3)])
  along = inward.quarter_turn()
  box_between(surface - along * ends[0], surface + along * ends[1] - inward * thickness)
}

// A shape that stands against one of that room's sides and reaches the next, or is sunk in the next
// and flush with it, give or take a hair. It keeps clear of the room's middle.
fn furniture(edit rng: Rng, middle: Point) -> Shape {
  quarter_turns = rng.below(4)
  (inward, way) = (compass[quarter_turns], F32(2 * rng.below(2) - 1))
  along = inward.quarter_turn() * way
  hair = [F32(0.0), 0.0, 0.000_01, 0.001, 0.005][rng.below(5)] * F32(2 * rng.below(2) - 1)
  corner = middle - inward * 50.0 + along * (50.0 + hair)
  size = F32(1 + rng.below(35))
  match rng.below(6) {
    0 => box_between(corner, corner + (inward - along) * size)
    1 => box_between(corner, corner + (inward + along) * size)
    2 => :wall(corner, 90.0 * F32(quarter_turns) + way * size)
    else => :circle(corner - along * size, size)
  }
}

// How far a particle may be put from where it touched a shape. It grows with a box's coordinates.
fn rounding_at(shape: Shape) -> F64 {
  :box(low, high) = shape else return 0.01
  max(0.01, 0.000_01 * F64(max(low.length(), high.length())))
}

test "no obstacle that's added to a room opens a hole in it" (seed: u32, bounce: u8) {
  var rng = random.new(seed)
  middle = [Point {}, Point(50.0, -50.0), Point(800.0, 650.0)][rng.below(3)]
  var shapes = List.filled_by(4, turns => square_side(edit rng, middle, turns))
  shapes.append(List.filled_by(1 + rng.below(4), _ => furniture(edit rng, middle)))
  rng.shuffle(edit shapes)

  // The two emitters' particles fall into opposite corners, or onto opposite sides.
  motion = Motion { life: Between.exactly(9.0), flutter: 100.0 }
  emitter = Emitter { name: "down", seed, count: 16, position: middle, motion }
  effect = Effect {
    frame_count: 40,
    gravity: compass[rng.below(4)] * 600.0 + compass[rng.below(4)] * 400.0,
    emitters: [
      emitter,
      Emitter { ..emitter, name: "up", motion: Motion { ..motion, weight: -1.0 } },
    ],
    obstacles: shapes.map(shape => Obstacle { shape, bounce: F32(bounce) / 255.0, friction: 0.1 }),
  }

  room = box_between(middle - 50.0, middle + 50.0)
  give = shapes.map(rounding_at).max() else 0.0
  for track in tracks(effect) { expect track.all(point => depth(room, point) > -give) }
}

test "no particle is pressed through a corner, however its two boxes overlap" (seed: u32) {
  var rng = random.new(seed)
  corner = [Point {}, Point(50.0, 50.0), Point(800.0, 700.0)][rng.below(3)]
  first = rng.below(4)
  ways = [compass[first], compass[(first + 1) % 4]]
  boxes = List.filled_by(2, nth => {
    (outward, along) = (ways[nth], ways[1 - nth])
    length = F32(60.0 * 200.0.pow(rng.float()))
    overlap = length * 0.000_01 * F32(rng.float()) * F32(rng.below(2))
    thickness = F32(0.01 * 2000.0.pow(rng.float()))
    box_between(corner - along * length, corner + along * overlap + outward * thickness)
  })

  bounce = F32(rng.float())

  // These keep the particles from going around the boxes' other ends.
  walls = List.filled_by(2, nth => Shape.wall(corner - ways[nth] * 50.0, 90.0 * F32(first + nth)))
  motion = Motion { speed: Between(0.0, 10.0), life: Between.exactly(9.0), flutter: 600.0 }
  effect = Effect {
    frame_count: 60,
    gravity: ways[0] * 600.0 + ways[1] * 400.0,
    emitters: [
      Emitter { name: "a", seed, count: 64, position: corner - ways[0] - ways[1], motion },
    ],
    obstacles: (boxes + walls).map(shape => Obstacle { shape, bounce, friction: 0.3 }),
  }

  for track in tracks(effect) {
    expect track.all(point => ways.all(way => way.dot(point - corner) < 0.1))
  }
}

test "no particle slides into a row of uneven tiles, whatever hairlines lie across them" (
  seed: u32,
) {
  var rng = random.new(seed)
  down = compass[rng.below(4)]
  ahead = down.quarter_turn() * F32(2 * rng.below(2) - 1)
  start = [Point {}, Point(800.0, 700.0), Point(-4000.0, 100.0)][rng.below(3)]
  rounding = 0.000_001 * (start.length() + 50.0)
  levels = List.filled_by(4, _ => start + down * (rounding * F32(rng.below(4))))
  tiles = List.filled_by(4, nth => {
    box_between(
      levels[nth] + ahead * F32(20 * nth),
      start + ahead * F32(20 * nth + 20) + down * 20.0,
    )
  })

  hairlines = List.filled_by(rng.below(3), _ => {
    corner = levels[rng.below(4)] + ahead * F32(10 * rng.below(8))
    box_between(corner, corner + ahead * 10.0 - down * (rounding * F32(1 + rng.below(20))))
  })

  motion = Motion { speed: Between(0.0, 10.0), life: Between.exactly(9.0) }
  effect = Effect {
    frame_count: 30,
    gravity: down * 600.0,
    wind: [Keyframe(0, ahead * 100.0)],
    emitters: [
      Emitter { name: "a", seed, count: 16, position: start + ahead * 5.0 - down, motion },
    ],
    obstacles: (tiles + hairlines).map(shape => Obstacle { shape, friction: 0.0 }),
  }

  for track in tracks(effect) {
    for tile in tiles { expect track.all(point => depth(tile, point) < 0.1) }
  }
}

test "no particle skims into a box whose top is flush with its neighbor, give or take rounding" (
  seed: u32,
) {
  var rng = random.new(seed)
  quarter_turns = rng.below(4)
  (above, way) = (compass[quarter_turns], F32(2 * rng.below(2) - 1))
  ahead = above.quarter_turn() * way
  corner = [Point {}, Point(800.0, 700.0), Point(-4000.0, 100.0)][rng.below(3)]
  box = box_between(corner, corner + ahead * 300.0 - above * 50.0)

  // The neighbor is level, or falls toward the box by up to ten degrees.
  joint = corner - above * (0.000_001 * (corner.length() + 300.0) * F32(rng.float()))
  tilt = 10.0 * 0.001.pow(rng.float())
  outward = above * F32(tilt.to_radians().cos()) + ahead * F32(tilt.to_radians().sin())
  neighbor = each(
    box_between(joint, joint - ahead * 300.0 - above * 50.0),
    Shape.wall(joint, 90.0 * F32(quarter_turns) + F32(tilt) * way),
    Shape.circle(joint - outward * 3000.0, 3000.0),
  )

  // They're thrown at a shallow angle, to land all around the joint.
  motion = Motion {
    direction: 90.0 * F32(quarter_turns) + 90.0 * way,
    spread: 0.0,
    speed: Between(300.0, 1500.0),
    drag: Between.exactly(0.0),
  }

  position = joint - ahead * 20.0 + above * F32(20.0 * tilt.to_radians().tan() + 0.1)
  effect = Effect {
    frame_count: 6,
    gravity: above * -600.0,
    emitters: [Emitter { name: "a", seed, count: 256, position, motion }],
    obstacles: [box, neighbor].map(shape => Obstacle { shape, bounce: 0.0, friction: 0.0 }),
  }

  for track in tracks(effect) { expect track.all(point => depth(box, point) < 0.1) }
}
