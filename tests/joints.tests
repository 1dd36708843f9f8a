// What particles do where one obstacle touches another.
import particles { Between, Effect, Emitter, Keyframe, Motion, Obstacle, Point, Shape }
import random { Rng }
import ./helpers {
  box_between, compass, frame_at, is_near, obstacles_of, one_throw, places, played, track,
}
import ./scenes { any_way, breeze, crate, crowd, rightward }

test "a ball at the foot of a post lets nothing through the post" {
  post = Shape.box(Point(800.0, 0.0), Point(802.0, 700.0))
  ball = Shape.circle(Point(800.0, 650.0), 50.0)
  motion = Motion { life: Between.exactly(10.0) }
  for frame in played(
    crowd(120, Point(640.0, 600.0), motion, [:floor(700.0), post, ball], breeze)
  ) {
    expect places(frame).count(place => place.x > 800.01) == 0
  }
}

test "nothing gets into a log with round ends" {
  shapes: List<Shape> = [
    :floor(700.0),
    :box(Point(800.0, 600.0), Point(1000.0, 700.0)),
    :circle(Point(800.0, 650.0), 50.0),
    :circle(Point(1000.0, 650.0), 50.0),
  ]

  motion = Motion { ..rightward, life: Between.exactly(10.0) }
  for frame in played(crowd(120, Point(640.0, 690.0), motion, shapes, breeze)) {
    expect places(frame).count(place => 800.01 < place.x < 999.99 and place.y > 600.01) == 0
  }
}

test "a long box doesn't pull a particle out through the corner where a short one touches it" {
  shapes: List<Shape> = [
    :box(Point(-500.0, 0.0), Point(0.0, 20.0)),
    :box(Point(0.0, -2000.0), Point(20.0, 0.015)),
    :wall(Point(-50.0, 0.0), 90.0),
  ]

  motion = Motion { ..any_way, speed: Between(0.0, 10.0), flutter: 600.0 }
  var effect = crowd(60, Point(-1.0, -1.0), motion, shapes, breeze)
  for edit obstacle in effect.obstacles { obstacle.bounce = 0.9 }
  for frame in played(effect) { expect places(frame).count(place => place.y > 0.1) == 0 }
}

test "particles don't slide into a tile that's a rounding higher, if a hairline lies across it" {
  shapes: List<Shape> = [
    :box(Point(600.0, 700.0), Point(800.0, 720.0)),
    :box(Point(800.0, 699.999), Point(1000.0, 720.0)),
    :box(Point(900.0, 699.99), Point(950.0, 700.0)),
  ]

  for frame in played(crowd(120, Point(780.0, 700.0), rightward, shapes, breeze)) {
    expect places(frame).count(place => 800.01 < place.x < 999.99 and place.y > 700.01) == 0
  }
}

test "particles slide from a gentle ramp onto a box that's a rounding higher, and not into it" {
  shapes: List<Shape> = [
    :wall(Point(800.0, 700.001), 1.0),
    :box(Point(800.0, 700.0), Point(2000.0, 800.0)),
  ]

  effect = Effect {
    ..crowd(31, Point(780.0, 695.0), rightward, wind: breeze),
    obstacles: shapes.map(shape => Obstacle { shape, bounce: 0.0, friction: 0.0 }),
  }

  expect places(frame_at(effect, 30)).count(end => end.x > 900.0 and end.y <= 700.01) == 1000
}

fn any_ground() -> Shape {
  each(Shape.floor(700.0), :box(Point(-5000.0, 700.0), Point(50_000.0, 800.0)))
}

test "particles that are born in a box on the ground blow out of it" {
  frames = played(crowd(300, Point(640.0, 650.0), any_way, [any_ground(), crate], breeze))
  expect places(frames[150]).count(place => place.x > 781.0 and place.y <= 700.01) == 1000
}

test "particles leave a box that stands on a hairline, or on a plinth that ends where it does" {
  ground = each(
    Shape.box(Point(0.0, 700.0), Point(9000.0, 700.001)),
    :box(Point(500.0, 700.0), Point(780.0, 750.0)),
  )

  frame = frame_at(crowd(151, Point(640.0, 650.0), any_way, [ground, crate], breeze), 150)
  expect places(frame).count(place => place.x > 781.0) == 1000
}

test "particles leave a box that's a hair above a row of tiles" {
  tiles = List.filled_by(300, nth => {
    corner = Point(F32(nth) * 6.4, 700.0)
    Shape.box(corner, corner + 6.4)
  })

  raised = Shape.box(Point(500.0, 600.0), Point(780.0, 699.99))
  frame = frame_at(crowd(151, Point(640.0, 650.0), any_way, tiles + [raised], breeze), 150)
  expect places(frame).count(place => place.x > 781.0) == 1000
}

test "particles that are born in the ground stay out of a box on it" {
  slab = Shape.box(Point(0.0, 700.0), Point(2000.0, 800.0))
  effect = crowd(60, Point(400.0, 750.0), Motion { ..any_way, weight: -0.5 }, [slab, crate], breeze)
  for frame in played(effect) {
    expect places(frame).count(place => 500.01 < place.x < 779.99 and 600.01 < place.y < 699.99)
      == 0
  }
}

test "a box on the ground keeps out particles that are born outside it" {
  for frame in played(crowd(300, Point(300.0, 690.0), rightward, [any_ground(), crate], breeze)) {
    expect places(frame).count(place => place.x > 500.01) == 0
  }
}

// Some ground whose surface goes through `foot`, and is a wall, a slab or a row of tiles.
fn ground_at(edit rng: Rng, foot: Point, quarter_turns: Size, scale: F32) -> List<Shape> {
  (above, along) = (compass[quarter_turns], compass[quarter_turns].quarter_turn() * scale)
  below = above * scale * -[F32(0.5), 30.0][rng.below(2)]
  match rng.below(3) {
    0 => [:wall(foot, 90.0 * F32(quarter_turns))]
    1 => [box_between(foot - along * 9000.0, foot + along * 9000.0 + below)]
    else => List.filled_by(40, nth => {
      box_between(foot + along * F32(50 * nth - 1000), foot + along * F32(50 * nth - 950) + below)
    })
  }
}

test "a particle that's born in a box moves as if it weren't there, whatever it stands on" (
  seed: u32,
) {
  var rng = random.new(seed)
  quarter_turns = rng.below(4)
  scale = [F32(1.0), 0.015_625][rng.below(2)]
  above = compass[quarter_turns] * scale
  ahead = above.quarter_turn() * F32(2 * rng.below(2) - 1)
  foot = [Point {}, Point(640.0, 700.0)][rng.below(2)] * scale

  // The box may be a rounding or two off the ground, or into it.
  hair = above * 0.000_06 * F32(rng.below(5) - 2)
  home = box_between(foot - ahead * 100.0 + hair, foot + ahead * 100.0 + above * 200.0)
  var others = ground_at(edit rng, foot, quarter_turns, scale)

  // Another box may stand in the way, right beside the first or further on.
  stop = foot + ahead * [F32(100.0), 160.0, 9e4][rng.below(3)]
  others.push(box_between(stop, stop + ahead * 50.0 + above * 200.0))

  motion = Motion { ..any_way, speed: Between(0.0, 100.0 * scale), drag: Between.exactly(2.0) }
  position = foot + above * [F32(0.0), 20.0][rng.below(2)]
  bounce = F32(rng.float()) * 0.6
  ends = [others, others + [home]].map(shapes => {
    var shuffled = shapes
    rng.shuffle(edit shuffled)
    places(
      frame_at(
        Effect {
          frame_count: 61,
          gravity: above * -600.0,
          wind: [Keyframe(0, ahead * 300.0)],
          emitters: [Emitter { name: "a", seed, count: 64, position, motion }],
          obstacles: shuffled.map(shape => Obstacle { shape, bounce, friction: 0.0 }),
        },
        60,
      )
    )
  })

  // Only how far each has gone is compared, since the least change can shift a hop.
  for nth, end in ends[1] {
    expect ahead.dot(end - ends[0][nth]).abs() < 5.0 * scale * scale
    expect above.dot(end - foot) > -0.01 * scale * scale
  }
}

// Where particles are after sliding for seven seconds on a row of icy tiles, from half its start.
fn after_tiles(count: Size, start: F32, size: F32, gravity: F32, speed: F32) -> List<Point> {
  motion = Motion { ..rightward, speed: Between(speed, 2.0 * speed), drag: Between.exactly(0.0) }
  effect = Effect {
    ..crowd(211, Point(start / 2.0, 0.0), motion),
    gravity: Point(0.0, gravity),
    obstacles: List.filled_by(count, nth => {
      x = start + F32(nth) * size
      Obstacle { shape: :box(Point(x, 0.0), Point(x + size, size)), friction: 0.0 }
    }),
  }

  places(frame_at(effect, 210))
}

test "particles slide over level tiles near the origin, in pixels" {
  ends = after_tiles(300, start: -960.0, size: 6.4, gravity: 600.0, speed: 100.0)
  expect ends.count(end => 219.0 < end.x < 921.0 and end.y.abs() <= 0.01) == 1000
}

test "particles slide over level tiles near the origin, in meters" {
  ends = after_tiles(200, start: -10.0, size: 0.1, gravity: 9.8, speed: 1.0)
  expect ends.count(end => 1.99 < end.x < 9.01 and end.y.abs() <= 0.000_1) == 1000
}

// A line for tiles of any size, from meters to pixels, which faces any way.
data Row { middle: Point, above: Point, ahead: Point, size: F32, seed: u32 }

fn Row.new(edit rng: Rng, seed: u32) -> Row {
  above = compass[rng.below(4)]
  size = F32(0.05 * 1000.0.pow(rng.float()))
  middle =
    Point(F32(rng.float()), F32(rng.float())) * size * [F32(0.0), 0.0, 3.0, 5000.0][rng.below(4)]
  Row { middle, above, ahead: above.quarter_turn() * F32(2 * rng.below(2) - 1), size, seed }
}

// Tiles that are laid as a caller would, by adding up in 32 bits from one end.
fn Row.tiles(self, count: Size, thickness: F32) -> List<Shape> {
  first = @middle - @ahead * (@size * F32(count / 2))
  List.filled_by(count, nth => {
    corner = first + @ahead * (F32(nth) * @size)
    box_between(corner, corner + @ahead * @size - @above * (@size * thickness))
  })
}

// Where particles are after a second on some ice. They start from `from`, at up to `speed` tiles a
// second along the row.
fn Row.ends(self, shapes: [Shape], from: Point, speed: F32) -> List<Point> {
  motion = Motion {
    ..rightward,
    direction: 90.0 * F32(compass.find(@ahead) else panic("a row is upright or level")),
    speed: Between(0.0, speed * @size),
    drag: Between.exactly(0.0),
  }

  effect = Effect {
    frame_count: 31,
    gravity: @above * (-100.0 * @size),
    emitters: [Emitter { name: "a", seed: @seed, count: 64, position: from, motion }],
    obstacles: shapes.map(shape => Obstacle { shape, friction: 0.0 }),
  }

  places(frame_at(effect, 30))
}

test "a row of level tiles is slid on as one long box would be, wherever it is" (seed: u32) {
  var rng = random.new(seed)
  row = Row(edit rng, seed)
  tiles = row.tiles([100, 300, 3000][rng.below(3)], thickness: [F32(0.01), 1.0, 5.0][rng.below(3)])
  half = row.ahead * (50.0 * row.size)
  slab = box_between(row.middle - half, row.middle + half - row.above * row.size)
  from = row.middle - row.ahead * (10.0 * row.size)
  expected = row.ends([slab], from, speed: 40.0)
  for nth, end in row.ends(tiles, from, speed: 40.0) {
    expect is_near(end, expected[nth], 0.01 * row.size + 0.000_001 * row.middle.length())
  }
}

test "a gap that's within the README's width is a seam, and one of three times that isn't" (
  seed: u32,
) {
  var rng = random.new(seed)
  row = Row(edit rng, seed)

  // Two tiles beside the gap, and one that's level with them and takes the row further.
  (along, below) = (row.ahead * row.size, row.above * -row.size)
  far = row.middle + along * F32(30 + rng.below(3000))
  width = min(0.000_01 * max(far.length(), row.middle.length()), 0.0625)
  (is_seam, half_gap) = each((true, row.ahead * (0.4 * width)), (false, row.ahead * (1.5 * width)))
  shapes = [
    box_between(row.middle - half_gap, row.middle - along * 2.0 + below),
    box_between(row.middle + half_gap, row.middle + along * 9.0 + below),
    box_between(far, far + along + below),
  ]

  for end in row.ends(shapes, row.middle - below, speed: 0.0) {
    expect (row.above.dot(end - row.middle) > -0.5 * row.size) == is_seam
  }
}

test "a seam's width goes by a box's top left and bottom right corners, and not by the others" {
  // The first box's bottom left corner is 1,414 from the origin, and those two are 1,000 from it.
  (gap, x, is_seam) = each<(F32, F32, Bool)>((0.013, 0.012, false), (0.009, 0.008, true))
  var effect = one_throw(Point(x, -10.0), 0.0, 0.0)
  effect.obstacles = obstacles_of([
    :box(Point(-1000.0, 0.0), Point(0.0, 1000.0)),
    :box(Point(gap, 0.0), Point(10.0, 10.0)),
  ])

  expect (track(effect)[30].position.y <= 0.01) == is_seam
}
