// Particles slide freely onto a box that's flush with their surface, and over a seam.
import particles { Between, Effect, Emitter, Motion, Obstacle, Point, Shape }
import random { Rng }
import ./helpers { box_between, compass, frame_at, is_near, obstacles_of, one_throw, places, track }
import ./scenes { crowd, rightward }

// Where a particle is, a second after it starts to slide over some ice.
fn after_a_slide(from: Point, direction: F32, speed: F32, gravity: Point, ice: [Shape]) -> Point {
  obstacles = ice.map(shape => Obstacle { shape, friction: 0.0 })
  track(Effect {
    ..one_throw(from, direction, speed),
    frame_count: 31,
    gravity,
    obstacles,
  })[30].position
}

test "a particle slides over the seam where a box is flush with its neighbor" {
  first = each(Shape.box(Point(0.0, 700.0), Point(400.0, 720.0)), :floor(700.0))
  second = Shape.box(Point(400.0, 700.0), Point(900.0, 720.0))
  end = after_a_slide(Point(252.0, 700.0), 90.0, 300.0, Point(0.0, 600.0), [first, second])
  expect is_near(end, Point(552.0, 700.0), 0.01)
}

test "a box that's flush with any shape is slid onto as an endless wall would be" (seed: u32) {
  var rng = random.new(seed)
  quarter_turns = rng.below(4)
  facing = 90.0 * F32(quarter_turns)
  above = compass[quarter_turns]
  way = F32(2 * rng.below(2) - 1)
  ahead = above.quarter_turn() * way
  seam = Point(F32(rng.below(2000) - 1000), F32(rng.below(2000) - 1000))
  thicknesses = List.filled_by(2, _ => [F32(0.001), 1.0, 300.0][rng.below(3)])
  slope = F32(rng.below(60))
  uphill = above * F32(F64(slope).to_radians().tan()) - ahead
  (first, from) = each(
    (box_between(seam, seam - ahead * 99.0 - above * thicknesses[0]), seam - ahead * 20.0),
    (Shape.wall(seam, facing + slope * way), seam + uphill * 20.0),
    (Shape.circle(seam - above * 5000.0, 5000.0), seam - ahead),
  )

  second = box_between(seam, seam + ahead * 2000.0 - above * thicknesses[1])
  shapes = if rng.below(2) == 0 { [first, second] } else { [second, first] }
  (direction, speed) = (facing + 90.0 * way, F32(40 + rng.below(200)))
  seen = after_a_slide(from, direction, speed, above * -600.0, shapes)
  expected = after_a_slide(from, direction, speed, above * -600.0, [first, :wall(seam, facing)])
  expect is_near(seen, expected, 0.5)
}

// Where particles are after sliding for seven seconds on a row of icy tiles, from half its start.
fn after_tiles(count: Size, start: F32, size: F32, gravity: F32, speed: F32) -> List<Point> {
  motion = Motion { ..rightward, speed: Between(speed, 2.0 * speed), drag: Between.exactly(0.0) }
  effect = Effect {
    ..crowd(211, Point(start / 2.0, 0.0), motion),
    gravity: Point(0.0, gravity),
    obstacles: List.filled_by(count, nth => {
      x = start + F32(nth) * size
      Obstacle { shape: :box(Point(x, 0.0), Point(x + size, size)), friction: 0.0 }
    }),
  }

  places(frame_at(effect, 210))
}

test "particles slide over level tiles near the origin, in pixels" {
  ends = after_tiles(300, start: -960.0, size: 6.4, gravity: 600.0, speed: 100.0)
  expect ends.count(end => 219.0 < end.x < 921.0 and end.y.abs() <= 0.01) == 1000
}

test "particles slide over level tiles near the origin, in meters" {
  ends = after_tiles(200, start: -10.0, size: 0.1, gravity: 9.8, speed: 1.0)
  expect ends.count(end => 1.99 < end.x < 9.01 and end.y.abs() <= 0.000_1) == 1000
}

// A line for tiles of any size, from meters to pixels, which faces any way.
data Row { middle: Point, above: Point, ahead: Point, size: F32, seed: u32 }

fn Row.new(edit rng: Rng, seed: u32) -> Row {
  above = compass[rng.below(4)]
  size = F32(0.05 * 1000.0.pow(rng.float()))
  middle =
    Point(F32(rng.float()), F32(rng.float())) * size * [F32(0.0), 0.0, 3.0, 5000.0][rng.below(4)]
  Row { middle, above, ahead: above.quarter_turn() * F32(2 * rng.below(2) - 1), size, seed }
}

// Tiles that are laid as a caller would, by adding up in 32 bits from one end.
fn Row.tiles(self, count: Size, thickness: F32) -> List<Shape> {
  first = @middle - @ahead * (@size * F32(count / 2))
  List.filled_by(count, nth => {
    corner = first + @ahead * (F32(nth) * @size)
    box_between(corner, corner + @ahead * @size - @above * (@size * thickness))
  })
}

// Where particles are after a second on some ice. They start from `from`, at up to `speed` tiles a
// second along the row.
fn Row.ends(self, shapes: [Shape], from: Point, speed: F32) -> List<Point> {
  motion = Motion {
    ..rightward,
    direction: 90.0 * F32(compass.find(@ahead) else panic("a row is upright or level")),
    speed: Between(0.0, speed * @size),
    drag: Between.exactly(0.0),
  }

  effect = Effect {
    frame_count: 31,
    gravity: @above * (-100.0 * @size),
    emitters: [Emitter { name: "a", seed: @seed, count: 64, position: from, motion }],
    obstacles: shapes.map(shape => Obstacle { shape, friction: 0.0 }),
  }

  places(frame_at(effect, 30))
}

test "a row of level tiles is slid on as one long box would be, wherever it is" (seed: u32) {
  var rng = random.new(seed)
  row = Row(edit rng, seed)
  tiles = row.tiles([100, 300, 3000][rng.below(3)], thickness: [F32(0.01), 1.0, 5.0][rng.below(3)])
  half = row.ahead * (50.0 * row.size)
  slab = box_between(row.middle - half, row.middle + half - row.above * row.size)
  from = row.middle - row.ahead * (10.0 * row.size)
  expected = row.ends([slab], from, speed: 40.0)
  for nth, end in row.ends(tiles, from, speed: 40.0) {
    expect is_near(end, expected[nth], 0.01 * row.size + 0.000_001 * row.middle.length())
  }
}

test "a gap that's within the README's width is a seam, and one of three times that isn't" (
  seed: u32,
) {
  var rng = random.new(seed)
  row = Row(edit rng, seed)

  // Two tiles beside the gap, and one that's level with them and takes the row further.
  (along, below) = (row.ahead * row.size, row.above * -row.size)
  far = row.middle + along * F32(30 + rng.below(3000))
  width = min(0.000_01 * max(far.length(), row.middle.length()), 0.0625)
  (is_seam, half_gap) = each((true, row.ahead * (0.4 * width)), (false, row.ahead * (1.5 * width)))
  shapes = [
    box_between(row.middle - half_gap, row.middle - along * 2.0 + below),
    box_between(row.middle + half_gap, row.middle + along * 9.0 + below),
    box_between(far, far + along + below),
  ]

  for end in row.ends(shapes, row.middle - below, speed: 0.0) {
    expect (row.above.dot(end - row.middle) > -0.5 * row.size) == is_seam
  }
}

test "a seam's width goes by a box's top left and bottom right corners, and not by the others" {
  // The first box's bottom left corner is 1,414 from the origin, and those two are 1,000 from it.
  (gap, x, is_seam) = each<(F32, F32, Bool)>((0.013, 0.012, false), (0.009, 0.008, true))
  var effect = one_throw(Point(x, -10.0), 0.0, 0.0)
  effect.obstacles = obstacles_of([
    :box(Point(-1000.0, 0.0), Point(0.0, 1000.0)),
    :box(Point(gap, 0.0), Point(10.0, 10.0)),
  ])

  expect (track(effect)[30].position.y <= 0.01) == is_seam
}
