// Particles rest in the corner where a box meets another obstacle, and leave it again.
import particles { Between, Ease, Effect, Emitter, Keyframe, Motion, Obstacle, Point, Shape }
import random { Rng }
import ./helpers { box_between, compass, frame_at, is_near, obstacles_of, places, played }
import ./scenes { any_way, breeze, crowd, rightward, tower }

const floor = Shape.floor(700.0)

// The wind changes to each of these in turn, after so many frames.
fn gusts(frames_each: u32, winds: [Point]) -> List<Keyframe<Point>> {
  List.filled_by(winds.size, nth => Keyframe(u32(nth) * frames_each, winds[nth], Ease.hold))
}

// A thousand particles are blown to the right for five seconds, and then back.
fn there_and_back(shapes: [Shape]) -> Effect {
  wind = gusts(150, [Point(400.0, 0.0), Point(-400.0, 0.0)])
  crowd(450, Point(640.0, 600.0), any_way, shapes, wind)
}

fn expect_blown_back(shapes: [Shape]) {
  frames = played(there_and_back(shapes))
  for frame in frames {
    expect places(frame).count(place => place.x > 800.01 or place.y > 700.01) == 0
  }

  expect places(frames[449]).count(place => place.x < -90.0) == 1000
}

test "confetti blows away from the foot of a box when the wind turns" {
  expect_blown_back(
    each<List<Shape>>(
      [floor, tower],
      [floor, :box(Point(800.0, 300.0), Point(1000.0, 700.005))],
      [:box(Point(-4000.0, 700.0), Point(2000.0, 800.0)), tower],
      [floor, tower, :circle(Point(800.0, 650.0), 50.0)],
    )
  )
}

test "confetti blows away from the foot of a step" {
  expect_blown_back([
    :box(Point(-4000.0, 700.0), Point(800.0, 800.0)),
    :box(Point(800.0, 300.0), Point(1000.0, 800.0)),
  ])
}

test "confetti blows away from a box's other side" {
  var effect = there_and_back([floor, tower])
  effect.wind = gusts(150, [Point(-400.0, 0.0), Point(400.0, 0.0)])
  effect.emitters[0].position = Point(1160.0, 600.0)
  expect places(frame_at(effect, 449)).count(place => place.x > 1890.0) == 1000
}

test "confetti blows away from the foot of a box, in meters" {
  motion = Motion { ..any_way, speed: Between(1.0, 3.0) }
  shapes: List<Shape> = [:floor(0.0), :box(Point(2.0, -4.0), Point(3.0, 0.0))]
  wind = gusts(150, [Point(6.0, 0.0), Point(-6.0, 0.0)])
  effect = Effect { ..crowd(450, Point(0.0, -1.0), motion, shapes, wind), gravity: Point(0.0, 9.8) }
  expect places(frame_at(effect, 449)).count(place => place.x < -7.8) == 1000
}

test "a gale lifts confetti from the foot of a box" {
  var effect = there_and_back([floor, tower])
  effect.wind[1].value = Point(0.0, -2000.0)
  expect places(frame_at(effect, 299)).count(place => place.y < -4800.0) == 1000
}

test "particles that slide into a box on ice bounce back" {
  motion = Motion { ..rightward, speed: Between(160.0, 320.0), drag: Between.exactly(0.0) }
  ice = Obstacle { shape: floor, friction: 0.0 }
  box = Obstacle { shape: tower, bounce: 0.5, friction: 0.0 }
  effect = Effect {
    ..crowd(91, Point(640.0, 700.0), motion),
    obstacles: each<List<Obstacle>>([ice, box], [box, ice]),
  }

  ends = places(frame_at(effect, 90))
  expect ends.count(end => 399.0 < end.x < 641.0 and (end.y - 700.0).abs() <= 0.01) == 1000
}

test "confetti rests at the foot of a box while the wind holds it there" {
  ground = each(floor, :box(Point(-40_000.0, 700.0), Point(800.0, 800.0)))
  frames = played(Effect { ..there_and_back([ground, tower]), wind: breeze })
  expect places(frames[449]).count(place => is_near(place, Point(800.0, 700.0), 0.1)) == 1000
  before = frames[300].layers[0].particles
  for frame in frames[300..] {
    for nth, now in frame.layers[0].particles {
      expect is_near(now.position, before[nth].position, 0.05) and now.angle == before[nth].angle
    }
  }
}

test "confetti blows away from where two boxes meet only at their corners" {
  expect_blown_back([:box(Point(-4000.0, 700.0), Point(800.0, 800.0)), tower])
}

// Its four sides meet only at their corners.
const room: List<Shape> = [
  :box(Point(400.0, 280.0), Point(800.0, 300.0)),
  :box(Point(400.0, 700.0), Point(800.0, 720.0)),
  :box(Point(380.0, 300.0), Point(400.0, 700.0)),
  :box(Point(800.0, 300.0), Point(820.0, 700.0)),
]

// A thousand particles are blown around that room, and none may get out.
fn around_the_room(start: Point) -> List<List<Point>> {
  wind = gusts(90, [Point(2000.0, 0.0), Point(-2000.0, -2000.0), Point(2000.0, -2000.0)])
  frames = played(crowd(270, start, any_way, room, wind)).map(places)
  for frame in frames {
    expect frame.count(it => 399.99 <= it.x <= 800.01 and 299.99 <= it.y <= 700.01) == 1000
  }

  frames
}

test "confetti is blown from corner to corner of a room, even if it's born right in one" {
  frames = around_the_room(
    each(Point(600.0, 500.0), Point(400.0, 700.0), Point(400.001, 300.0), Point(799.999, 699.999))
  )

  expect frames[179].count(place => is_near(place, Point(400.0, 300.0), 0.1)) == 1000
  expect frames[269].count(place => is_near(place, Point(800.0, 300.0), 0.1)) == 1000
}

test "a gale lifts confetti from a box whose corner is on a slope or a hill" {
  ground = each(
    Shape.wall(Point(800.0, 700.0), 10.0),
    :wall(Point(800.0, 699.995), -2.0),
    :circle(Point(800.0, 5700.0), 5000.0),
    :circle(Point(200.0, 5663.87), 5000.0),
  )

  var effect = there_and_back([ground, tower])
  effect.wind[1].value = Point(0.0, -2000.0)
  effect.emitters[0].position = Point(780.0, 690.0)
  effect.emitters[0].motion.speed = Between(0.0, 50.0)
  expect places(frame_at(effect, 149)).all(place => is_near(place, Point(800.0, 700.0), 0.1))
  expect places(frame_at(effect, 299)).count(place => place.y < -4800.0) == 1000
}

// A corner of any size, from meters to pixels, which faces any way. `down` leads into the ground
// there, and `ahead` into the box. Each is one `unit` long.
data Corner { point: Point, down: Point, ahead: Point, unit: F32, seed: u32 }

fn Corner.new(edit rng: Rng, seed: u32) -> Corner {
  unit = [F32(1.0), 0.01][rng.below(2)]
  down = compass[rng.below(4)] * unit
  point = [Point {}, Point(3.0, 0.0), Point(800.0, 700.0), Point(-5000.0, 0.1)][rng.below(4)] * unit
  Corner { point, down, ahead: down.quarter_turn() * F32(2 * rng.below(2) - 1), unit, seed }
}

// The place that's so many units ahead and down.
fn Corner.at(self, ahead: F32, down: F32) -> Point { @point + @ahead * ahead + @down * down }

// How many units a place is from the corner, in one of its directions.
fn Corner.units_along(self, way: Point, place: Point) -> F32 {
  way.dot(place - @point) / (@unit * @unit)
}

// An endless wall through the corner, which faces the way that's given.
fn Corner.wall(self, outward: Point) -> Shape {
  :wall(@point, F32(F64(outward.x).atan2(-F64(outward.y)).to_degrees()))
}

// How many units of rounding the README allows a box that reaches to a point.
fn Corner.rounding(self, furthest: Point) -> F32 {
  min(0.000_01 * max(furthest.length(), @point.length()), 0.0625) / @unit
}

// A box from a hairline to a slab, whose foot is on the ground, give or take rounding.
fn Corner.standing_box(self, edit rng: Rng) -> Shape {
  top = @at(any_thickness(edit rng), -[F32(100.0), 400.0, 9000.0][rng.below(3)])
  sunk_by = [F32(0.0), 0.0, -0.7, 3.0][rng.below(4)] * F32(rng.float()) * @rounding(top)
  box_between(@at(0.0, sunk_by), top)
}

fn any_thickness(edit rng: Rng) -> F32 { [F32(0.004), 0.05, 20.0, 200.0][rng.below(4)] }

// A wall, a slab or a row of tiles, which goes on under the box.
fn Corner.ground(self, edit rng: Rng) -> List<Shape> {
  (thickness, length) = (any_thickness(edit rng), [F32(100.0), 9000.0][rng.below(2)])
  match rng.below(4) {
    0 => [@wall(-@down)]
    1 => [box_between(@at(-length, 0.0), @at([F32(1.0), 300.0][rng.below(2)], thickness))]
    else => {
      // A seam is within a few roundings of the box's foot, and may be as wide as its row allows.
      seam = 0.7 * @rounding(@at(-length, 0.0)) * F32(rng.float()) * F32(rng.below(2))
      end = max(seam, @rounding(@at(-10.0, 0.0))) * F32(rng.below(13) - 6) / 2.0
      tiles: List<(F32, F32)> = [(-length, -10.0), (-10.0, end), (end + seam, 10.0), (10.0, length)]
      tiles.map(((from, to)) => box_between(@at(from, 0.0), @at(to, thickness)))
    }
  }
}

// Expects the box and the ground to treat particles as two endless walls would. Some are blown into
// the corner, and out again in any direction. Others slide into it, along the ground or the box.
fn Corner.expect_ideal(self, edit rng: Rng, box: Shape, ground: [Shape]) {
  (bounces, frictions) = ([F32(0.0), 0.3, 0.5], [F32(0.0), 0.1, 0.3])
  for_box = Obstacle {
    shape: @wall(-@ahead),
    bounce: bounces[rng.below(3)],
    friction: frictions[rng.below(3)],
  }

  for_ground = Obstacle {
    shape: @wall(-@down),
    bounce: bounces[rng.below(3)],
    friction: frictions[rng.below(3)],
  }

  var obstacles = ground.map(shape => Obstacle { ..for_ground, shape })
  obstacles.push(Obstacle { ..for_box, shape: box })
  rng.shuffle(edit obstacles)
  for shot in [@blown(edit rng), @slid(edit rng)] {
    seen = played(Effect { ..shot, obstacles })
    for frame in seen {
      for place in places(frame) {
        expect [@down, @ahead].all(way => @units_along(way, place) <= 0.01)
      }
    }

    expected = places(frame_at(Effect { ..shot, obstacles: [for_box, for_ground] }, seen.size - 1))
    for nth, end in places(seen[seen.size - 1]) { expect is_near(end, expected[nth], 2.0 * @unit) }
  }
}

// Two seconds of wind into the corner, and then half a second of wind that leads out of it.
fn Corner.blown(self, edit rng: Rng) -> Effect {
  motion = Motion { ..any_way, speed: Between(0.0, 30.0 * @unit), drag: Between(3.0, 5.0) }
  (ahead, down) = [(-1.0, 0.0), (-1.0, 0.5), (-1.0, -1.0), (0.5, -1.0), (0.0, -1.0)][rng.below(5)]
  Effect {
    frame_count: 76,
    gravity: Point {},
    wind: gusts(60, [(@ahead + @down) * 200.0, (@ahead * F32(ahead) + @down * F32(down)) * 200.0]),
    emitters: [Emitter { name: "a", seed: @seed, count: 32, position: @at(-9.0, -9.0), motion }],
  }
}

// Half a second, in which particles slide along one of the two surfaces and bounce off the other.
fn Corner.slid(self, edit rng: Rng) -> Effect {
  (way, under) = [(@ahead, @down), (@down, @ahead)][rng.below(2)]
  motion = Motion {
    ..any_way,
    direction: F32(F64(way.x).atan2(-F64(way.y)).to_degrees()),
    spread: 0.0,
    speed: Between(80.0 * @unit, 160.0 * @unit),
    drag: Between.exactly(0.0),
  }

  Effect {
    frame_count: 16,
    gravity: under * 60.0,
    emitters: [Emitter { name: "a", seed: @seed, count: 32, position: @point - way * 5.0, motion }],
  }
}

test "the foot of a box acts as the corner of two endless walls, whatever it stands on" (
  seed: u32,
) {
  var rng = random.new(seed)
  corner = Corner(edit rng, seed)
  (box, ground) = (corner.standing_box(edit rng), corner.ground(edit rng))
  corner.expect_ideal(edit rng, box, ground)
}

// Two boxes that meet only at the corner, give or take rounding. The first stands on the second.
fn Corner.diagonal_boxes(self, edit rng: Rng) -> (Shape, Shape) {
  far = @at(-[F32(100.0), 400.0, 9000.0][rng.below(3)], any_thickness(edit rng))
  overlap = [F32(0.0), 0.0, -0.7, 3.0][rng.below(4)] * F32(rng.float()) * @rounding(far)
  (@standing_box(edit rng), box_between(far, @at(overlap, 0.0)))
}

test "two boxes that meet only at their corners act as two endless walls" (seed: u32) {
  expect_ideal_point(seed)
}

test "two hairlines that overlap one way and miss the other act as two endless walls" {
  expect_ideal_point(1_647_932_967)
}

fn expect_ideal_point(seed: u32) {
  var rng = random.new(seed)
  corner = Corner(edit rng, seed)
  (box, ground) = corner.diagonal_boxes(edit rng)
  corner.expect_ideal(edit rng, box, [ground])
}

test "particles that are born in a box leave by its corner, but not into the box there" (
  seed: u32,
) {
  expect_way_out_at_corner(seed)
}

test "a particle that's born exactly a skin inside a box leaves by its corner" {
  expect_way_out_at_corner(1_185_728_115)
}

fn expect_way_out_at_corner(seed: u32) {
  var rng = random.new(seed)
  corner = Corner(edit rng, seed)
  boxes =
    [corner.at(100.0, -100.0), corner.at(-400.0, 400.0)].map(far => box_between(corner.point, far))

  // They're blown straight at the corner, and then to each side of it in turn.
  (straight, aside) = ((corner.down - corner.ahead) * 100.0, (corner.down + corner.ahead) * 100.0)
  motion = Motion { ..any_way, speed: Between.exactly(0.0), drag: Between(3.0, 5.0) }
  (position, width) = (corner.at(0.1, -0.1), corner.unit * [F32(0.0), 0.02, 0.2][rng.below(3)])
  effect = Effect {
    frame_count: 45,
    gravity: Point {},
    wind: gusts(15, [straight, aside, -aside]),
    emitters: [Emitter { name: "a", seed, count: 64, position, width, height: width, motion }],
    obstacles: obstacles_of(boxes),
  }

  frames = played(effect).map(places)
  for nth in 0..64 {
    track = frames.map(frame => frame[nth])
    expect track[15..].any(place => not is_near(place, track[15], 10.0 * corner.unit))
    for place in track {
      expect [corner.down, -corner.ahead].any(way => corner.units_along(way, place) <= 0.01)
    }
  }
}

// A slanted wall or a circle, whose surface goes through the corner. It may rise or fall there.
fn Corner.sloping_ground(self, edit rng: Rng) -> Shape {
  tilt = [0.0, 0.01, 1.0, 30.0, 45.0, 70.0][rng.below(6)].to_radians() * F64(2 * rng.below(2) - 1)
  outward = @ahead * F32(tilt.sin()) - @down * F32(tilt.cos())
  if rng.below(2) == 0 { return @wall(outward) }

  // A few roundings of a much larger circle are more than the smallest box reaches into it.
  radius = F32(20 + rng.below(80))
  :circle(@point - outward * radius, radius * @unit)
}

test "a box whose corner is on a slope or a hill keeps particles out, and lets them go" (
  seed: u32,
) {
  var rng = random.new(seed)
  corner = Corner(edit rng, seed)
  (box, ground) = (corner.standing_box(edit rng), corner.sloping_ground(edit rng))
  var obstacles = [box, ground].map(shape => Obstacle { shape, friction: F32(rng.float()) })
  rng.shuffle(edit obstacles)

  // They're blown into the corner, and then along the box or a little away from it.
  var shot = Effect { ..corner.blown(edit rng), obstacles }
  shot.emitters[0].position = corner.at(-0.5, -2.0)
  shot.emitters[0].motion.speed = Between(0.0, 5.0 * corner.unit)
  shot.wind[0].value = (corner.ahead * 4.0 + corner.down) * 50.0
  shot.wind[1].value = (corner.ahead * F32(rng.below(2)) * -0.1 - corner.down) * 200.0
  frames = played(shot).map(places)
  for frame in frames {
    expect frame.all(place => corner.units_along(corner.ahead, place) <= 0.01)
  }

  for nth, end in frames[75] {
    expect corner.units_along(corner.down, frames[60][nth]) - corner.units_along(corner.down, end)
      > 30.0
  }
}
