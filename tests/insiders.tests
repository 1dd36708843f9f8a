// A particle that's born inside a box is free to leave it, and other boxes still keep it out.
import particles { Between, Effect, Emitter, Keyframe, Motion, Obstacle, Point, Shape }
import random { Rng }
import ./helpers { box_between, compass, frame_at, places, played }
import ./scenes { any_ground, any_way, breeze, crate, crowd }

test "particles that are born in a box on the ground blow out of it" {
  frames = played(crowd(300, Point(640.0, 650.0), any_way, [any_ground(), crate], breeze))
  expect places(frames[150]).count(place => place.x > 781.0 and place.y <= 700.01) == 1000
}

test "particles leave a box that stands on a hairline, or on a plinth that ends where it does" {
  ground = each(
    Shape.box(Point(0.0, 700.0), Point(9000.0, 700.001)),
    :box(Point(500.0, 700.0), Point(780.0, 750.0)),
  )

  frame = frame_at(crowd(151, Point(640.0, 650.0), any_way, [ground, crate], breeze), 150)
  expect places(frame).count(place => place.x > 781.0) == 1000
}

test "particles leave a box that's a hair above a row of tiles" {
  tiles = List.filled_by(300, nth => {
    corner = Point(F32(nth) * 6.4, 700.0)
    Shape.box(corner, corner + 6.4)
  })

  raised = Shape.box(Point(500.0, 600.0), Point(780.0, 699.99))
  frame = frame_at(crowd(151, Point(640.0, 650.0), any_way, tiles + [raised], breeze), 150)
  expect places(frame).count(place => place.x > 781.0) == 1000
}

test "particles that are born in the ground stay out of a box on it" {
  slab = Shape.box(Point(0.0, 700.0), Point(2000.0, 800.0))
  effect = crowd(60, Point(400.0, 750.0), Motion { ..any_way, weight: -0.5 }, [slab, crate], breeze)
  for frame in played(effect) {
    expect places(frame).count(place => 500.01 < place.x < 779.99 and 600.01 < place.y < 699.99)
      == 0
  }
}

test "particles that slide out of a box on a ramp stay out of the box that's a hair below it" {
  shapes: List<Shape> = [
    :box(Point(700.0, 600.0), Point(900.0, 699.992)),
    :box(Point(800.0, 700.0), Point(900.0, 800.0)),
    :wall(Point(800.0, 700.0), 45.0),
  ]

  motion = Motion { ..any_way, speed: Between(0.0, 30.0) }
  for frame in played(crowd(60, Point(780.0, 670.0), motion, shapes)) {
    expect places(frame).count(place => 800.01 < place.x < 899.99 and 700.01 < place.y < 799.99)
      == 0
  }
}

// Some ground whose surface goes through `foot`, and is a wall, a slab or a row of tiles.
fn ground_at(edit rng: Rng, foot: Point, quarter_turns: Size, scale: F32) -> List<Shape> {
  (above, along) = (compass[quarter_turns], compass[quarter_turns].quarter_turn() * scale)
  below = above * scale * -[F32(0.5), 30.0][rng.below(2)]
  match rng.below(3) {
    0 => [:wall(foot, 90.0 * F32(quarter_turns))]
    1 => [box_between(foot - along * 9000.0, foot + along * 9000.0 + below)]
    else => List.filled_by(40, nth => {
      box_between(foot + along * F32(50 * nth - 1000), foot + along * F32(50 * nth - 950) + below)
    })
  }
}

test "a particle that's born in a box moves as if it weren't there, whatever it stands on" (
  seed: u32,
) {
  var rng = random.new(seed)
  quarter_turns = rng.below(4)
  scale = [F32(1.0), 0.015_625][rng.below(2)]
  above = compass[quarter_turns] * scale
  ahead = above.quarter_turn() * F32(2 * rng.below(2) - 1)
  foot = [Point {}, Point(640.0, 700.0)][rng.below(2)] * scale

  // The box may be a rounding or two off the ground, or into it.
  hair = above * 0.000_06 * F32(rng.below(5) - 2)
  home = box_between(foot - ahead * 100.0 + hair, foot + ahead * 100.0 + above * 200.0)
  var others = ground_at(edit rng, foot, quarter_turns, scale)

  // Another box may stand in the way, right beside the first or further on.
  stop = foot + ahead * [F32(100.0), 160.0, 9e4][rng.below(3)]
  others.push(box_between(stop, stop + ahead * 50.0 + above * 200.0))

  motion = Motion { ..any_way, speed: Between(0.0, 100.0 * scale), drag: Between.exactly(2.0) }
  position = foot + above * [F32(0.0), 20.0][rng.below(2)]
  bounce = F32(rng.float()) * 0.6
  ends = [others, others + [home]].map(shapes => {
    var shuffled = shapes
    rng.shuffle(edit shuffled)
    places(
      frame_at(
        Effect {
          frame_count: 61,
          gravity: above * -600.0,
          wind: [Keyframe(0, ahead * 300.0)],
          emitters: [Emitter { name: "a", seed, count: 64, position, motion }],
          obstacles: shuffled.map(shape => Obstacle { shape, bounce, friction: 0.0 }),
        },
        60,
      )
    )
  })

  // Only how far each has gone is compared, since the least change can shift a hop.
  for nth, end in ends[1] {
    expect ahead.dot(end - ends[0][nth]).abs() < 5.0 * scale * scale
    expect above.dot(end - foot) > -0.01 * scale * scale
  }
}
