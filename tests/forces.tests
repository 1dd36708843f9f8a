import particles { Between, Effect, Keyframe, Point, Swirl }
import ./helpers { is_near, one_throw, played, track }

// A weightless particle that starts at rest.
fn mote(position: Point, drag: F32) -> Effect {
  var effect = one_throw(position, 0.0, 0.0)
  effect.gravity = Point {}
  effect.emitters[0].motion.drag = Between.exactly(drag)
  effect
}

test "a fall levels off at gravity divided by drag, which can be keyframed" {
  var effect = mote(Point {}, 10.0)
  effect.gravity = Point(0.0, 600.0)
  effect.drag = [Keyframe(0, 1.0, :hold), Keyframe(60, 3.0)]
  ball = track(effect)
  expect is_near(ball[60].position - ball[30].position, Point(0.0, 60.0), 0.01)
  expect is_near(ball[120].position - ball[90].position, Point(0.0, 20.0), 0.01)
}

test "a particle with the most drag goes exactly as far as a rising wind" {
  var effect = mote(Point {}, 1_000_000.0)
  effect.wind = [Keyframe(30, Point {}), Keyframe(60, Point(100.0, -20.0))]
  ball = track(effect)
  expect ball[30].position == Point {}
  expect is_near(ball[60].position, Point(50.0, -10.0), 0.01)
  expect is_near(ball[90].position, Point(150.0, -30.0), 0.01)
}

test "a particle with no drag ignores the wind" {
  var effect = mote(Point {}, 0.0)
  effect.wind = [Keyframe(0, Point(100.0, 0.0))]
  expect track(effect)[120].position == Point {}
}

test "a swirl carries a particle clockwise at its speed" {
  var effect = mote(Point(200.0, 100.0), 1_000_000.0)

  // Each step follows a tangent, so the circle widens by 0.16% in a turn even with this many.
  effect.steps_per_frame = 100

  // That's a quarter of a turn each second.
  speed = [Keyframe(0, F32(157.08))]
  effect.swirls = [Swirl { center: [Keyframe(0, Point(200.0, 200.0))], radius: 100.0, speed }]
  ball = track(effect)
  expect is_near(ball[30].position, Point(300.0, 200.0), 1.0)
  expect is_near(ball[120].position, Point(200.0, 100.0), 1.0)
}

test "a swirl can turn the other way, and swirls add up" {
  var effect = Effect { ..mote(Point(0.0, -100.0), 1_000_000.0), steps_per_frame: 100 }
  backward = Swirl { center: [Keyframe(0, Point {})], radius: 100.0, speed: [Keyframe(0, -157.08)] }
  effect.swirls = [backward]
  expect is_near(track(effect)[30].position, Point(-100.0, 0.0), 0.1)

  effect.swirls.push(Swirl { ..backward, speed: [Keyframe(0, 157.08)] })
  expect is_near(track(effect)[30].position, Point(0.0, -100.0), 0.01)
}

test "each particle flutters its own way, as widely with fine steps as with coarse ones" {
  var effect = mote(Point {}, 5.0)
  effect.frame_count = 31
  effect.steps_per_frame = each(1, 8)
  effect.emitters[0].count = 500
  effect.emitters[0].motion.flutter = 500.0
  places = played(effect)[30].layers[0].particles.map(particle => particle.position)
  expect Set.of(places.map(place => place.x.bits())).size == 500
  expect (places.sum(place => place.x) / 500.0).abs() < 8.0
  expect (places.sum(place => place.x * place.y) / 500.0).abs() < 300.0
  expect 42.0 < (places.sum(place => place.x * place.x) / 500.0).sqrt() < 54.0
}

test "a falling stream has no bands, though its births come between steps" {
  var effect = one_throw(Point {}, 0.0, 0.0)
  effect.emitters[0].count = 600
  effect.emitters[0].duration = 30
  stream = played(effect)[30].layers[0].particles

  // These are 1/600 of a second apart, and fall at nearly 600 a second.
  for nth in 0..30 {
    expect (stream[nth].position.y - stream[nth + 1].position.y).is_near(1.0, 0.1)
  }
}
