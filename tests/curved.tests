import particles { Between, Ease, Effect, Emitter, Keyframe, Motion, Point }
import ./dice { Dice }
import ./helpers { dots, expect_places, frame_at, is_near, places, played, weightless }

// Particle n is due at frame n / 10.
const pen = Emitter { ..dots, count: 600, duration: 60, curved: true }

fn key(frame: u32, x: F32, y: F32) -> Keyframe<Point> { Keyframe(frame, Point(x, y)) }

fn bend(first_ease: Ease = :linear) -> List<Keyframe<Point>> {
  [Keyframe(0, Point {}, first_ease), key(30, 300.0, 0.0), key(60, 300.0, 300.0)]
}

// A key on every second frame, each 30 degrees further round a circle of radius 100.
fn circle() -> List<Keyframe<Point>> {
  List.filled_by(31, nth => {
    angle = F32(nth * 30).to_radians()
    key(u32(nth * 2), 100.0 * angle.cos(), 100.0 * angle.sin())
  })
}

// Where each particle is on frame 60.
fn trail(emitter: Emitter) -> List<Point> { places(frame_at(weightless(emitter), 60)) }

fn straight_trail(emitter: Emitter) -> List<Point> { trail(Emitter { ..emitter, curved: false }) }

fn is_at(place: Point, x: F32, y: F32) -> Bool { is_near(place, Point(x, y), 0.01) }

test "a curved path goes through its keys, with no corner" {
  wand = Emitter { ..pen, path: bend() }
  (curved, straight) = (trail(wand), straight_trail(wand))
  expect curved[0] == Point {} and curved[300] == Point(300.0, 0.0)
  expect is_near(curved[300] - curved[299], curved[301] - curved[300], 0.1)
  expect is_at(straight[300] - straight[299], 1.0, 0.0)
  expect is_at(straight[301] - straight[300], 0.0, 1.0)
}

test "inherited velocity doesn't jump at a key" {
  wand = Emitter { ..pen, path: bend(), inherit: 1.0 }
  (curved, straight) = (trail(wand), straight_trail(wand))
  expect (curved[299] - curved[301]).length() < 20.0
  expect is_at(straight[299], 600.0, 0.0) and is_at(straight[301], 300.0, 300.0)
}

test "keys along a line at an even pace give that line and pace" {
  frames = each<List<u32>>([0, 10, 45, 60], [0, 60])
  wand = Emitter { ..pen, path: frames.map(frame => key(frame, F32(frame * 10), 0.0)) }
  expect_places(frame_at(weightless(wand), 60), List.filled_by(600, nth => Point(F32(nth), 0.0)))

  flung = Emitter { ..wand, inherit: 1.0 }
  expect_places(frame_at(weightless(flung), 60), List.filled(600, Point(600.0, 0.0)))
}

test "keys round a circle give nearly that circle" {
  wand = Emitter { ..pen, path: circle() }
  expect trail(wand)[120..=480].all(place => (place.length() - 100.0).abs() <= 2.0)
  expect straight_trail(wand)[120..=480].any(place => place.length().is_near(96.59, 0.01))
}

test "sparks that are flung from a traced loop leave no gaps" {
  wand = Emitter { ..pen, count: 6000, path: circle(), inherit: 0.4 }
  expect widest_gap(trail(wand)[1200..]) < 7.0
  expect widest_gap(straight_trail(wand)[1200..]) > 100.0
}

fn widest_gap(points: [Point]) -> F32 {
  List.filled_by(points.size - 1, nth => (points[nth + 1] - points[nth]).length()).max() else 0.0
}

test "a smooth stretch, a hold, and a linear one with no linear neighbor stay as they are" {
  (ease, x) = each<(Ease, F32)>((:smooth, 46.875), (:hold, 0.0))
  wand = Emitter { ..pen, path: bend(ease) }
  expect is_at(trail(wand)[75], x, 0.0) and is_at(trail(wand)[450], 300.0, 150.0)

  flung = Emitter { ..wand, inherit: 0.7 }
  expect trail(flung) == straight_trail(flung)
}

test "a slow stretch after a quick one doesn't swing wide" {
  wand = Emitter { ..pen, path: [key(0, 0.0, 0.0), key(1, 100.0, 0.0), key(60, 100.0, 10.0)] }
  straight = straight_trail(wand)
  for nth, place in trail(wand) { expect is_near(place, straight[nth], 50.0) }
}

test "a path overshoots two equal keys and comes to rest, unless it's told to hold" {
  var wand = Emitter { ..pen, path: List.filled_by(4, nth => key(u32(nth * 15), 270.0, 0.0)) }
  wand.path[0].value.x = 0.0
  expect is_at(trail(wand)[200], 310.0, 0.0)
  expect trail(Emitter { ..wand, inherit: 1.0 })[300..].all(place => place == Point(270.0, 0.0))

  wand.path[1].ease = :hold
  expect trail(wand) == straight_trail(wand)
}

test "with no path, curved does nothing" {
  cannon = Emitter {
    ..pen,
    position: Point(5.0, 5.0),
    motion: Motion { ..dots.motion, speed: Between.exactly(100.0) },
    aim: [Keyframe(0, 0.0), Keyframe(30, 90.0), Keyframe(60, 0.0)],
  }

  expect played(weightless(cannon)).map(frame => frame.fingerprint())
    == played(weightless(Emitter { ..cannon, curved: false })).map(frame => frame.fingerprint())
}

test "reworking what follows a key changes no earlier frame" {
  approved = Emitter { ..pen, path: circle(), inherit: 0.4 }
  var reworked = copy approved
  match each(0..4) {
    0 => reworked.path[11].value = Point(-900.0, 40.0)
    1 => reworked.path[11].frame = 21
    2 => reworked.path[10].ease = :hold
    else => reworked.path.truncate(11)
  }

  (before, after) = (played(weightless(approved)), played(weightless(reworked)))
  expect after[..20] == before[..20] and after[23] != before[23]
}

// The rest ask only what any curve has to do, and know nothing of which one this is.

test "handwriting goes through every key, and doesn't swing wide" (seed: u32) {
  var dice = Dice(seed, is_wild: false)
  path = dice.handwriting().filter(it => it.frame < 60)
  wand = Emitter { ..pen, path }
  (curved, straight) = (trail(wand), straight_trail(wand))
  lengths =
    List.filled_by(max(path.size - 1, 0), at => (path[at + 1].value - path[at].value).length())
  for it in path { expect curved[it.frame * 10] == it.value }
  for at in 0..lengths.size {
    longest = lengths[max(at - 1, 0)..min(at + 2, lengths.size)].max() else 0.0
    for nth in path[at].frame * 10..path[at + 1].frame * 10 {
      expect is_near(curved[nth], straight[nth], longest / 2.0)
    }
  }
}

// The velocities that are inherited at each thousandth of a frame, from the frame before to the
// next.
fn velocities_around(path: [Keyframe<Point>], frame: u32) -> List<Point> {
  wand = Emitter { ..pen, count: 2_000, start_frame: frame - 1, duration: 2, path, inherit: 1.0 }
  effect = Effect { ..weightless(wand), frame_count: frame + 3, shutter: 1.0 }
  frame_at(effect, frame + 2).layers[0].particles.map(it => it.position - it.streak_from)
}

test "handwriting has no corner between two linear stretches" (seed: u32, choice: u8) {
  expect_no_corner(seed, choice)
}

test "a swerve that ends a moment before a key makes no corner" {
  expect_no_corner(337_409_615, 121)
}

fn expect_no_corner(seed: u32, choice: u8) {
  var dice = Dice(seed, is_wild: false)
  path = dice.handwriting()
  if path.size < 3 { return }
  at = 1 + choice % (path.size - 2)
  if path[at - 1].ease != :linear or path[at].ease != :linear { return }

  // Particle 1,000 is due on the key. A jump would dwarf the changes on either side of it.
  velocities = velocities_around(path, path[at].frame)
  beside = max(widest_gap(velocities[998..=999]), widest_gap(velocities[1000..=1001]))
  expect widest_gap(velocities[999..=1000]) <= 2.0 * beside + 0.001
}
