import particles { Between, Burst, Effect, Motion, Obstacle, Point }
import ./helpers { is_near, one_throw, played }

const straight_out = Motion {
  spread: 0.0,
  speed: Between.exactly(300.0),
  life: Between.exactly(9.0),
  drag: Between.exactly(0.0),
}

// Weightless particles that reach a floor during frame 10.
fn drop(count: u32, bursts: [Burst]) -> Effect {
  var effect = one_throw(Point {}, 180.0, 300.0)
  effect.frame_count = 40
  effect.gravity = Point {}
  effect.obstacles = [Obstacle { shape: :floor(98.0) }]
  effect.emitters[0].count = count
  effect.emitters[0].bursts = bursts
  effect
}

test "a particle is replaced by its pieces where it lands" {
  frames = played(drop(1, [Burst { count: 20 }]))
  expect frames[9].layers[0].particles.map(particle => particle.generation) == [0]

  pieces = frames[10].layers[0].particles
  expect pieces.size == 20 and frames[10].layers[0].born == 21
  expect pieces.all(piece => piece.generation == 1 and piece.position == Point(0.0, 98.0))
  expect Set.of(pieces.map(piece => piece.id)).size == 20
}

test "a particle that expires in the air doesn't burst" {
  var effect = drop(1, [Burst { count: 20 }])
  effect.emitters[0].motion.life = Between.exactly(0.2)
  expect played(effect)[39].layers[0].born == 1
}

test "a piece's direction is measured from the way that the surface faces" {
  var effect = drop(1, [Burst { count: 1, motion: Motion { ..straight_out, direction: 45.0 } }])
  effect.obstacles = [Obstacle { shape: :wall(Point(0.0, 98.0), 45.0) }]
  expect is_near(played(effect)[20].layers[0].particles[0].position, Point(100.0, 98.0), 0.01)
}

test "pieces can burst in turn, and the last ones bounce" {
  var effect =
    drop(1, [Burst { count: 3, motion: straight_out }, Burst { count: 4, motion: straight_out }])
  effect.obstacles.push(Obstacle { shape: :wall(Point(0.0, -1.0), 180.0) })
  layer = played(effect)[39].layers[0]
  expect layer.born == 16 and layer.particles.map(piece => piece.generation) == List.filled(12, 2)
}

test "the particles that don't burst bounce, and get no second chance" {
  var effect = drop(400, [Burst { count: 0, chance: 0.25 }])
  effect.gravity = Point(0.0, 600.0)
  frames = played(effect)
  expect 270 < frames[10].particle_count() < 330
  expect frames[39].particle_count() == frames[10].particle_count()
}

test "pieces that don't fit are skipped and counted" {
  effect = Effect { ..drop(3, [Burst { count: u32.max_value() }]), particle_limit: 10 }
  frame = played(effect)[10]
  expect frame.particle_count() == 10 and frame.skipped() == 3 * Int(u32.max_value()) - 10
}

test "pieces have their emitter's priority, unless they have their own" {
  (priority, expected) = each<(Int?, List<Int>)>((none, [10, 0]), (1, [0, 10]))
  var effect = Effect { ..drop(1, [Burst { count: 10, priority }]), particle_limit: 10 }
  effect.emitters[0].priority = 3
  effect.emitters.push(particles.Emitter { name: "rival", count: 10, start_frame: 10, priority: 2 })
  expect played(effect)[10].layers.map(layer => layer.particles.size) == expected
}

test "a burst's priority decides what's drawn on top" {
  (whole, pieces) = (List.filled(46, u32(0)), List.filled(54, u32(1)))
  (priority, expected) = each<(Int?, List<u32>)>((none, whole + pieces), (1, pieces + whole))
  var effect = drop(100, [Burst { count: 1, chance: 0.5, priority }])
  effect.emitters[0].name = "a"
  expect played(effect)[10].layers[0].particles.map(particle => particle.generation) == expected
}
