import particles { Between, Effect, Emitter, Frame, Motion }
import ./helpers { played }

// Releases its particles at once. They live for three frames.
fn puff(name: Str, count: u32, priority: Int, start_frame: u32 = 0) -> Emitter {
  Emitter { name, count, priority, start_frame, motion: Motion { life: Between.exactly(0.1) } }
}

fn limited(particle_limit: u32, emitters: [Emitter]) -> List<Frame> {
  played(Effect { frame_count: 12, particle_limit, emitters })
}

fn born_and_skipped(frame: Frame) -> List<(Int, Int)> {
  frame.layers.map(layer => (layer.born, layer.skipped))
}

test "lower-priority births are skipped first, and counted" {
  frames = limited(30, [
    puff("dust", 20, Int.min_value()),
    puff("hero", 20, Int.max_value()),
    puff("filler", 20, 0),
  ])
  expect frames[0].layers.map(layer => layer.particles.size) == [0, 20, 10]
  expect born_and_skipped(frames[0]) == [(0, 20), (20, 0), (10, 10)]

  // A skipped birth isn't made up later.
  expect frames[11].skipped() == 30 and frames[3].particle_count() == 0
}

test "nothing is skipped if the births just fit" {
  expect limited(40, [puff("a", 20, 0), puff("b", 20, 1)])[0].skipped() == 0
}

test "a tie goes to the earlier name, in either order" {
  expect born_and_skipped(limited(5, [puff("a", 4, 0), puff("b", 4, 0)])[0]) == [(4, 0), (1, 3)]
  expect born_and_skipped(limited(5, [puff("b", 4, 0), puff("a", 4, 0)])[0]) == [(1, 3), (4, 0)]
}

test "the living aren't pushed out, but their room is free as soon as they expire" {
  frames = limited(10, [
    puff("dust", 10, 0),
    puff("early", 5, 9, start_frame: 2),
    puff("on time", 10, 9, start_frame: 3),
  ])
  expect frames[2].layers[0].particles.size == 10
  expect born_and_skipped(frames[3]) == [(10, 0), (0, 5), (10, 0)]
}

test "billions of births are skipped without being visited" {
  expect limited(0, [puff("flood", u32.max_value(), 0)])[0].skipped() == u32.max_value()
}

test "a skipped birth doesn't change the particles that come after it" {
  stream = Emitter { ..puff("stream", 100, 0), duration: 10 }
  crowded = limited(12, [stream])[10].layers[0]
  roomy = limited(100, [stream])[10].layers[0]
  expect crowded.skipped > 0 and crowded.particles.size > 0
  expect crowded.particles.all(particle => roomy.particles.has(particle))
}
