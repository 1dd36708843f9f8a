// Times a shot of 10,000 frames whose path, aim and rate have two keys, and then one on each frame.
// It does both again with the path curved. What it saw goes to standard output, and the times go to
// standard error.
import particles { Between, Effect, Emitter, Keyframe, Motion, Point, Timeline }

const last = 9_999

fn main() {
  for (spacing, curved) in [(last, false), (1, false), (last, true), (1, true)] {
    start = Clock.monotonic()
    var timeline = Timeline(traced(spacing, curved))
    for number in 0..last { _ = timeline.frame(number) }
    frame = timeline.frame(last)
    Log.line("{last / spacing + 1} keys, curved {curved}: {Clock.monotonic() - start}")
    Console.print("{frame.layers[0].born} born, and {frame.particle_count()} shown")
  }
}

// The particles are brief, so that births take much of the time.
fn traced(spacing: Int, curved: Bool) -> Effect {
  frames = List.filled_by(last / spacing + 1, nth => u32(nth * spacing))
  wand = Emitter {
    name: "wand",
    count: u32.max_value(),
    rate: frames.map(frame => Keyframe(frame, 6_000.0 + 3.0 * F32(frame))),
    path: frames.map(frame => Keyframe(frame, Point(F32(frame), 0.0))),
    curved,
    inherit: 0.5,
    aim: frames.map(frame => Keyframe(frame, F32(frame))),
    motion: Motion { life: Between.exactly(0.2) },
  }

  Effect { frame_count: last + 1, emitters: [wand] }
}
