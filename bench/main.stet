// Times the demo's effect with its emitters' counts multiplied, as in `bench 500`.
import particles { Effect, Timeline }
import ../demo/celebration

fn main() -> u8 {
  [argument] = Env.args() else return usage()
  scale = argument.to_int() else return usage()
  if not (1 <= scale <= 1_000_000) { return usage() }

  var effect = Effect { ..celebration.celebration(), particle_limit: u32.max_value() }
  for edit emitter in effect.emitters { emitter.count *= u32(scale) }
  last = Int(effect.frame_count) - 1

  var timeline = Timeline(effect)
  time("first jump to 110", edit timeline, [110])
  time("play", edit timeline, List.filled_by(last + 1, number => number))
  time("jump around", edit timeline, List.filled_by(20, nth => nth * 97 % last))
  time("rewind", edit timeline, List.filled_by(20, nth => 130 - nth))
  Console.print("{timeline.usage()}")
  0
}

fn usage() -> u8 {
  Log.line("usage: bench SCALE")
  2
}

// Frame 110 should have the same fingerprint after each way of moving about.
fn time(title: Str, edit timeline: Timeline, numbers: [Int]) {
  start = Clock.monotonic()
  var most = 0
  for number in numbers { most = max(most, timeline.frame(number).particle_count()) }
  each_frame = (Clock.monotonic() - start) / numbers.size
  Console.print("{title}: {each_frame} a frame, with up to {most.with_commas()} particles")
  Console.print("  frame 110 is {timeline.frame(110).fingerprint().hex(16)}")
}
