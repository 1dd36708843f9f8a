import particles { Effect, Emitter, Motion, Timeline }
import ./helpers { played }

const fountain = Effect {
  frame_count: 64,
  particle_limit: 40,
  emitters: [Emitter { name: "a", count: 80, duration: 60, motion: Motion { flutter: 99.0 } }],
}

type FrameNumber = Int where 0 <= it < 64

test "any way to a frame shows what playing did" (numbers: List<FrameNumber>, budget: u16) {
  frames = played(fountain)
  var timeline = Timeline(fountain, budget)
  for number in numbers {
    expect timeline.frame(number) == frames[number]
    expect timeline.usage().checkpoint_bytes <= budget
  }
}

// Counts the frames that are simulated to go to one frame from another, after a full play.
fn cost_of_jump(from: Int, to: Int, budget: Size) -> Int {
  var timeline = Timeline(fountain, budget)
  _ = timeline.frame(63)
  _ = timeline.frame(from)
  before = timeline.usage().frames_simulated
  _ = timeline.frame(to)
  timeline.usage().frames_simulated - before
}

test cost_of_jump {
  50, 50, 1_000_000 => 0
  50, 51, 1_000_000 => 1
  50, 42, 1_000_000 => 2
  2, 61, 1_000_000  => 1
  50, 3, 1_000_000  => 3
  50, 42, 6000      => 10
  50, 42, 0         => 42
  50, 51, 0         => 1
}

test "stepping back replays only a few frames at each step, even with few checkpoints" {
  frames = played(fountain)
  var timeline = Timeline(fountain, 13_000)
  _ = timeline.frame(63)
  expect timeline.usage().checkpoint_count == 4

  for number in reverse 0..63 { expect timeline.frame(number) == frames[number] }
  expect timeline.usage().frames_simulated - 63 < 4 * 63
}
