import ../tests/helpers { spare_room }
import ./effect { Effect, Emitter }

// Offers every frame of an effect with no particles, whose worlds are all the same size.
fn after_playing(frames: Size, room_for: Size) -> Checkpoints {
  plan = Plan(Effect { frame_count: 10_000 })
  var world = World.at_start(plan)
  var checkpoints = Checkpoints(world.bytes(plan) * room_for)
  for _ in 0..frames {
    world.advance(plan)
    checkpoints.offer(world, plan)
    checkpoints.offer(world, plan)
  }

  checkpoints
}

fn Checkpoints.frames(self) -> List<Int> { @snapshots.map(kept => Int(kept.frame)).sorted() }

expect after_playing(100, room_for: 0).frames() == []
expect after_playing(16, room_for: 9).frames() == [4, 8, 12, 16]
expect after_playing(32, room_for: 4).frames() == [8, 16, 24, 32]
expect after_playing(130, room_for: 4).frames() == [32, 64, 96, 128]

test "a long shot is thinned even if the budget is large" {
  expect after_playing(8192, room_for: 9999).frames() == List.filled_by(1024, nth => 8 * (nth + 1))
}

test "the latest checkpoint before a frame is found" {
  checkpoints = after_playing(32, room_for: 4)
  expect [8, 9, 24, 99].map(frame => checkpoints.latest_before(frame)?.frame else 0)
    == [0, 8, 16, 32]
}

test "a world that's too large doesn't push the others out" {
  plan =
    Plan(Effect { frame_count: 9, emitters: [Emitter { name: "a", count: 999, start_frame: 8 }] })
  var world = World.at_start(plan), checkpoints = Checkpoints(5000)
  for _ in 0..8 {
    world.advance(plan)
    checkpoints.offer(world, plan)
  }

  expect checkpoints.frames() == [4]
}

test "stepping back makes room for the frames on the way, and a later play takes it back" {
  plan = Plan(Effect { frame_count: 10_000 })
  var checkpoints = after_playing(130, room_for: 4), world = World.at_start(plan)
  for _ in 0..45 {
    world.advance(plan)
    checkpoints.offer(world, plan, stepping_to: 45)
  }

  expect checkpoints.frames() == [32, 40, 44, 128]
  for _ in 45..130 {
    world.advance(plan)
    checkpoints.offer(world, plan)
  }

  expect checkpoints.frames() == [32, 64, 96, 128]
}

test "the list doesn't keep the places of many small checkpoints that a large one replaced" {
  late = Emitter { name: "a", count: each(500, 1000, 1400), start_frame: 1024 }
  plan = Plan(Effect { frame_count: 10_000, emitters: [late] })
  var world = World.at_start(plan), checkpoints = Checkpoints(45_000)
  for _ in 0..1024 {
    world.advance(plan)
    checkpoints.offer(world, plan)
  }

  // A snapshot's allowance pays for its own place, and for one spare one.
  expect checkpoints.frames().last() == 1024 and checkpoints.snapshots.size < 200
  expect spare_room(edit checkpoints.snapshots) <= checkpoints.snapshots.size
}
