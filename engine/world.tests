// The budget is proved of sizes that are worked out by hand. These tests tie those to real memory:
// what's asked of the heap, and what that comes to once the allocator has rounded it up.
import bytes
import sim
import ../tests/dice { Dice, FrameNumber }
import ../tests/helpers { spare_room }
import ./chance { Between }
import ./checkpoints { Checkpoints }
import ./effect { Burst, Effect, Emitter, Motion, Obstacle }

fn expect_true_sizes(plan: Plan) {
  var world = World.at_start(plan), checkpoints = Checkpoints(1 << 40), asked_for = 0
  empty = memory_of(checkpoints)
  for _ in 0..5 {
    for _ in 0..4 { world.advance(plan) }
    asked_for += sim.bytes_allocated(() => checkpoints.offer(world, plan))
    held = memory_of(checkpoints) - empty
    expect asked_for <= checkpoints.bytes and held <= checkpoints.bytes

    // A size that was far too large would waste the budget.
    expect checkpoints.bytes <= 2 * held + 64 * checkpoints.snapshots.size
  }
}

fn memory_of(checkpoints: Checkpoints) -> Int {
  bytes.memory_size(checkpoints) else panic("checkpoints are plain data")
}

fn puffs(emitter_count: Size, count: Size, flutter: F32 = 0.0) -> Plan {
  emitters = List.filled_by(emitter_count, nth => {
    Emitter { name: "{nth}", count: u32(count), motion: Motion { flutter } }
  })

  Plan(Effect { frame_count: 99, steps_per_frame: 1, emitters })
}

test "checkpoints take no more memory than they're counted as" (seed: u32, is_wild: Bool) {
  var dice = Dice.both_ways(seed, is_wild)
  expect_true_sizes(Plan(dice.effect(), runs_per_page: 1 + seed % 9))
}

test "idle emitters are counted, and so are those with one particle" {
  expect_true_sizes(puffs(each(0..=130), count: each(0, 1)))
}

test "a page of each size is counted" {
  expect_true_sizes(puffs(1, count: 64 * each(1..=65), flutter: each(0.0, 9.0)))
}

test "a crowd that's packed on several cores is counted" {
  expect_true_sizes(puffs(1, count: least_crowd))
}

test "a few survivors don't keep the memory of the crowd that they were in" {
  emitter = Emitter {
    name: "a",
    count: 4000,
    motion: Motion { direction: 180.0, spread: 0.0, life: Between.exactly(9.0) },
    bursts: [Burst { count: 0, chance: 0.9995 }],
  }

  plan = Plan(Effect {
    frame_count: 9,
    emitters: [emitter],
    obstacles: [Obstacle { shape: :floor(0.0) }],
  })

  var world = World.at_start(plan)
  world.advance(plan)
  edit page = world.slots[0].page
  expect page.blocks.size == 1
  expect spare_room(edit page.blocks) <= 4 and spare_room(edit page.landings) == 0
}

test "a world's memory follows its particles, whether it's played or restored" (
  seed: u32,
  saved: FrameNumber,
  later: FrameNumber,
  is_restored: Bool,
) {
  var dice = Dice.both_ways(seed, is_wild: false)
  var effect = dice.effect()
  for edit emitter in effect.emitters { emitter.count *= 20 }
  plan = Plan(effect)
  var world = World.at_start(plan)
  for _ in 0..saved { world.advance(plan) }
  snapshot = world.snapshot(plan)
  for _ in 0..later % 8 { world.advance(plan) }
  if is_restored { world.restore(plan, snapshot) }

  for edit slot in world.slots {
    edit page = slot.page

    // Every run of 16 lanes has a particle, so every block but the last has four.
    expect page.blocks.size <= page.live_count.ceil_div(4)
    expect spare_room(edit page.blocks) <= 3 * page.blocks.size
    expect spare_room(edit page.landings) == 0
  }
}
