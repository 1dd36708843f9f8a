import ../tests/dice { Dice }
import ./frame { frame_of }
import ./plan { Plan }
import ./slot { Slot }
import ./world { World }

type Frames = Int where 0 <= it < 16

test "a snapshot plays on as its world does, whatever it's unpacked over" (
  seed: u32,
  is_wild: Bool,
  saved: Frames,
  other: Frames,
) {
  var dice = Dice.both_ways(seed, is_wild)
  plan = Plan(dice.effect(), runs_per_page: 2)
  var world = World.at_start(plan), restored = World.at_start(plan)
  for _ in 0..saved { world.advance(plan) }
  for _ in 0..other { restored.advance(plan) }
  restored.restore(plan, world.snapshot(plan))
  for _ in 0..8 {
    world.advance(plan)
    restored.advance(plan)
    expect restored.slots == world.slots
    expect frame_of(restored, plan) == frame_of(world, plan)
  }
}

test "a page's size covers its rows, and the allocator's rounding" (seed: u32) {
  var dice = Dice.both_ways(seed, is_wild: false)
  plan = Plan(dice.effect())
  var world = World.at_start(plan)
  for _ in 0..12 { world.advance(plan) }
  for Slot { kind, page } in world.slots {
    breed = plan.kinds[kind].breed
    rows = PackedPage.of(page, breed).rows
    expect rows.size == page.blocks.size * rows_per_block(breed)

    // Six rows were measured to take the room of eight.
    expect packed_bytes(page, breed) >= max(rows.size, 8) * row_bytes
  }
}
