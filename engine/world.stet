// The whole state of an effect at one frame. The next frame depends only on this and the plan.
part played, proofs/alone

import parallel
import ./air { Air }
import ./alone {
  after_births, air_of, alone, appended, before_births, flown, is_at_frame, joined, survivors,
  with_births,
}
import ./arrivals { Arrivals, Tally, parents_of }
import ./bounds { Bounds, bounds_of_page, has_no_nan, page_fits_in, union }
import ./flight { fly }
import ./packing { PackedPage, packed_bytes }
import ./page { lane_count }
import ./plan { Plan }
import ./stage { Stage }
import ./slot { Slot, are_counted, are_in_order, live_in, pages_of, population }
import ./traits { Cohort, a_step_keeps_traits, are_explained, is_explained }

// Allowances for a Snapshot's own fields and its place in a list, and for each Tally. They include
// the allocator's rounding, and world.tests compares them with real memory.
const snapshot_bytes = 160
const tally_bytes = 25

// Fewer particles than this aren't worth handing to other cores.
pub const least_crowd = 8192

pub type World {
  pub readonly frame: Size,

  // These are in the order of their kinds. A loop over one list keeps most pages on the same core
  // from step to step, which matters on a processor whose cores don't all share a cache.
  pub readonly slots: List<Slot> = [],

  // There's one for each of the plan's kinds.
  pub readonly tallies: List<Tally>,
}

// What's true of every world that playing reaches.
pub spec fn World.is_sound(self, plan: Plan) -> Bool {
  step = @frame * plan.effect.steps_per_frame
  are_sound(@slots, plan, step) and are_settled(@slots) and add_up(@tallies, plan, step + 1)
}

spec fn are_sound(slots: [Slot], plan: Plan, step: Int) -> Bool {
  are_in_order(slots, plan.kinds.size)
    and are_counted(slots)
    and are_explained(slots, plan, step)
    and live_in(slots) <= plan.effect.particle_limit
}

spec fn are_settled(slots: [Slot]) -> Bool {
  every slot in slots { slot.page.landings.is_empty() }
}

// Whether each of the emitters' particles that was due before a step was either born or skipped.
spec fn add_up(tallies: [Tally], plan: Plan, step: Int) -> Bool {
  tallies.size == plan.kinds.size and every at, kind in plan.kinds {
    tallies[at].born >= 0
      and tallies[at].skipped >= 0
      and if kind.breed.generation == 0 {
        tallies[at].born + tallies[at].skipped == kind.breed.release.count_before(step)
      }
  }
}

pub fn World.at_start(plan: Plan) -> World {
  claim result.frame == 0 and result.is_sound(plan)
  claim are_alone(result.slots, result.tallies, plan, 0)

  var slots = List<Slot>(), tallies = List.filled(plan.kinds.size, Tally {})
  settle(edit slots, edit tallies, plan, 0)
  World { frame: 0, slots, tallies }
}

// Goes on to the next frame.
pub fn World.advance(edit self, plan: Plan) {
  proved require @is_sound(plan)
  claim @frame == old @frame + 1 and @is_sound(plan)
  claim identical(some(self), advanced(old self, plan))

  step = @frame * plan.effect.steps_per_frame
  take_off(edit @slots, plan, Air.during(plan.stage, step), proof_only(step))
  finish_frame(edit @slots, edit @tallies, plan, step)
  @frame += 1
}

// Starts a frame's streaks, and flies through its first step.
fn take_off(edit slots: [Slot], plan: Plan, air: Air, step: ProofOnly<Int>) {
  proved require are_sound(slots, plan, step)
  claim are_sound(slots, plan, step + 1)
  claim every at, slot in old slots {
    identical(slots[at], flown_slot(slot.without_streaks(), plan, air))
  }

  each_slot(edit slots, population(slots), (at, edit slot) => {
    invariant every i in 0..at {
      slots[i].kind == (old slots)[i].kind
        and identical(slots[i], flown_slot((old slots)[i].without_streaks(), plan, air))
    }

    invariant every i, it in slots {
      is_explained(it, plan, if i < at { step + 1 } else { step })
    }

    slot.page.start_streaks()

    // Streaks aren't among a lane's traits.
    prove is_explained(slot, plan, step)
    fly_page(edit slot, plan, air)
  })
}

// Does the rest of a frame, once its particles have flown through its first step.
fn finish_frame(edit slots: List<Slot>, edit tallies: List<Tally>, plan: Plan, first_step: Int) {
  proved require are_sound(slots, plan, first_step + 1) and add_up(tallies, plan, first_step + 1)
  claim are_sound(slots, plan, first_step + plan.effect.steps_per_frame) and are_settled(slots)
  claim add_up(tallies, plan, first_step + plan.effect.steps_per_frame + 1)
  claim if first_step >= 0
      and is_at_frame(first_step, plan.stage)
      and await_births(old slots, old tallies, plan, first_step + 1) {
    are_alone(slots, tallies, plan, first_step + plan.effect.steps_per_frame)
  }

  end = first_step + plan.effect.steps_per_frame
  for step in first_step + 1..end {
    invariant if first_step >= 0
        and is_at_frame(first_step, plan.stage)
        and await_births(old slots, old tallies, plan, first_step + 1) {
      await_births(slots, tallies, plan, step)
    }

    refill_and_fly(edit slots, edit tallies, plan, step)
  }

  settle(edit slots, edit tallies, plan, end)
}

// A step's births are put in their pages just before they fly, which saves a parallel loop.
fn refill_and_fly(edit slots: List<Slot>, edit tallies: [Tally], plan: Plan, step: Int) {
  proved require are_sound(slots, plan, step) and add_up(tallies, plan, step)
  claim are_sound(slots, plan, step + 1) and add_up(tallies, plan, step + 1)
  claim if step >= 0
      and not is_at_frame(step, plan.stage)
      and await_births(old slots, old tallies, plan, step) {
    await_births(slots, tallies, plan, step + 1)
  }

  arrivals = Arrivals.admit(edit slots, edit tallies, plan, step)
  air = Air.during(plan.stage, step)
  spec waiting = slots
  each_slot(edit slots, population(slots) + arrivals.count, (at, edit slot) => {
    invariant are_counted(slots) and slots.size == waiting.size
    invariant live_in(slots) <= live_in(waiting) + arrivals.shares[..at].sum(share => share.count)
    invariant every i in at..slots.size { identical(slots[i], waiting[i]) }
    invariant every i in 0..at {
      identical(slots[i], flown_slot(arrivals.refilled(waiting[i], i, plan), plan, air))
    }

    invariant every i, it in slots {
      is_explained(it, plan, if i < at { step + 1 } else { step })
    }

    arrivals.refill(edit slot, at, plan)
    fly_page(edit slot, plan, air)
  })

  spec refilled = arrivals.all_refilled(waiting, plan)
  prove identical(slots, refilled.map(slot => flown_slot(slot, plan, air)))
  proof if step >= 0
      and not is_at_frame(step, plan.stage)
      and await_births(old slots, old tallies, plan, step) {
    births_arrive(old slots, old tallies, refilled, tallies, plan, step)
    flies_between_frames(refilled, tallies, plan, air, step)
  }
}

fn fly_page(edit slot: Slot, plan: Plan, air: Air) {
  proved require slot.page.is_counted()
  claim slot.page.is_counted()
    and slot.page.live_count <= old slot.page.live_count
    and slot.kind == old slot.kind
  claim identical(slot, flown_slot(old slot, plan, air))
  claim every step: Int {
    if is_explained(old slot, plan, step) { is_explained(slot, plan, step + 1) }
  }

  fly(edit slot.page, plan.kinds[slot.kind].breed.dynamics, air, plan.stage.scenery)
  prove every cohort: Cohort {
    if identical(cohort.breed, plan.kinds[slot.kind].breed)
        and cohort.explains_all(old slot.page.blocks) {
      cohort.next().explains_all(slot.page.blocks)
    }
  } by {
    prove every at, block in slot.page.blocks {
      cohort.next().explains_first(block, lane_count)
    } by {
      a_step_keeps_traits(cohort, block, (old slot.page.blocks)[at])
    }
  }
}

// `crowd` is about how many particles there are to visit.
inline fn each_slot(edit slots: [Slot], crowd: Size, visit: pure fn(Int, edit Slot)) {
  if crowd >= least_crowd {
    slots.parallel_each(visit)
  } else {
    for at, edit slot in slots { visit(at, edit slot) }
  }
}

inline fn map_slots<T>(slots: [Slot], make: pure fn(Slot) -> T) -> List<T> {
  if population(slots) >= least_crowd { parallel.map(slots, make) } else { slots.map(make) }
}

// Puts a step's births in their pages, and makes those ready to be shown.
fn settle(edit slots: List<Slot>, edit tallies: [Tally], plan: Plan, step: Int) {
  proved require are_sound(slots, plan, step) and add_up(tallies, plan, step)
  claim are_sound(slots, plan, step) and are_settled(slots) and add_up(tallies, plan, step + 1)

  claim if is_at_frame(step, plan.stage) and await_births(old slots, old tallies, plan, step) {
    are_alone(slots, tallies, plan, step)
  }

  // There's one more particle for each birth that's counted.
  claim live_in(slots) - live_in(old slots)
    == tallies.sum(tally => tally.born) - (old tallies).sum(tally => tally.born)

  arrivals = Arrivals.admit(edit slots, edit tallies, plan, step)
  spec waiting = slots
  each_slot(edit slots, population(slots) + arrivals.count, (at, edit slot) => {
    invariant live_in(slots) == live_in(waiting) + arrivals.shares[..at].sum(share => share.count)
    invariant every i in 0..at { identical(slots[i], arrivals.refilled(waiting[i], i, plan)) }

    arrivals.refill(edit slot, at, plan)
  })

  spec refilled = slots
  prove identical(refilled, arrivals.all_refilled(waiting, plan))
  join_small_pages(edit slots, plan, proof_only(step))
  proof if is_at_frame(step, plan.stage) and await_births(old slots, old tallies, plan, step) {
    births_arrive(old slots, old tallies, refilled, tallies, plan, step)
  }
}

// Pages shrink as their runs are freed, and many small ones would be slow.
fn join_small_pages(edit slots: List<Slot>, plan: Plan, step: ProofOnly<Int>) {
  proved require are_sound(slots, plan, step) and are_settled(slots)
  claim are_sound(slots, plan, step) and are_settled(slots) and live_in(slots) == live_in(old slots)
  claim every kind: Size {
    identical(pages_of(slots, kind), joined(survivors(pages_of(old slots, kind)), plan.stage))
  }

  slots.retain(slot => slot.page.live_count > 0)
  spec kept = slots
  prove every kind: Size {
    identical(pages_of(kept, kind), survivors(pages_of(old slots, kind)))
  } by {
    survives_by_kind(old slots, kind)
  }

  for at in reverse 1..slots.size {
    invariant are_sound(slots, plan, step)
      and are_settled(slots)
      and live_in(slots) == live_in(old slots)
    invariant kept.is_empty() or is_joined_from(slots, kept, at - 1, plan.stage)

    spec earlier = slots
    run_count = slots[at - 1].page.run_count + slots[at].page.run_count
    if slots[at - 1].kind == slots[at].kind and run_count <= plan.stage.runs_per_page {
      next = slots.remove(at)
      slots[at - 1].page.append(next.page)
      prove identical(slots[at - 1].page, appended(earlier[at - 1].page, earlier[at].page))
    }

    proof joins_one_more(earlier, slots, kept, at, plan)
  }
}

pub spec fn pages_fit_in(bounds: Bounds?, slots: [Slot], plan: Plan) -> Bool {
  every slot in slots {
    if plan.kinds.get(slot.kind) is some(kind) {
      page_fits_in(bounds, slot.page, kind.breed, plan.effect.shutter)
    }
  }
}

// The bounds of its frame, which are quicker to get than the frame itself.
pub fn World.bounds(self, plan: Plan) -> Bounds? {
  claim has_no_nan(result) and pages_fit_in(result, @slots, plan)

  of_pages = map_slots(
    @slots,
    slot => bounds_of_page(slot.page, plan.kinds[slot.kind].breed, plan.effect.shutter),
  )
  var bounds: Bounds? = none
  for at, found in of_pages {
    invariant has_no_nan(bounds) and pages_fit_in(bounds, @slots[..at], plan)

    bounds = union(bounds, found)
  }

  bounds
}

// The memory that a snapshot of this world takes.
pub fn World.bytes(self, plan: Plan) -> Size {
  snapshot_bytes
    + tally_bytes * @tallies.size
    + @slots.sum(slot => packed_bytes(slot.page, plan.kinds[slot.kind].breed))
}

// Enough of a world to work out the frames after its own, though not to show that one.
pub type Snapshot {
  pub readonly frame: Size,
  pub readonly bytes: Size,
  slots: List<PackedSlot>,
  tallies: List<Tally>,
}

data PackedSlot { kind: Size, page: PackedPage }

// Whether it's a snapshot of this world.
pub spec fn Snapshot.holds(self, world: World, plan: Plan) -> Bool {
  @frame == world.frame
    and @tallies == world.tallies
    and @slots.size == world.slots.size
    and every at, slot in world.slots {
      plan.kinds.get(slot.kind) is some(kind)
        and @slots[at].kind == slot.kind
        and @slots[at].page.holds(slot.page, kind.breed)
    }
}

pub spec fn World.without_streaks(self) -> World {
  World { ..self, slots: @slots.map(slot => slot.without_streaks()) }
}

pub fn World.snapshot(self, plan: Plan) -> Snapshot {
  claim result.frame == @frame and result.bytes == @bytes(plan)
  claim result.holds(self, plan)

  slots = map_slots(@slots, slot => PackedSlot {
    kind: slot.kind,
    page: PackedPage.of(slot.page, plan.kinds[slot.kind].breed),
  })

  Snapshot { frame: @frame, bytes: @bytes(plan), slots, tallies: @tallies }
}

// Goes on from a snapshot. It has to be advanced before it's shown.
pub fn World.restore(edit self, plan: Plan, snapshot: Snapshot) {
  claim @frame == snapshot.frame
  claim every original: World {
    if snapshot.holds(original, plan) and original.is_sound(plan) {
      identical(self, original.without_streaks())
    }
  }

  (@frame, @tallies) = (snapshot.frame, snapshot.tallies)
  @slots.truncate(snapshot.slots.size)
  @slots.grow_to(snapshot.slots.size, Slot { kind: 0 })
  step = @frame * plan.effect.steps_per_frame
  each_slot(edit @slots, snapshot.slots.sum(slot => slot.page.live_count), (at, edit slot) => {
    invariant every original: World {
      if snapshot.holds(original, plan) and original.is_sound(plan) {
        every done in 0..at {
          identical(@slots[done], original.slots[done].without_streaks())
        }
      }
    }

    packed = snapshot.slots[at]
    slot.kind = packed.kind
    packed.page.unpack(edit slot.page, plan.kinds[packed.kind].breed, step)
  })
}
