// Shows, a step at a time, that an emitter which has had room has the pages that it would alone.
part of world

// The same as `are_alone`, but just before a step's births.
spec fn await_births(slots: [Slot], tallies: [Tally], plan: Plan, step: Int) -> Bool {
  every at, kind in plan.kinds {
    if has_had_room(tallies, plan, kind.emitter) {
      identical(
        pages_of(slots, at),
        before_births(plan.effect.emitters[kind.emitter], kind.breed.generation, step, plan.stage),
      )
    }
  }
}

// The same just after them, and before any pages are joined.
spec fn have_births(slots: [Slot], tallies: [Tally], plan: Plan, step: Int) -> Bool {
  every at, kind in plan.kinds {
    if has_had_room(tallies, plan, kind.emitter) {
      identical(
        pages_of(slots, at),
        after_births(plan.effect.emitters[kind.emitter], kind.breed.generation, step, plan.stage),
      )
    }
  }
}

proof fn births_arrive(
  slots: [Slot],
  tallies: [Tally],
  refilled: [Slot],
  counted: [Tally],
  plan: Plan,
  step: Int,
) {
  require await_births(slots, tallies, plan, step)
  require tallies.size == plan.kinds.size, counted.size == plan.kinds.size
  require every at, kind in plan.kinds {
    0 <= tallies[at].skipped <= counted[at].skipped
      and (kind.breed.generation == 0 or kind.parents is not none)
      and if counted[at].skipped == tallies[at].skipped {
        identical(
          pages_of(refilled, at),
          with_births(pages_of(slots, at), parents_of(slots, kind), kind.breed, step, plan.stage),
        )
      }
  }

  claim have_births(refilled, counted, plan, step)
}

proof fn flies_between_frames(slots: [Slot], tallies: [Tally], plan: Plan, air: Air, step: Int) {
  require step >= 0, not is_at_frame(step, plan.stage), have_births(slots, tallies, plan, step)
  require identical(air_of(plan.stage, step), some(air))
  claim await_births(slots.map(slot => flown_slot(slot, plan, air)), tallies, plan, step + 1)

  prove every at, kind in plan.kinds {
    if has_had_room(tallies, plan, kind.emitter) {
      identical(
        pages_of(slots.map(slot => flown_slot(slot, plan, air)), at),
        before_births(
          plan.effect.emitters[kind.emitter],
          kind.breed.generation,
          step + 1,
          plan.stage,
        ),
      )
    }
  } by {
    flies_by_kind(slots, at, plan, air)
  }
}

proof fn flies_from_frame(slots: [Slot], tallies: [Tally], plan: Plan, air: Air, step: Int) {
  require step >= 0, is_at_frame(step, plan.stage), are_alone(slots, tallies, plan, step)
  require identical(air_of(plan.stage, step), some(air))
  claim await_births(
    slots.map(slot => flown_slot(slot.without_streaks(), plan, air)),
    tallies,
    plan,
    step + 1,
  )

  bare = slots.map(slot => slot.without_streaks())
  prove every at, kind in plan.kinds {
    if has_had_room(tallies, plan, kind.emitter) {
      identical(
        pages_of(bare.map(slot => flown_slot(slot, plan, air)), at),
        before_births(
          plan.effect.emitters[kind.emitter],
          kind.breed.generation,
          step + 1,
          plan.stage,
        ),
      )
    }
  } by {
    starts_streaks_by_kind(slots, at)
    flies_by_kind(bare, at, plan, air)
  }
}

proof fn flies_by_kind(slots: [Slot], kind: Int, plan: Plan, air: Air) {
  require 0 <= kind < plan.kinds.size
  claim identical(
    pages_of(slots.map(slot => flown_slot(slot, plan, air)), kind),
    pages_of(slots, kind).map(page => flown(page, plan.kinds[kind].breed, air, plan.stage)),
  )
}

proof fn starts_streaks_by_kind(slots: [Slot], kind: Int) {
  claim identical(
    pages_of(slots.map(slot => slot.without_streaks()), kind),
    pages_of(slots, kind).map(page => page.without_streaks()),
  )
}

proof fn survives_by_kind(slots: [Slot], kind: Int) {
  claim identical(
    pages_of(slots.filter(slot => slot.page.live_count > 0), kind),
    survivors(pages_of(slots, kind)),
  )
}

// Whether the slots from `start` on have been joined, and the earlier ones are as they were.
spec fn is_joined_from(slots: [Slot], kept: [Slot], start: Int, stage: Stage) -> Bool {
  0 <= start < min(slots.size, kept.size)
    and identical(slots[..start], kept[..start])
    and slots[start].kind == kept[start].kind
    and every kind: Size {
      identical(pages_of(slots[start..], kind), joined(pages_of(kept[start..], kind), stage))
    }
}

proof fn joins_one_more(slots: [Slot], next: [Slot], kept: [Slot], at: Int, plan: Plan) {
  require at >= 1, is_joined_from(slots, kept, at, plan.stage), are_in_order(slots, plan.kinds.size)
  require if slots[at - 1].kind == slots[at].kind
      and slots[at - 1].page.run_count + slots[at].page.run_count <= plan.stage.runs_per_page {
    both = Slot { ..slots[at - 1], page: appended(slots[at - 1].page, slots[at].page) }
    identical(next, slots[..at - 1] + [both] + slots[at + 1..])
  } else {
    identical(next, slots)
  }

  claim is_joined_from(next, kept, at - 1, plan.stage)

  prove identical(slots[at - 1], kept[at - 1])
  prove every kind: Size {
    identical(pages_of(next[at - 1..], kind), joined(pages_of(kept[at - 1..], kind), plan.stage))
  } by {
    first_and_rest(kept[at - 1..], kind)
    first_and_rest(next[at - 1..], kind)
    first_and_rest(slots[at..], kind)
    prove identical(pages_of(slots[at..], kind), joined(pages_of(kept[at..], kind), plan.stage))
    prove if kind < slots[at].kind { pages_of(slots[at..], kind).is_empty() }
  }
}

proof fn first_and_rest(slots: [Slot], kind: Int) {
  require slots.size > 0
  claim identical(
    pages_of(slots, kind),
    (if slots[0].kind == kind { [slots[0].page] } else { [] }) + pages_of(slots[1..], kind),
  )
}
