// A world keeps all its pages in one list, and each has a label that says whose it is. The page
// itself has none, so what happens to it can't depend on its kind's place in the plan.
import ./page { Page }

pub data Slot {
  // Its kind's place in the plan.
  kind: Size,
  page: Page = Page {},
}

pub spec fn Slot.without_streaks(self) -> Slot { Slot { ..self, page: @page.without_streaks() } }

pub spec fn are_counted(slots: [Slot]) -> Bool {
  every slot in slots { slot.page.is_counted() }
}

// Whether they're in the order of their kinds, and each is of one of the first so many.
pub spec fn are_in_order(slots: [Slot], kind_count: Int) -> Bool {
  every at, slot in slots {
    slot.kind < kind_count and every earlier in 0..at { slots[earlier].kind <= slot.kind }
  }
}

pub spec fn live_in(slots: [Slot]) -> Int { slots.sum(slot => slot.page.live_count) }

pub fn population(slots: [Slot]) -> Size {
  claim result == live_in(slots)

  slots.sum(slot => slot.page.live_count)
}
