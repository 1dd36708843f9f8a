// A world keeps all its pages in one list, and each has a label that says whose it is. The page
// itself has none, so what happens to it can't depend on its kind's place in the plan.
import ./page { Page }

pub data Slot {
  // Its kind's place in the plan.
  kind: Size,
  page: Page = Page {},
}

pub spec fn Slot.without_streaks(self) -> Slot { Slot { ..self, page: @page.without_streaks() } }

pub spec fn are_counted(slots: [Slot]) -> Bool {
  every slot in slots { slot.page.is_counted() }
}

// Whether they're in the order of their kinds, and each is of one of the first so many.
pub spec fn are_in_order(slots: [Slot], kind_count: Int) -> Bool {
  every at, slot in slots {
    slot.kind < kind_count and every earlier in 0..at { slots[earlier].kind <= slot.kind }
  }
}

pub spec fn live_in(slots: [Slot]) -> Int { slots.sum(slot => slot.page.live_count) }

pub fn population(slots: [Slot]) -> Size {
  claim result == live_in(slots)

  slots.sum(slot => slot.page.live_count)
}

pub spec fn pages_of(slots: [Slot], kind: Int) -> [Page] {
  slots.filter(slot => slot.kind == kind).map(slot => slot.page)
}

// Where a kind's slots begin, if they're in order.
pub spec fn first_of(slots: [Slot], kind: Int) -> Int { slots.count(slot => slot.kind < kind) }

pub proof fn first_splits(slots: [Slot], kind: Int, kind_count: Int) {
  require are_in_order(slots, kind_count)
  claim every at, slot in slots { (at < first_of(slots, kind)) == (slot.kind < kind) }

  if slots.size > 0 { first_splits(slots[..slots.size - 1], kind, kind_count) }
}

pub proof fn pages_are_together(slots: [Slot], kind: Int, start: Int, end: Int) {
  require 0 <= start <= end <= slots.size
  require every at, slot in slots { (start <= at < end) == (slot.kind == kind) }
  claim identical(pages_of(slots, kind), slots[start..end].map(slot => slot.page))

  prove slots[..start].filter(slot => slot.kind == kind).is_empty()
  prove slots[end..].filter(slot => slot.kind == kind).is_empty()
}
