// What the proofs about one step's births need along the way.
part of arrivals

spec fn are_due(births: Births, slots: [Slot], kind: Kind, step: Int) -> Bool {
  (kind.breed.generation == 0 or kind.parents is not none)
    and identical(
      some(births),
      births_of(kind.breed, parents_of(slots, kind).flat_map(page => page.landings), step),
    )
}

// Whether a kind's slots are these pages and then new ones, and have their shares of `count`.
spec fn is_shared(
  slots: [Slot],
  shares: [Share],
  kind: Int,
  pages: [Page],
  count: Size,
  plan: Plan,
) -> Bool {
  (start, end) = (first_of(slots, kind), first_of(slots, kind + 1))
  start <= end <= shares.size <= slots.size
    and shares[start..end] == shares_for(pages, 0, count, plan.stage)
    and every at in start..end {
      identical(slots[at].page, pages.get(at - start) else Page {})
    }
}

proof fn refills_by_kind(
  arrivals: Arrivals,
  slots: [Slot],
  kind: Int,
  pages: [Page],
  count: Size,
  plan: Plan,
) {
  require are_in_order(slots, plan.kinds.size),
    0 <= kind < plan.kinds.size,
    kind < arrivals.births.size
  require is_shared(slots, arrivals.shares, kind, pages, count, plan)
  claim identical(
    pages_of(arrivals.all_refilled(slots, plan), kind),
    with_shares(
      pages,
      shares_for(pages, 0, count, plan.stage),
      arrivals.births[kind],
      plan.kinds[kind].breed,
    ),
  )

  first_splits(slots, kind, plan.kinds.size)
  first_splits(slots, kind + 1, plan.kinds.size)
  pages_are_together(
    arrivals.all_refilled(slots, plan),
    kind,
    first_of(slots, kind),
    first_of(slots, kind + 1),
  )
}

proof fn same_landings(slots: [Slot]) {
  claim identical(
    slots.flat_map(slot => slot.page.landings),
    slots.map(slot => slot.page).flat_map(page => page.landings),
  )
}

// Whether just the pages of the kinds before this one have shares.
spec fn has_shares_before(slots: [Slot], shares: [Share], kind: Int) -> Bool {
  shares.size <= slots.size and every at, slot in slots { (at < shares.size) == (slot.kind < kind) }
}
