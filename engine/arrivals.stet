// Decides which of one step's births there's room for, and which page each goes in.
part proofs/arrivals

import ./alone { refilled, shares_for, with_births, with_shares }
import ./births { Births, births_of }
import ./breed { Breed }
import ./limit { Request, share_room }
import ./page { Litter, Page, litter_size, run_size }
import ./plan { Kind, Plan }
import ./slot {
  Slot, are_counted, are_in_order, first_of, first_splits, live_in, pages_are_together, pages_of,
  population,
}
import ./traits { Cohort, are_explained, is_explained }

// One kind's births since the effect began.
pub data Tally { born: Int = 0, skipped: Int = 0 }

// So many of a kind's births, starting from `first`.
pub data Share { first: Size, count: Size }

// There's a Births for each kind, and a Share for each page.
pub type Arrivals {
  births: List<Births>,
  pub readonly shares: List<Share>,
  pub readonly count: Size,
}
  claim @count == @shares.sum(share => share.count)

// Whether the share at a place is of births that are due for this page's kind, at this step.
pub spec fn Arrivals.suits(self, slot: Slot, at: Int, plan: Plan, step: Int) -> Bool {
  @shares.get(at) is some(share)
    and plan.kinds.get(slot.kind) is some(kind)
    and @births.get(slot.kind) is some(births)
    and births.are_of(kind.breed, step)
    and share.first + share.count <= births.count
}

// What refilling makes of the slot at a place.
pub spec fn Arrivals.refilled(self, slot: Slot, at: Int, plan: Plan) -> Slot {
  share = @shares.get(at) else return slot
  births = @births.get(slot.kind) else return slot
  kind = plan.kinds.get(slot.kind) else return slot
  Slot { ..slot, page: refilled(slot.page, births, share, kind.breed) }
}

pub spec fn Arrivals.all_refilled(self, slots: [Slot], plan: Plan) -> [Slot] {
  range_list(0, slots.size).map(at => @refilled(slots[at], at, plan))
}

// The pages of the kind that bursts into this one.
pub spec fn parents_of(slots: [Slot], kind: Kind) -> [Page] {
  if kind.breed.generation > 0 and kind.parents is some(at) { pages_of(slots, at) } else { [] }
}

// How many births of a kind are due at a step, given the pages that have just flown.
pub spec fn due_count(slots: [Slot], kind: Kind, step: Int) -> Int {
  if kind.breed.generation == 0 {
    return kind.breed.release.count_before(step + 1) - kind.breed.release.count_before(step)
  }

  slots.sum(slot => landings_of(slot, kind.parents)) * kind.breed.pieces
}

spec fn landings_of(slot: Slot, kind: Size?) -> Int {
  if slot.kind == kind { slot.page.landings.size } else { 0 }
}

// Counts the births, and adds pages if they need any.
pub fn Arrivals.admit(
  edit slots: List<Slot>,
  edit tallies: [Tally],
  plan: Plan,
  step: Int,
) -> Arrivals {
  spec before = old tallies
  spec kind_count = plan.kinds.size

  proved require are_in_order(slots, kind_count) and are_counted(slots)
  proved require tallies.size == kind_count and live_in(slots) <= plan.effect.particle_limit
  claim are_in_order(slots, kind_count) and are_counted(slots) and result.shares.size == slots.size
  claim every at, slot in slots { result.suits(slot, at, plan, step) }
  claim if are_explained(old slots, plan, step) { are_explained(slots, plan, step) }

  // Each birth that's due is counted once, as born or as skipped.
  claim every at, kind in plan.kinds {
    (born, skipped) = (tallies[at].born - before[at].born, tallies[at].skipped - before[at].skipped)
    born >= 0 and skipped >= 0 and born + skipped == due_count(old slots, kind, step)
  }

  // Those that are counted as born are all given to pages, and they fit within the limit.
  claim result.count == tallies.sum(tally => tally.born) - before.sum(tally => tally.born)
  claim live_in(slots) == live_in(old slots)
  claim live_in(slots) + result.count <= plan.effect.particle_limit

  // None is skipped while there's room, or for the sake of one with a lower priority.
  claim every at, kind in plan.kinds {
    if tallies[at].skipped > before[at].skipped {
      live_in(slots) + result.count == plan.effect.particle_limit
        and every other_at, other in plan.kinds {
          if other.priority < kind.priority { tallies[other_at].born == before[other_at].born }
        }
    }
  }

  claim every kind in plan.kinds { kind.breed.generation == 0 or kind.parents is not none }

  // Unless some of its births are skipped, a kind's pages depend only on its own and its parents'.
  claim every at, kind in plan.kinds {
    if tallies[at].skipped == before[at].skipped {
      identical(
        pages_of(result.all_refilled(slots, plan), at),
        with_births(
          pages_of(old slots, at),
          parents_of(old slots, kind),
          kind.breed,
          step,
          plan.stage,
        ),
      )
    }
  }

  var births = List<Births>()
  for at, kind in plan.kinds {
    invariant births.size == at
    invariant every done in 0..at {
      births[done].count == due_count(slots, plan.kinds[done], step)
        and births[done].are_of(plan.kinds[done].breed, step)
        and are_due(births[done], slots, plan.kinds[done], step)
    }

    births.push(due_births(slots, plan, kind, step))
  }

  granted = grant(births, plan, plan.effect.particle_limit - population(slots))
  var shares = List<Share>()
  for kind, count in granted {
    invariant shares.sum(share => share.count) == granted[..kind].sum()
    invariant every at, share in shares { share.first + share.count <= granted[slots[at].kind] }
    invariant every done in 0..kind {
      is_shared(slots, shares, done, pages_of(old slots, done), granted[done], plan)
    }

    invariant every later in kind..kind_count {
      identical(pages_of(slots, later), pages_of(old slots, later))
    }

    share_out(edit slots, edit shares, kind, count, plan)
  }

  for kind, count in granted {
    invariant every at in 0..kind {
      tallies[at].born == before[at].born + granted[at]
        and tallies[at].skipped == before[at].skipped + births[at].count - granted[at]
    }

    tallies[kind].born += count
    tallies[kind].skipped += births[kind].count - count
  }

  arrivals = Arrivals { births, shares, count: granted.sum() }
  prove every at, kind in plan.kinds {
    if granted[at] == arrivals.births[at].count {
      identical(
        pages_of(arrivals.all_refilled(slots, plan), at),
        with_births(
          pages_of(old slots, at),
          parents_of(old slots, kind),
          kind.breed,
          step,
          plan.stage,
        ),
      )
    }
  } by {
    refills_by_kind(arrivals, slots, at, pages_of(old slots, at), granted[at], plan)
  }

  arrivals
}

fn due_births(slots: [Slot], plan: Plan, kind: Kind, step: Int) -> Births {
  proved require are_in_order(slots, plan.kinds.size)
  claim result.count == due_count(slots, kind, step) and result.are_of(kind.breed, step)
  claim are_due(result, slots, kind, step)

  if kind.breed.generation == 0 { return Births.from_emitter(kind.breed, step) }
  parents = kind.parents else panic("a plan links each burst to its parents")
  (start, end) = (start_of(slots, parents), start_of(slots, parents + 1))
  landings = slots[start..end].flat_map(slot => slot.page.landings)
  prove landings.size == slots.sum(slot => landings_of(slot, kind.parents)) by {
    // Only the parents' pages have landings that count. Saying so saves a long search.
    prove slots[..start].sum(slot => landings_of(slot, kind.parents)) == 0
    prove slots[end..].sum(slot => landings_of(slot, kind.parents)) == 0
    prove landings.size == slots[start..end].sum(slot => landings_of(slot, kind.parents))
  }

  prove identical(landings, parents_of(slots, kind).flat_map(page => page.landings)) by {
    pages_are_together(slots, parents, start, end)
    same_landings(slots[start..end])
  }

  Births.from_landings(kind.breed, landings)
}

fn start_of(slots: [Slot], kind: Size) -> Size {
  proved require every at, slot in slots {
    every earlier in 0..at { slots[earlier].kind <= slot.kind }
  }

  claim result <= slots.size
  claim every at, slot in slots { (at < result) == (slot.kind < kind) }

  slots.partition_point(slot => slot.kind < kind)
}

// Returns how many of each kind's births there's room for.
fn grant(births: [Births], plan: Plan, room: Size) -> List<Size> {
  proved require births.size == plan.kinds.size
  claim result.size == births.size and result.sum() <= room
  claim every at, due in births { result[at] <= due.count }
  claim every at, due in births {
    if result[at] < due.count { result.sum() == room }
  }

  claim every at, due in births {
    every other_at, other in plan.kinds {
      if result[at] < due.count and other.priority < plan.kinds[at].priority {
        result[other_at] == 0
      }
    }
  }

  requests = plan.by_priority.map(kind => Request {
    priority: plan.kinds[kind].priority,
    count: births[kind].count,
  })

  // allow(slow-guard): The order is checked once for each kind, and not for each particle.
  counts = share_room(requests, room)
  var granted = List<Size>.filled(births.size, 0)
  for turn, count in counts {
    invariant granted.sum() == counts[..turn].sum()
    invariant every done in 0..turn { granted[plan.by_priority[done]] == counts[done] }
    invariant every later in turn..counts.size { granted[plan.by_priority[later]] == 0 }

    granted[plan.by_priority[turn]] = count
  }

  prove every at in 0..births.size { plan.by_priority.has(at) }
  granted
}

// Adds a share for each of a kind's pages. Births fill the first vacant lanes, so only the last
// page may grow.
fn share_out(
  edit slots: List<Slot>,
  edit shares: List<Share>,
  kind: Size,
  count: Size,
  plan: Plan,
) {
  proved require are_in_order(slots, plan.kinds.size) and are_counted(slots)
  proved require kind < plan.kinds.size and has_shares_before(slots, shares, kind)
  claim are_in_order(slots, plan.kinds.size) and are_counted(slots)
  claim has_shares_before(slots, shares, kind + 1)
  claim live_in(slots) == live_in(old slots)
  claim shares.sum(share => share.count) == (old shares).sum(share => share.count) + count
  claim every at, share in shares {
    if at < old shares.size {
      share == (old shares)[at] and identical(slots[at], (old slots)[at])
    } else {
      slots[at].kind == kind and share.first + share.count <= count
    }
  }

  claim every step: Int {
    if are_explained(old slots, plan, step) { are_explained(slots, plan, step) }
  }

  claim is_shared(slots, shares, kind, pages_of(old slots, kind), count, plan)
  claim every other in 0..kind + 1 { first_of(slots, other) == first_of(old slots, other) }
  claim every other in kind + 1..plan.kinds.size {
    identical(pages_of(slots, other), pages_of(old slots, other))
  }

  spec start = shares.size
  spec end = first_of(slots, kind + 1)
  spec mine = pages_of(slots, kind)
  proof {
    first_splits(slots, kind, plan.kinds.size)
    first_splits(slots, kind + 1, plan.kinds.size)
    prove start == first_of(slots, kind)
    pages_are_together(slots, kind, start, end)
  }

  page_size = plan.stage.runs_per_page * run_size
  var given: Size = 0
  for at in shares.size..slots.size {
    invariant shares.size == at and given <= count
    invariant at <= end
    invariant shares[start..] + shares_for(mine[at - start..], given, count, plan.stage)
      == shares_for(mine, 0, count, plan.stage)
    invariant shares.sum(share => share.count) == (old shares).sum(share => share.count) + given
    invariant every done, share in shares {
      if done < old shares.size {
        share == (old shares)[done] and slots[done].kind == (old slots)[done].kind
      } else {
        slots[done].kind == kind and share.first + share.count <= count
      }
    }

    if slots[at].kind != kind { break }
    is_last = slots.get(at + 1)?.kind != kind
    lanes = if is_last { page_size } else { slots[at].page.run_count * run_size }
    share = Share { first: given, count: min(count - given, lanes - slots[at].page.live_count) }
    shares.push(share)
    given += share.count
  }

  while given < count {
    invariant are_in_order(slots, plan.kinds.size) and are_counted(slots)
    invariant has_shares_before(slots, shares, kind + 1) and live_in(slots) == live_in(old slots)
    invariant given <= count and end <= shares.size and first_of(slots, kind + 1) == shares.size
    invariant shares[start..] + shares_for([], given, count, plan.stage)
      == shares_for(mine, 0, count, plan.stage)
    invariant every at in start..shares.size {
      identical(slots[at].page, mine.get(at - start) else Page {})
    }

    invariant every other in 0..kind + 1 { first_of(slots, other) == first_of(old slots, other) }
    invariant every other in kind + 1..plan.kinds.size {
      identical(pages_of(slots, other), pages_of(old slots, other))
    }

    invariant shares.sum(share => share.count) == (old shares).sum(share => share.count) + given
    invariant every at, share in shares {
      if at < old shares.size {
        share == (old shares)[at] and identical(slots[at], (old slots)[at])
      } else {
        slots[at].kind == kind and share.first + share.count <= count
      }
    }

    invariant every step: Int {
      if are_explained(old slots, plan, step) { are_explained(slots, plan, step) }
    }

    share = Share { first: given, count: min(count - given, page_size) }
    slots.insert(shares.size, Slot { kind })
    shares.push(share)
    given += share.count
  }
}

// Gives a page its share, given its place among the pages, and frees the runs that are still empty.
pub fn Arrivals.refill(self, edit slot: Slot, at: Size, plan: Plan) {
  proved require slot.page.is_counted() and at < @shares.size
  claim slot.page.is_counted() and slot.kind == old slot.kind
  claim slot.page.live_count == old slot.page.live_count + @shares[at].count
  claim slot.page.landings.is_empty() and identical(slot, @refilled(old slot, at, plan))
  claim every step: Int {
    if @suits(old slot, at, plan, step) and is_explained(old slot, plan, step) {
      is_explained(slot, plan, step)
    }
  }

  refill_page(edit slot.page, @births[slot.kind], @shares[at], plan.kinds[slot.kind].breed)
}

pub fn refill_page(edit page: Page, births: Births, share: Share, breed: Breed) {
  proved require page.is_counted()
  claim page.is_counted() and page.landings.is_empty()
  claim page.live_count == old page.live_count + share.count
  claim every step: Int {
    cohort = Cohort { breed, step }
    if births.are_of(breed, step)
        and share.first + share.count <= births.count
        and cohort.explains_all(old page.blocks) {
      cohort.explains_all(page.blocks)
    }
  }

  var litter = Litter {}, full_blocks: Size = 0, done: Size = 0
  while done < share.count {
    births.make(edit litter, breed, share.first + done)
    size = min(share.count - done, litter_size)
    full_blocks = page.add(litter, size, full_blocks)
    done += size
  }

  // Clearing the list would keep its memory.
  page.landings = []
  page.free_empty_runs(full_blocks)
}
