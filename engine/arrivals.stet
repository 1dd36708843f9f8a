// Decides which of one step's births there's room for, and which page each goes in.
import ./births { Births }
import ./limit { Request, share_room }
import ./page {
  Litter, Page, are_counted, are_in_order, litter_size, live_in, population, run_size,
}
import ./plan { Kind, Plan }
import ./traits { are_explained, is_explained }

// One kind's births since the effect began.
pub data Tally { born: Int = 0, skipped: Int = 0 }

// So many of a kind's births, starting from `first`.
pub data Share { first: Size, count: Size }

// There's a Births for each kind, and a Share for each page.
pub type Arrivals {
  births: List<Births>,
  pub readonly shares: List<Share>,
  pub readonly count: Size,
}
  claim @count == @shares.sum(share => share.count)

// Whether the share at a place is of births that are due for this page's kind, at this step.
pub spec fn Arrivals.suits(self, page: Page, at: Int, plan: Plan, step: Int) -> Bool {
  @shares.get(at) is some(share)
    and plan.kinds.get(page.kind) is some(kind)
    and @births.get(page.kind) is some(births)
    and births.are_of(kind.breed, step)
    and share.first + share.count <= births.count
}

// How many births of a kind are due at a step, given the pages that have just flown.
pub spec fn due_count(pages: [Page], kind: Kind, step: Int) -> Int {
  if kind.breed.generation == 0 {
    return kind.breed.release.count_before(step + 1) - kind.breed.release.count_before(step)
  }

  pages.sum(page => landings_of(page, kind.parents)) * kind.breed.pieces
}

spec fn landings_of(page: Page, kind: Size?) -> Int {
  if page.kind == kind { page.landings.size } else { 0 }
}

// Counts the births, and adds pages if they need any.
pub fn Arrivals.admit(
  edit pages: List<Page>,
  edit tallies: [Tally],
  plan: Plan,
  step: Int,
) -> Arrivals {
  spec before = old tallies
  spec kind_count = plan.kinds.size

  proved require are_in_order(pages, kind_count) and are_counted(pages)
  proved require tallies.size == kind_count and live_in(pages) <= plan.effect.particle_limit
  claim are_in_order(pages, kind_count) and are_counted(pages) and result.shares.size == pages.size
  claim every at, page in pages { result.suits(page, at, plan, step) }
  claim if are_explained(old pages, plan, step) { are_explained(pages, plan, step) }

  // Each birth that's due is counted once, as born or as skipped.
  claim every at, kind in plan.kinds {
    (born, skipped) = (tallies[at].born - before[at].born, tallies[at].skipped - before[at].skipped)
    born >= 0 and skipped >= 0 and born + skipped == due_count(old pages, kind, step)
  }

  // Those that are counted as born are all given to pages, and they fit within the limit.
  claim result.count == tallies.sum(tally => tally.born) - before.sum(tally => tally.born)
  claim live_in(pages) == live_in(old pages)
  claim live_in(pages) + result.count <= plan.effect.particle_limit

  // None is skipped while there's room, or for the sake of one with a lower priority.
  claim every at, kind in plan.kinds {
    if tallies[at].skipped > before[at].skipped {
      live_in(pages) + result.count == plan.effect.particle_limit
        and every other_at, other in plan.kinds {
          if other.priority < kind.priority { tallies[other_at].born == before[other_at].born }
        }
    }
  }

  var births = List<Births>()
  for at, kind in plan.kinds {
    invariant births.size == at
    invariant every done in 0..at {
      births[done].count == due_count(pages, plan.kinds[done], step)
        and births[done].are_of(plan.kinds[done].breed, step)
    }

    births.push(due_births(pages, plan, kind, step))
  }

  granted = grant(births, plan, plan.effect.particle_limit - population(pages))
  var shares = List<Share>()
  for kind, count in granted {
    invariant are_in_order(pages, kind_count)
      and are_counted(pages)
      and live_in(pages) == live_in(old pages)
    invariant has_shares_before(pages, shares, kind)
    invariant shares.sum(share => share.count) == granted[..kind].sum()
    invariant every at, share in shares { share.first + share.count <= granted[pages[at].kind] }
    invariant if are_explained(old pages, plan, step) { are_explained(pages, plan, step) }

    share_out(edit pages, edit shares, kind, count, plan)
  }

  for kind, count in granted {
    invariant tallies.sum(tally => tally.born)
      == before.sum(tally => tally.born) + granted[..kind].sum()
    invariant every at in 0..kind {
      tallies[at].born == before[at].born + granted[at]
        and tallies[at].skipped == before[at].skipped + births[at].count - granted[at]
    }

    invariant every at in kind..kind_count { tallies[at] == before[at] }

    tallies[kind].born += count
    tallies[kind].skipped += births[kind].count - count
  }

  Arrivals { births, shares, count: granted.sum() }
}

fn due_births(pages: [Page], plan: Plan, kind: Kind, step: Int) -> Births {
  proved require are_in_order(pages, plan.kinds.size)
  claim result.count == due_count(pages, kind, step) and result.are_of(kind.breed, step)

  if kind.breed.generation == 0 { return Births.from_emitter(kind.breed, step) }
  parents = kind.parents else panic("a plan links each burst to its parents")
  (start, end) = (start_of(pages, parents), start_of(pages, parents + 1))
  landings = pages[start..end].flat_map(page => page.landings)
  prove landings.size == pages.sum(page => landings_of(page, kind.parents)) by {
    prove landings.size == pages[start..end].sum(page => page.landings.size)
    prove pages[..start].sum(page => landings_of(page, kind.parents)) == 0
    prove pages[start..end].sum(page => landings_of(page, kind.parents)) == landings.size
    prove pages[end..].sum(page => landings_of(page, kind.parents)) == 0
  }

  Births.from_landings(kind.breed, landings)
}

fn start_of(pages: [Page], kind: Size) -> Size {
  proved require every at, page in pages {
    every earlier in 0..at { pages[earlier].kind <= page.kind }
  }

  claim result <= pages.size
  claim every at, page in pages { (at < result) == (page.kind < kind) }

  pages.partition_point(page => page.kind < kind)
}

// Returns how many of each kind's births there's room for.
fn grant(births: [Births], plan: Plan, room: Size) -> List<Size> {
  proved require births.size == plan.kinds.size
  claim result.size == births.size and result.sum() <= room
  claim every at, due in births { result[at] <= due.count }
  claim every at, due in births {
    if result[at] < due.count { result.sum() == room }
  }

  claim every at, due in births {
    every other_at, other in plan.kinds {
      if result[at] < due.count and other.priority < plan.kinds[at].priority {
        result[other_at] == 0
      }
    }
  }

  requests = plan.by_priority.map(kind => Request {
    priority: plan.kinds[kind].priority,
    count: births[kind].count,
  })

  // allow(slow-guard): The order is checked once for each kind, and not for each particle.
  counts = share_room(requests, room)
  var granted = List<Size>.filled(births.size, 0)
  for turn, count in counts {
    invariant granted.sum() == counts[..turn].sum()
    invariant every done in 0..turn { granted[plan.by_priority[done]] == counts[done] }
    invariant every later in turn..counts.size { granted[plan.by_priority[later]] == 0 }

    granted[plan.by_priority[turn]] = count
  }

  prove every at in 0..births.size { plan.by_priority.has(at) }
  granted
}

// Whether just the pages of the kinds before this one have shares.
spec fn has_shares_before(pages: [Page], shares: [Share], kind: Int) -> Bool {
  shares.size <= pages.size and every at, page in pages { (at < shares.size) == (page.kind < kind) }
}

// Adds a share for each of a kind's pages. Births fill the first vacant lanes, so only the last
// page may grow.
fn share_out(
  edit pages: List<Page>,
  edit shares: List<Share>,
  kind: Size,
  count: Size,
  plan: Plan,
) {
  proved require are_in_order(pages, plan.kinds.size) and are_counted(pages)
  proved require kind < plan.kinds.size and has_shares_before(pages, shares, kind)
  claim are_in_order(pages, plan.kinds.size) and are_counted(pages)
  claim has_shares_before(pages, shares, kind + 1)
  claim live_in(pages) == live_in(old pages)
  claim shares.sum(share => share.count) == (old shares).sum(share => share.count) + count
  claim every at, share in shares {
    if at < old shares.size {
      share == (old shares)[at] and pages[at].kind == (old pages)[at].kind
    } else {
      pages[at].kind == kind and share.first + share.count <= count
    }
  }

  claim every step: Int {
    if are_explained(old pages, plan, step) { are_explained(pages, plan, step) }
  }

  page_size = plan.stage.runs_per_page * run_size
  var given: Size = 0
  for at in shares.size..pages.size {
    invariant shares.size == at and given <= count
    invariant every done in 0..at { pages[done].kind <= kind }
    invariant shares.sum(share => share.count) == (old shares).sum(share => share.count) + given
    invariant every done, share in shares {
      if done < old shares.size {
        share == (old shares)[done] and pages[done].kind == (old pages)[done].kind
      } else {
        pages[done].kind == kind and share.first + share.count <= count
      }
    }

    if pages[at].kind != kind { break }
    is_last = pages.get(at + 1)?.kind != kind
    lanes = if is_last { page_size } else { pages[at].run_count * run_size }
    share = Share { first: given, count: min(count - given, lanes - pages[at].live_count) }
    shares.push(share)
    given += share.count
  }

  while given < count {
    invariant are_in_order(pages, plan.kinds.size) and are_counted(pages)
    invariant has_shares_before(pages, shares, kind + 1) and live_in(pages) == live_in(old pages)
    invariant given <= count
    invariant shares.sum(share => share.count) == (old shares).sum(share => share.count) + given
    invariant every at, share in shares {
      if at < old shares.size {
        share == (old shares)[at] and pages[at].kind == (old pages)[at].kind
      } else {
        pages[at].kind == kind and share.first + share.count <= count
      }
    }

    invariant every step: Int {
      if are_explained(old pages, plan, step) { are_explained(pages, plan, step) }
    }

    share = Share { first: given, count: min(count - given, page_size) }
    pages.insert(shares.size, Page { kind })
    shares.push(share)
    given += share.count
  }
}

// Gives a page its share, given its place among the pages, and frees the runs that are still empty.
pub fn Arrivals.refill(self, edit page: Page, at: Size, plan: Plan) {
  proved require page.is_counted() and at < @shares.size
  claim page.is_counted() and page.kind == old page.kind
  claim page.live_count == old page.live_count + @shares[at].count
  claim page.landings.is_empty()
  claim every step: Int {
    if @suits(old page, at, plan, step) and is_explained(old page, plan, step) {
      is_explained(page, plan, step)
    }
  }

  Share { first, count } = @shares[at]
  var litter = Litter {}, full_blocks: Size = 0, done: Size = 0
  while done < count {
    invariant page.is_counted() and full_blocks <= page.marks.size and page.kind == old page.kind
    invariant done <= count and page.live_count == old page.live_count + done
    invariant every step: Int {
      if @suits(old page, at, plan, step) and is_explained(old page, plan, step) {
        is_explained(page, plan, step)
      }
    }

    @births[page.kind].make(edit litter, plan.kinds[page.kind].breed, first + done)
    size = min(count - done, litter_size)
    full_blocks = page.add(litter, size, full_blocks)
    done += size
  }

  page.landings.clear()
  page.free_empty_runs(full_blocks)
}
