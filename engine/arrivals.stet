// Decides which of one step's births there's room for, and which page each goes in.
import ./births { Births }
import ./limit { Request, share_room }
import ./page { Litter, Page, litter_size, population, run_size }
import ./plan { Plan }

// One kind's births since the effect began.
pub data Tally { born: Int = 0, skipped: Int = 0 }

// So many of a kind's births, starting from `first`.
data Share { first: Size, count: Size }

// There's a Births for each kind, and a Share for each page.
pub type Arrivals { births: List<Births>, shares: List<Share>, pub readonly count: Size }

// Counts the births, and adds pages if they need any. The pages are in the order of their kinds.
pub fn Arrivals.admit(
  edit pages: List<Page>,
  edit tallies: [Tally],
  plan: Plan,
  step: Int,
) -> Arrivals {
  births = plan.kinds.map(kind => if kind.parents is some(parents) {
    landings =
      pages[start_of(pages, parents)..start_of(pages, parents + 1)].flat_map(page => page.landings)
    Births.from_landings(plan.effect, kind, landings)
  } else {
    Births.from_emitter(kind, step)
  })

  requests = plan.by_priority.map(kind => Request {
    priority: plan.kinds[kind].priority,
    count: births[kind].count,
  })

  room = plan.effect.particle_limit - population(pages)
  var granted = List<Size>.filled(births.size, 0)

  // allow(slow-guard): The order is checked once for each kind, and not for each particle.
  for at, count in share_room(requests, room) { granted[plan.by_priority[at]] = count }

  var shares = List<Share>()
  for kind, count in granted {
    tallies[kind].born += count
    tallies[kind].skipped += births[kind].count - count
    share_out(edit pages, edit shares, kind, count, plan.runs_per_page * run_size)
  }

  Arrivals { births, shares, count: granted.sum() }
}

fn start_of(pages: [Page], kind: Size) -> Size { pages.partition_point(page => page.kind < kind) }

// Adds a share for each of a kind's pages, which are the next ones that have none. Births fill the
// first vacant lanes, so only the last page may grow.
fn share_out(
  edit pages: List<Page>,
  edit shares: List<Share>,
  kind: Size,
  count: Size,
  page_size: Size,
) {
  var given: Size = 0
  for at in shares.size..pages.size {
    if pages[at].kind != kind { break }
    is_last = pages.get(at + 1)?.kind != kind
    lanes = if is_last { page_size } else { pages[at].run_count * run_size }
    share = Share { first: given, count: min(count - given, lanes - pages[at].live_count) }
    shares.push(share)
    given += share.count
  }

  for first in given..count by page_size {
    pages.insert(shares.size, Page { kind })
    shares.push(Share { first, count: min(count - first, page_size) })
  }
}

// Gives a page its share, given its place among the pages, and frees the runs that are still empty.
pub fn Arrivals.refill(self, edit page: Page, at: Size, plan: Plan) {
  Share { first, count } = @shares[at]
  var litter = Litter {}, full_blocks: Size = 0
  for done in 0..count by litter_size {
    @births[page.kind].make(edit litter, plan.effect, plan.kinds[page.kind], first + done)
    full_blocks = page.add(litter, min(count - done, litter_size), full_blocks)
  }

  page.landings.clear()
  page.free_empty_runs(full_blocks)
}
