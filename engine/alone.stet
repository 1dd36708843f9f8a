// Defines, for proofs, what an emitter's pages hold if it plays alone and with no particle limit.
// Nothing here is given another emitter, so none can change the answer.
import ./air { Air }
import ./arrivals { Share, refill_page }
import ./births { Births, births_of }
import ./breed { Breed, known_breed }
import ./effect { Emitter }
import ./flight { fly }
import ./page { Page, run_size }
import ./stage { Stage }

// One generation's pages at a step, once that step's births are in them.
pub spec fn alone(emitter: Emitter, generation: Int, step: Int, stage: Stage) -> [Page] {
  decreases (max(step, 0), 2)

  pages = after_births(emitter, generation, step, stage)
  if is_at_frame(step, stage) { joined(survivors(pages), stage) } else { pages }
}

pub spec fn after_births(emitter: Emitter, generation: Int, step: Int, stage: Stage) -> [Page] {
  decreases (max(step, 0), 1)

  breed = breed_of(emitter, generation, stage) else return []
  parents = before_births(emitter, generation - 1, step, stage)
  with_births(before_births(emitter, generation, step, stage), parents, breed, step, stage)
}

pub spec fn before_births(emitter: Emitter, generation: Int, step: Int, stage: Stage) -> [Page] {
  decreases (max(step, 0), 0)

  if step <= 0 { return [] }
  breed = breed_of(emitter, generation, stage) else return []
  air = air_of(stage, step - 1) else return []
  earlier = alone(emitter, generation, step - 1, stage)
  pages = if is_at_frame(step - 1, stage) {
    earlier.map(page => page.without_streaks())
  } else {
    earlier
  }

  pages.map(page => flown(page, breed, air, stage))
}

pub spec fn is_at_frame(step: Int, stage: Stage) -> Bool {
  stage.steps_per_frame > 0 and step % stage.steps_per_frame == 0
}

spec fn breed_of(emitter: Emitter, generation: Int, stage: Stage) -> Breed? {
  known_breed(emitter, try Size.of(generation), stage)
}

pub spec fn air_of(stage: Stage, step: Int) -> Air? { known_air(stage, try Int.of(step)) }

// Gives a generation's pages all the births that are due, given its parents' pages.
pub spec fn with_births(
  pages: [Page],
  parents: [Page],
  breed: Breed,
  step: Int,
  stage: Stage,
) -> [Page] {
  opaque

  births = births_of(breed, parents.flat_map(page => page.landings), step) else return pages
  count = Size.of(births.count) else return pages
  with_shares(pages, shares_for(pages, 0, count, stage), births, breed)
}

// Shares beyond the last page go in new ones.
pub spec fn with_shares(pages: [Page], shares: [Share], births: Births, breed: Breed) -> [Page] {
  range_list(0, shares.size)
    .map(at => refilled(pages.get(at) else Page {}, births, shares[at], breed))
}

// Shares out the births from `given` up to `count`.
pub spec fn shares_for(pages: [Page], given: Size, count: Size, stage: Stage) -> [Share] {
  decreases (pages.size, max(count - given, 0))

  if given > count or (given == count and pages.is_empty()) { return [] }
  page = pages.first() else Page {}
  lanes = if pages.size > 1 { page.run_count * run_size } else { stage.runs_per_page * run_size }
  share = Share { first: given, count: max(min(count - given, lanes - page.live_count), 0) }
  [share] + shares_for(pages[min(1, pages.size)..], given + share.count, count, stage)
}

pub spec fn survivors(pages: [Page]) -> [Page] { pages.filter(page => page.live_count > 0) }

pub spec fn joined(pages: [Page], stage: Stage) -> [Page] {
  claim result.is_empty() == pages.is_empty()

  if pages.size <= 1 { return pages }
  rest = joined(pages[1..], stage)
  if pages[0].run_count + rest[0].run_count > stage.runs_per_page { return [pages[0]] + rest }
  [appended(pages[0], rest[0])] + rest[1..]
}

// The rest of this file wraps the engine's own steps, which edit a page, as functions that return
// one. To a proof, a `known_` function gives none if its step panics.

pub spec fn flown(page: Page, breed: Breed, air: Air, stage: Stage) -> Page {
  if page.is_counted() { known_flight(page, breed, air, stage) else page } else { page }
}

pub spec fn refilled(page: Page, births: Births, share: Share, breed: Breed) -> Page {
  if page.is_counted() { known_refill(page, births, share, breed) else page } else { page }
}

pub spec fn appended(page: Page, next: Page) -> Page {
  if page.is_counted() and next.is_counted() { known_join(page, next) else page } else { page }
}

fn known_air(stage: Stage, step: Int) -> Air? { Air.during(stage, step) }

fn known_flight(take page: Page, breed: Breed, air: Air, stage: Stage) -> Page? {
  proved require page.is_counted()

  fly(edit page, breed.dynamics, air, stage.scenery)
  page
}

fn known_refill(take page: Page, births: Births, share: Share, breed: Breed) -> Page? {
  proved require page.is_counted()

  refill_page(edit page, births, share, breed)
  page
}

fn known_join(take page: Page, take next: Page) -> Page? {
  proved require page.is_counted() and next.is_counted()

  page.append(next)
  page
}
