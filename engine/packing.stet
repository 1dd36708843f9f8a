// Packs a page into about half of its size, for a checkpoint. Twice as many then fit in a budget.
//
// Whatever follows from a particle's id or serial number is left out, and worked out again. So are
// the streaks, so an unpacked page has to be advanced by a frame before it's shown. All else comes
// back bit for bit, even in vacant lanes.
import ./births { recall }
import ./breed { Breed }
import ./lanes { Points }
import ./page { Block, Lane, Marks, Page, drop_blocks, lane_count }
import ./traits { Cohort, traits_of }

type Row = [u32; lane_count]

// The rows are in one list, block after block, so that the allocator's rounding is slight.
pub type PackedPage {
  run_count: Size,
  pub readonly live_count: Size,
  marks: List<Marks>,
  rows: List<Row>,
}

// The language can't say what these take.
const row_bytes = 4 * lane_count
const marks_bytes = 32
const packed_page_bytes = 96

fn rows_per_block(breed: Breed) -> Size {
  5 + (if breed.flutters() { 2 } else { 0 }) + (if breed.is_timed_by_serial() { 1 } else { 3 })
}

// The memory that a page takes once it's packed. The allocator rounds its rows up by as much as a
// third or 4 KiB, and its marks by less than 1 KiB.
pub fn packed_bytes(page: Page, breed: Breed) -> Size {
  exact = page.blocks.size * (rows_per_block(breed) * row_bytes + marks_bytes)
  packed_page_bytes + exact + min(exact * 3 / 8, 5 << 10)
}

// Whether this is what packing a page gives.
pub spec fn PackedPage.holds(self, page: Page, breed: Breed) -> Bool {
  count = rows_per_block(breed)
  (@run_count, @live_count, @marks) == (page.run_count, page.live_count, page.marks)
    and @rows.size == page.blocks.size * count
    and every at, block in page.blocks {
      are_rows_of(@rows[at * count..(at + 1) * count], block, breed)
    }
}

spec fn are_rows_of(rows: [Row], block: Block, breed: Breed) -> Bool {
  count = rows_per_block(breed)
  rows.size == count
    and are_bits_of(rows[0], block.position.x)
    and are_bits_of(rows[1], block.position.y)
    and are_bits_of(rows[2], block.velocity.x)
    and are_bits_of(rows[3], block.velocity.y)
    and are_bits_of(rows[4], block.airtime)
    and (not breed.flutters()
      or (are_bits_of(rows[5], block.gust.x) and are_bits_of(rows[6], block.gust.y)))
    and (breed.generation > 0
      or breed.release.is_even()
      or are_bits_of(rows[count - 3], block.next_move))
    and every lane in 0..lane_count {
      if breed.generation == 0 {
        rows[count - 1][lane] == block.serial[lane]
          and (breed.release.is_even() or i32.wrap(rows[count - 2][lane]) == block.steps_left[lane])
      } else {
        (u64(rows[count - 2][lane]) << 32 | rows[count - 3][lane]) == block.id[lane]
          and i32.wrap(rows[count - 1][lane]) == block.steps_left[lane]
      }
    }
}

spec fn are_bits_of(row: Row, floats: [F32; lane_count]) -> Bool {
  every lane in 0..lane_count { identical(F32.from_bits(row[lane]), floats[lane]) }
}

pub simd fn PackedPage.of(page: Page, breed: Breed) -> PackedPage {
  claim result.holds(page, breed)

  row_count = rows_per_block(breed)
  var rows = List<Row>()
  rows.reserve_exact(page.blocks.size * row_count)
  for block in page.blocks { push_block(edit rows, block, breed) }

  Page { run_count, live_count, marks, .. } = page
  PackedPage { run_count, live_count, marks, rows }
}

inline fn push_block(edit rows: List<Row>, block: Block, breed: Breed) {
  claim (old rows).is_prefix_of(rows) and are_rows_of(rows[old rows.size..], block, breed)

  rows.push(bits_of(block.position.x))
  rows.push(bits_of(block.position.y))
  rows.push(bits_of(block.velocity.x))
  rows.push(bits_of(block.velocity.y))
  rows.push(bits_of(block.airtime))
  if breed.flutters() {
    rows.push(bits_of(block.gust.x))
    rows.push(bits_of(block.gust.y))
  }

  if breed.generation == 0 {
    if not breed.release.is_even() {
      rows.push(bits_of(block.next_move))
      rows.push(row_of(lane => u32.wrap(block.steps_left[lane])))
    }

    rows.push(block.serial)
  } else {
    rows.push(row_of(lane => u32.wrap(block.id[lane])))
    rows.push(row_of(lane => u32(block.id[lane] >> 32)))
    rows.push(row_of(lane => u32.wrap(block.steps_left[lane])))
  }
}

inline fn bits_of(floats: [F32; lane_count]) -> Row {
  claim are_bits_of(result, floats)

  row_of(lane => floats[lane].bits())
}

inline fn row_of(bits_at: fn(Lane) -> u32) -> Row {
  var row = [u32(0); lane_count]
  for lane in 0..lane_count { row[lane] = bits_at(lane) }
  row
}

// Overwrites a page, and reuses its memory. The step is the one that it was packed at.
pub simd fn PackedPage.unpack(self, edit page: Page, breed: Breed, step: Int) {
  spec cohort = Cohort { breed, step }

  // All but the streaks comes back, whatever was in the page.
  claim every original: Page {
    if @holds(original, breed)
        and original.is_counted()
        and original.landings.is_empty()
        and cohort.explains_all(original.blocks) {
      identical(page, original.without_streaks())
    }
  }

  (page.run_count, page.live_count) = (@run_count, @live_count)
  page.landings.clear()
  page.marks.clear()
  page.marks.extend(@marks)
  drop_blocks(edit page.blocks, @marks.size)
  page.blocks.grow_to(@marks.size, Block {})

  row_count = rows_per_block(breed)
  elders = u32(breed.release.due_before(step))
  for at, edit block in page.blocks {
    invariant every original: Page {
      if @holds(original, breed)
          and original.is_counted()
          and cohort.explains_all(original.blocks) {
        every done in 0..at {
          identical(page.blocks[done], original.blocks[done].without_streaks())
        }
      }
    }

    unpack_block(edit block, @rows.chunk(at, row_count), breed, step, elders)
  }
}

inline fn unpack_block(edit block: Block, rows: [Row], breed: Breed, step: Int, elders: u32) {
  spec cohort = Cohort { breed, step }

  proved require elders == breed.release.count_before(step)
  claim every original: Block {
    if are_rows_of(rows, original, breed) and cohort.explains_first(original, lane_count) {
      identical(block, original.without_streaks())
    }
  }

  block.position = points_of(rows[0], rows[1])
  block.previous = block.position
  block.velocity = points_of(rows[2], rows[3])
  block.airtime = floats_of(rows[4])
  block.gust = if breed.flutters() { points_of(rows[5], rows[6]) } else { Points {} }
  last = rows[rows.size - 1]
  if breed.generation == 0 {
    block.serial = last
    if not breed.release.is_even() {
      block.next_move = floats_of(rows[rows.size - 3])
      for lane in 0..lane_count { block.steps_left[lane] = i32.wrap(rows[rows.size - 2][lane]) }
    }
  } else {
    (lows, highs) = (rows[rows.size - 3], rows[rows.size - 2])
    for lane in 0..lane_count { block.id[lane] = u64(highs[lane]) << 32 | lows[lane] }
    for lane in 0..lane_count { block.steps_left[lane] = i32.wrap(last[lane]) }
  }

  recall(edit block, breed, step, elders)
  prove every original: Block {
    if are_rows_of(rows, original, breed) and cohort.explains_first(original, lane_count) {
      identical(block, original.without_streaks())
    }
  } by {
    prove every lane in 0..lane_count {
      identical(traits_of(block, lane), traits_of(original, lane))
    } by {
      unfold cohort.explains(traits_of(original, lane))
      unfold cohort.explains(traits_of(block, lane))
    }
  }
}

inline fn points_of(x: Row, y: Row) -> Points<lane_count> {
  Points { x: floats_of(x), y: floats_of(y) }
}

inline fn floats_of(row: Row) -> [F32; lane_count] {
  claim every floats: [F32; lane_count] {
    if are_bits_of(row, floats) { identical(result, floats) }
  }

  var floats = [F32(0.0); lane_count]
  for lane in 0..lane_count { floats[lane] = F32.from_bits(row[lane]) }
  floats
}
