// Packs a page into about half of its size, for a checkpoint. Twice as many then fit in a budget.
//
// Whatever follows from a particle's id or serial number is left out, and worked out again. So are
// the streaks, so an unpacked page has to be advanced by a frame before it's shown. All else comes
// back bit for bit, even in vacant lanes.
import ./births { recall }
import ./effect { Effect }
import ./lanes { Points }
import ./page { Block, Lane, Marks, Page, lane_count }
import ./plan { Kind }

type Row = [u32; lane_count]

// The rows are in one list, block after block, so that the allocator's rounding is slight.
pub type PackedPage {
  pub readonly kind: Size,
  run_count: Size,
  pub readonly live_count: Size,
  marks: List<Marks>,
  rows: List<Row>,
}

// The language can't say what these take.
const row_bytes = 4 * lane_count
const marks_bytes = 24
const packed_page_bytes = 96

fn rows_per_block(kind: Kind) -> Size {
  5 + (if kind.flutters() { 2 } else { 0 }) + (if kind.generation == 0 { 1 } else { 3 })
}

// The memory that a page takes once it's packed. The allocator rounds its rows up by as much as a
// third or 4 KiB, and its marks by less than 1 KiB.
pub fn packed_bytes(page: Page, kind: Kind) -> Size {
  exact = page.blocks.size * (rows_per_block(kind) * row_bytes + marks_bytes)
  packed_page_bytes + exact + min(exact * 3 / 8, 5 << 10)
}

pub simd fn PackedPage.of(page: Page, kind: Kind) -> PackedPage {
  var rows = List<Row>()
  rows.reserve_exact(page.blocks.size * rows_per_block(kind))
  for block in page.blocks {
    push_points(edit rows, block.position)
    push_points(edit rows, block.velocity)
    push(edit rows, lane => block.airtime[lane].bits())
    if kind.flutters() { push_points(edit rows, block.gust) }
    if kind.generation == 0 {
      push(edit rows, lane => block.serial[lane])
    } else {
      push(edit rows, lane => u32.wrap(block.id[lane]))
      push(edit rows, lane => u32(block.id[lane] >> 32))
      push(edit rows, lane => u32.wrap(block.steps_left[lane]))
    }
  }

  Page { run_count, live_count, marks, .. } = page
  PackedPage { kind: page.kind, run_count, live_count, marks, rows }
}

inline fn push(edit rows: List<Row>, bits_of: fn(Lane) -> u32) {
  var row = [u32(0); lane_count]
  for lane in 0..lane_count { row[lane] = bits_of(lane) }
  rows.push(row)
}

inline fn push_points(edit rows: List<Row>, points: Points<lane_count>) {
  push(edit rows, lane => points.x[lane].bits())
  push(edit rows, lane => points.y[lane].bits())
}

// Overwrites a page, and reuses its memory. The step is the one that it was packed at.
pub simd fn PackedPage.unpack(self, edit page: Page, effect: Effect, kind: Kind, step: Int) {
  (page.kind, page.run_count, page.live_count) = (@kind, @run_count, @live_count)
  page.landings.clear()
  page.marks.clear()
  page.marks.extend(@marks)
  page.blocks.truncate(@marks.size)
  page.blocks.grow_to(@marks.size, Block {})

  row_count = rows_per_block(kind)
  elders = u32(kind.release.due_before(step))
  for at, edit block in page.blocks {
    rows = @rows.chunk(at, row_count)
    block.position = points_of(rows[0], rows[1])
    block.previous = block.position
    block.velocity = points_of(rows[2], rows[3])
    block.airtime = floats_of(rows[4])
    block.gust = if kind.flutters() { points_of(rows[5], rows[6]) } else { Points {} }
    last = rows[row_count - 1]
    if kind.generation == 0 {
      block.serial = last
    } else {
      (lows, highs) = (rows[row_count - 3], rows[row_count - 2])
      for lane in 0..lane_count { block.id[lane] = u64(highs[lane]) << 32 | lows[lane] }
      for lane in 0..lane_count { block.steps_left[lane] = i32.wrap(last[lane]) }
    }

    recall(edit block, effect, kind, step, elders)
  }
}

inline fn points_of(x: Row, y: Row) -> Points<lane_count> {
  Points { x: floats_of(x), y: floats_of(y) }
}

inline fn floats_of(row: Row) -> [F32; lane_count] {
  var floats = [F32(0.0); lane_count]
  for lane in 0..lane_count { floats[lane] = F32.from_bits(row[lane]) }
  floats
}
