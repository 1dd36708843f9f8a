fn Page.refill(edit self, first_id: Size, count: Size) {
  var litter = Litter {}, full_blocks: Size = 0
  for done in 0..count by litter_size {
    for lane in 0..litter_size { litter.particles.id[lane] = u64(first_id + done + lane) }
    full_blocks = @add(litter, min(count - done, litter_size), full_blocks)
  }

  @free_empty_runs(full_blocks)
}

fn Page.ids(self) -> List<u64> {
  var ids = List<u64>()
  for at, block in @blocks { each_lane(@marks[at].live, lane => ids.push(block.id[lane])) }
  ids
}

test "vacant lanes are refilled before the page grows" {
  var page = Page {}
  page.refill(0, 128)
  page.marks[0].live = ~2
  page.marks[1].live >>= 1
  page.refill(200, 2)
  expect page.blocks.size == 2 and page.ids()[1] == 200 and page.ids()[127] == 201

  page.refill(300, 1)
  expect page.blocks.size == 3 and page.ids().size == 129
}

test "an empty block is freed" {
  var page = Page {}
  page.refill(0, 65)
  page.marks[0].live = 0
  page.refill(0, 0)
  expect page.blocks.size == 1 and page.ids() == [64]
}

test "an empty run is freed, so a later birth is drawn after the runs that followed it" {
  var page = Page {}
  page.refill(0, 65)
  page.marks[0] = Marks { live: 0x0000_0001_0000_ffff, fragile: 0x0000_0001_ffff_0000 }
  page.refill(0, 0)
  expect page.marks == [Marks { live: 0x0000_0001_0001_ffff, fragile: 0x0000_0000_0001_0000 }]

  page.refill(100, 1)
  expect page.ids()[15..] == [15, 32, 100, 64]
}

test "a refill loses nobody, and survivors keep their order" (rounds: List<(u64, u8)>) {
  var page = Page {}, next_id: Size = 0
  for (kept_lanes, births) in rounds {
    for edit marks in page.marks { marks.live &= kept_lanes }
    survivors = page.ids()
    page.refill(next_id, births)
    expect page.ids().filter(id => id < next_id) == survivors
    expect Set.of(page.ids()).size == survivors.size + births
    next_id += births
  }
}

test "pages that are joined keep their order, and their vacancies" {
  var page = Page {}, next = Page {}
  page.refill(0, 15)
  next.refill(100, 2)
  page.append(next)
  expect page.blocks.size == 1 and page.run_count == 2 and page.live_count == 17

  page.refill(200, 2)
  expect page.ids()[14..] == [14, 200, 100, 101, 201]
}
