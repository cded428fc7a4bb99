// Cuts a deed into pages. It's laid out as one long roll of lines, on which each pair of clauses is
// a single block, so that wherever a page ends, it ends at the same line in both columns.

pub const lines_per_page = 46

// `gap` is the blank lines before it. The first `together` lines, which may reach into the next
// block, are kept on one page if they fit on one.
pub data Block { height: Size, gap: u8, together: Size }

// Lines `from` up to `to` of a block, the first of which is `top` lines down its page.
pub data Slice { block: Size, from: Int, to: Int, top: Int } where 0 <= from < to

// Where on the roll each block starts.
pub fn place(blocks: [Block]) -> List<Int> {
  claim result.size == blocks.size
  claim every start in result { start >= 0 }

  // Blocks stay in order, and none overlaps another.
  claim every later in 0..blocks.size {
    every earlier in 0..later { result[earlier] + blocks[earlier].height <= result[later] }
  }

  var starts = List<Int>(), end = 0
  for block in blocks {
    start = start_after(end, block)
    starts.push(start)
    end = start + block.height
  }

  starts
}

fn start_after(end: Int, block: Block) -> Int {
  if end % lines_per_page == 0 { return end }
  next_page = (end / lines_per_page + 1) * lines_per_page
  start = end + block.gap
  if start + block.together > next_page { return next_page }

  // Starting a line later keeps the last line from being alone on the next page.
  if start + block.height == next_page + 1 { start + 1 } else { start }
}

fn count_pages(blocks: [Block], starts: [Int]) -> Int {
  require starts.size == blocks.size

  last = blocks.last() else return 1
  (starts[blocks.size - 1] + last.height).ceil_div(lines_per_page)
}

// The part of a block that's on a page, where pages count from 0.
fn slice_on(page: Size, block: Size, start: Size, height: Size) -> Slice? {
  // A line is on the page that its place on the roll says, and on no other.
  claim every line in 0..height {
    (result is some(slice) and slice.from <= line < slice.to)
      == ((start + line) / lines_per_page == page)
  }

  claim if result is some(slice) {
    slice.block == block
      and 0 <= slice.from < slice.to <= height
      and page * lines_per_page + slice.top == start + slice.from
      and 0 <= slice.top
      and slice.top + slice.to - slice.from <= lines_per_page
  }

  page_start = page * lines_per_page
  from = max(0, page_start - start)
  to = min(height, page_start + lines_per_page - start)
  if from >= to { return none }
  Slice { block, from, to, top: start + from - page_start }
}

pub spec fn shows(page: [Slice], block: Int, line: Int) -> Bool {
  any slice in page { slice.block == block and slice.from <= line < slice.to }
}

// The slice has only lines that its block has, and none of them is off the page.
pub spec fn fits(slice: Slice, blocks: [Block]) -> Bool {
  slice.block < blocks.size
    and 0 <= slice.from < slice.to <= blocks[slice.block].height
    and 0 <= slice.top
    and bottom(slice) <= lines_per_page
}

spec fn bottom(slice: Slice) -> Int { slice.top + slice.to - slice.from }

fn slices_on(page: Size, blocks: [Block], starts: [Int]) -> List<Slice> {
  require starts.size == blocks.size
  claim every at in 0..blocks.size {
    every line in 0..blocks[at].height {
      shows(result, at, line) == ((starts[at] + line) / lines_per_page == page)
    }
  }

  claim every slice in result {
    fits(slice, blocks) and page * lines_per_page + slice.top == starts[slice.block] + slice.from
  }

  claim every later in 0..result.size {
    every earlier in 0..later { result[earlier].block < result[later].block }
  }

  var slices = List<Slice>()
  for at, block in blocks {
    if slice_on(page, at, starts[at], block.height) is some(slice) { slices.push(slice) }
  }

  slices
}

pub fn paginate(blocks: [Block]) -> List<List<Slice>> {
  // Every line of every block is on exactly one page.
  claim every at in 0..blocks.size {
    every line in 0..blocks[at].height {
      home = (place(blocks)[at] + line) / lines_per_page
      0 <= home < result.size
        and every page in 0..result.size { shows(result[page], at, line) == (page == home) }
    }
  }

  // Each slice is inside its page, at the height that its place on the roll gives it.
  claim every page, slices in result {
    every slice in slices {
      fits(slice, blocks)
        and page * lines_per_page + slice.top == place(blocks)[slice.block] + slice.from
    }
  }

  // A page has its blocks once each and in order, and none is drawn over another.
  claim every slices in result {
    every later in 0..slices.size {
      every earlier in 0..later {
        slices[earlier].block < slices[later].block and bottom(slices[earlier]) <= slices[later].top
      }
    }
  }

  // Turning a page never goes back in the deed.
  claim every later in 0..result.size {
    every earlier in 0..later {
      every a in result[earlier] {
        every b in result[later] { a.block < b.block or (a.block == b.block and a.to <= b.from) }
      }
    }
  }

  starts = place(blocks)
  List.filled_by(count_pages(blocks, starts), page => slices_on(page, blocks, starts))
}
