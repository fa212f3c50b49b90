// The blocks of a file, or the shadow blocks that a run has for one.
//
// A few blocks in a row are kept together as a page, which is one piece of memory. Copies share
// their pages, and a change copies only the shared pages that it touches.

import ./spans { Spans }
import ./trie { Trie }

// The number of commits that have changed the volume.
pub type Version = Int

pub type BlockSize = Int where 1 <= it <= 1 << 24
pub type Layout { pub readonly block_size: BlockSize, page_size: BlockSize }

// This was chosen by timing. Smaller pages take longer to allocate and free. Larger ones gain
// little, fragment the heap, and make a commit that changes one byte copy more.
const best_page_size = 12 << 10
const most_blocks_in_page = 4

pub fn Layout.new(block_size: BlockSize) -> Layout {
  blocks = (best_page_size / block_size).clamp(1, most_blocks_in_page)
  Layout { block_size, page_size: blocks * block_size }
}

// A position with no block reads as zeros. No block lies wholly past `size`.
pub type Contents {
  pub readonly size: Int = 0,
  pub readonly block_count: Int = 0,

  // The version that last replaced the whole file, and whether any has changed a block since.
  rewritten_in: Version = 0,
  is_patched: Bool = false,
  pages: Trie<Page> = Trie.new(),
}

// `bytes` begins `start` bytes into the page, and all else is zeros. For each block, `stamps` has
// the version that patched it, or one of the two values below. A page has at least one block.
type Page {
  start: Int = 0,
  bytes: List<u8> = [],
  stamps: [Version; most_blocks_in_page] = [absent; most_blocks_in_page],
}

const absent = -1
const unpatched = 0

const cache_line = 64

pub fn Contents.new() -> Contents { Contents {} }

// Calls `visit` in order with each stretch of stored bytes between `start` and `end`, and its
// offset in the file. The bytes that it skips are zeros.
pub inline fn Contents.each_part(self, layout: Layout, start: Int, end: Int, visit: fn(Int, [u8])) {
  each_page(layout, start, end, (index, base, low, high) => {
    page = @pages.get(index) else return
    first = max(low, page.start)
    last = min(high, page.start + page.bytes.size)
    if first < last {
      visit(base + first, page.bytes[first - page.start..last - page.start])
    }
  })
}

// Starts fetching these bytes into the processor's cache.
pub fn Contents.prefetch(self, layout: Layout, start: Int, end: Int) {
  @each_part(layout, start, end, (_, part) => {
    for at in 0..part.size by cache_line { part.prefetch(at) }
  })
}

// Starts fetching just the ends of each page, so that a copy doesn't wait for them one by one.
pub fn Contents.prefetch_pages(self, layout: Layout, start: Int, end: Int) {
  @each_part(layout, start, end, (_, part) => {
    part.prefetch(0)
    part.prefetch(part.size - 1)
  })
}

// Counts the positions between two offsets that have no block.
pub fn Contents.missing_blocks(self, layout: Layout, start: Int, end: Int) -> Int {
  var count = 0
  each_page(layout, start, end, (index, _, low, high) => {
    page = @pages.get(index)
    for at in low / layout.block_size..=(high - 1) / layout.block_size {
      count += Int(not (page is some(found) and found.stamps[at] != absent))
    }
  })

  count
}

// Counts the blocks that lie wholly past `offset`.
pub fn Contents.blocks_past(self, layout: Layout, offset: Int) -> Int {
  var count = 0
  @each_age_past(layout, offset, (_, blocks) => { count += blocks })
  count
}

// Calls `visit` with the version that the blocks wholly past `offset` date from, and how many do.
// It may be given a version more than once.
pub fn Contents.each_age_past(self, layout: Layout, offset: Int, visit: fn(Version, Int)) {
  if offset == 0 and not @is_patched {
    if @block_count > 0 { visit(@rewritten_in, @block_count) }
    return
  }

  @pages.each_from(offset / layout.page_size, (index, page) => {
    for at, stamp in page.stamps {
      if stamp != absent and index * layout.page_size + at * layout.block_size >= offset {
        visit(max(stamp, @rewritten_in), 1)
      }
    }
  })
}

// Changes that a run makes to its shadow blocks

pub fn Contents.write(edit self, layout: Layout, offset: Int, bytes: [u8]) {
  each_page(layout, offset, offset + bytes.size, (index, base, low, high) => {
    @pages.update(index, Page.new, (edit page) => {
      @block_count += page.take_blocks(low / layout.block_size, (high - 1) / layout.block_size)
      page.write(layout, low, bytes[base + low - offset..base + high - offset])
    })

    @size = max(@size, base + high)
  })
}

// Gives the byte at `offset` a block, without changing it.
pub fn Contents.take_block(edit self, layout: Layout, offset: Int) {
  require offset < @size

  at = offset % layout.page_size / layout.block_size
  @pages.update(offset / layout.page_size, Page.new, (edit page) => {
    @block_count += page.take_blocks(at, at)
  })
}

pub fn Contents.resize(edit self, layout: Layout, size: Int) {
  if size < @size {
    @block_count -= @blocks_past(layout, size)
    for index in @pages.keys_from(size / layout.page_size) {
      kept = size - index * layout.page_size
      var blocks_left = 0
      if kept > 0 {
        @pages.update(index, Page.new, (edit page) => { blocks_left = page.cut(layout, kept) })
      }

      if blocks_left == 0 { @pages.remove(index) }
    }
  }

  @size = size
}

// Changes that a commit makes

// Turns shadow blocks into a whole file.
pub fn Contents.date(edit self, version: Version) { @rewritten_in = version }

// Lays the `written` bytes of `shadows` over the file, which already reaches that far. Each shadow
// block takes the place of the file's, and `replaced` is told the age of any that was there.
pub fn Contents.patch(
  edit self,
  layout: Layout,
  take shadows: Contents,
  written: Spans,
  version: Version,
  replaced: fn(Version),
) {
  @is_patched = true
  for index in shadows.pages.keys_from(0) {
    shadow = (shadows.pages.remove(index) else panic("it was just found")).into_owned()
    base = index * layout.page_size
    var page = if @pages.remove(index) is some(found) { found.into_owned() } else { Page.new() }
    var stamps = page.stamps
    for at, stamp in shadow.stamps {
      if stamp == absent { continue }
      if stamps[at] == absent {
        @block_count += 1
      } else {
        replaced(max(stamps[at], @rewritten_in))
      }

      stamps[at] = version
    }

    page.lay_over(layout, shadow, written, base)
    page.stamps = stamps
    @pages.set(index, page)
  }
}

// Pages

// Splits a range of a file's bytes into pages. `visit` gets a page's index and its offset in the
// file, and then the start and the end of the range within the page.
inline fn each_page(layout: Layout, start: Int, end: Int, visit: fn(Int, Int, Int, Int)) {
  if start >= end { return }

  for index in start / layout.page_size..=(end - 1) / layout.page_size {
    base = index * layout.page_size
    visit(index, base, max(start - base, 0), min(end - base, layout.page_size))
  }
}

fn Page.new() -> Page { Page {} }

// Returns how many of the blocks from `first` to `last` are new.
fn Page.take_blocks(edit self, first: Int, last: Int) -> Int {
  var count = 0
  for edit stamp in @stamps[first..=last] {
    count += Int(stamp == absent)
    stamp = unpatched
  }

  count
}

// A page's first write gets just the memory that it needs. After that it grows a block at a time.
fn Page.write(edit self, layout: Layout, at: Int, bytes: [u8]) {
  end = at + bytes.size
  if @bytes.is_empty() {
    @start = at - at % layout.block_size
    @bytes.reserve_exact(end - @start)
  } else if at < @start {
    start = at - at % layout.block_size
    @bytes = concat([List.filled(@start - start, u8(0)), @bytes])
    @start = start
  }

  stored_end = @start + @bytes.size
  if end > stored_end and not @bytes.is_empty() {
    @bytes.reserve_exact(end.round_up(layout.block_size) - stored_end)
  }

  if at >= stored_end {
    if at > stored_end { @bytes.grow_by(at - stored_end, 0) }
    @bytes.extend(bytes)
  } else {
    overlap = min(end, stored_end) - at
    @bytes[at - @start..at - @start + overlap].copy_from(bytes[..overlap])
    @bytes.extend(bytes[overlap..])
  }
}

// Takes the bytes of `shadow` that are in `written`, where the page is at the offset `base`.
fn Page.lay_over(edit self, layout: Layout, take shadow: Page, written: Spans, base: Int) {
  var is_hidden = true
  written.each_gap(base + @start, base + @start + @bytes.size, (_, _) => { is_hidden = false })
  if is_hidden {
    self = shadow
    return
  }

  var at = base
  while written.first_in(at, base + layout.page_size) is some(span) {
    first = span.start - base - shadow.start
    @write(layout, span.start - base, shadow.bytes[first..first + span.end - span.start])
    at = span.end
  }
}

// Keeps the first `size` bytes, and returns how many blocks are left.
fn Page.cut(edit self, layout: Layout, size: Int) -> Int {
  @bytes.truncate(max(size - @start, 0))
  @stamps[size.ceil_div(layout.block_size)..].fill(absent)
  @stamps.count(stamp => stamp != absent)
}
