// The blocks of a file, or the shadow blocks that a run has for one.
//
// A few blocks in a row are kept together as a page, which is one piece of memory. Copies share
// their pages, and a change copies only the shared pages that it touches.

part proofs/contents

import ./space { Retired }
import ./spans { Spans }
import ./trie { Trie }

// The number of commits that have changed the volume.
pub type Version = Int

pub type BlockSize = Int where 1 <= it <= 1 << 24

pub type Layout { pub readonly block_size: BlockSize, page_size: BlockSize }
  claim @page_size == @block_size
    or @page_size == 2 * @block_size
    or @page_size == 3 * @block_size
    or @page_size == 4 * @block_size

// This was chosen by timing. Smaller pages take longer to allocate and free. Larger ones gain
// little, fragment the heap, and make a commit that changes one byte copy more.
const best_page_size = 12 << 10
const most_blocks_in_page = 4

pub fn Layout.new(block_size: BlockSize) -> Layout {
  blocks = (best_page_size / block_size).clamp(1, most_blocks_in_page)
  Layout { block_size, page_size: blocks * block_size }
}

// A position with no block reads as zeros. No block lies wholly past `size`.
pub type Contents {
  pub readonly size: Size = 0,
  pub readonly block_count: Int = 0,

  // The version that last replaced the whole file, and the last one to change part of it since.
  rewritten_in: Version = 0,
  patched_in: Version = unpatched,
  pages: Trie<Page> = Trie.new(),
}
  // The count is of the blocks that the pages really have.
  claim @block_count == blocks_from(@pages, 0)

// `bytes` begins `start` bytes into the page, and all else is zeros. For each block, `stamps` has
// the version that patched it, or one of the two values below. A page has at least one block.
type Page {
  start: Int = 0,
  bytes: List<u8> = [],
  stamps: [Version; most_blocks_in_page] = [absent; most_blocks_in_page],
}

const absent = -1
const unpatched = 0

const cache_line = 64

pub fn Contents.new() -> Contents {
  claim result.size == 0 and result.block_count == 0 and result.is_blank()

  Contents {}
}

// A stretch of stored bytes, and its offset in the file.
pub data Part { start: Int, bytes: [u8] }

// Returns the first stretch of stored bytes between `start` and `end`. Those before it are zeros.
pub inline fn Contents.first_part(self, layout: Layout, start: Size, end: Int) -> Part? {
  claim every offset in start..(result?.start else end) { @byte(layout, offset) == 0 }
  claim if result is some(part) {
    start <= part.start < part.start + part.bytes.size <= end
      and every at, byte in part.bytes { byte == @byte(layout, part.start + at) }
  }

  var at: Int = start
  while at < end {
    invariant at >= start and every offset in start..min(at, end) { @byte(layout, offset) == 0 }

    index = at / layout.page_size
    base = index * layout.page_size
    if @pages.get(index) is some(page) {
      first = max(at - base, page.start)
      last = min(min(end - base, layout.page_size), page.start + page.bytes.size)
      if first < last {
        return Part {
          start: base + first,
          bytes: page.bytes[first - page.start..last - page.start],
        }
      }
    }

    at = base + layout.page_size
  }

  none
}

// Calls `visit` in order with each stretch of stored bytes between `start` and `end`.
pub inline fn Contents.each_part(self, layout: Layout, start: Int, end: Int, visit: fn(Int, [u8])) {
  var at = start
  while at < end and @first_part(layout, at, end) is some(part) {
    visit(part.start, part.bytes)
    at = part.start + part.bytes.size
  }
}

// Starts fetching these bytes into the processor's cache.
pub fn Contents.prefetch(self, layout: Layout, start: Int, end: Int) {
  @each_part(layout, start, end, (_, part) => {
    for at in 0..part.size by cache_line { part.prefetch(at) }
  })
}

// Starts fetching just the ends of each page, so that a copy doesn't wait for them one by one.
pub fn Contents.prefetch_pages(self, layout: Layout, start: Int, end: Int) {
  @each_part(layout, start, end, (_, part) => {
    part.prefetch(0)
    part.prefetch(part.size - 1)
  })
}

// Counts the positions between two offsets that have no block.
pub fn Contents.missing_blocks(self, layout: Layout, start: Size, end: Int) -> Int {
  claim result == @missing(layout, start, end)

  var count = 0
  each_page(layout, start, end, (index, _, low, high) => {
    invariant count + missing_from(@pages, layout, index, start, end)
      == @missing(layout, start, end)

    (first, last) = (low / layout.block_size, (high - 1) / layout.block_size)
    count += last + 1 - first
    if @pages.get(index) is some(page) { count -= held(page.stamps[first..=last]) }
  })

  count
}

// Counts the blocks that lie wholly past `offset`.
pub fn Contents.blocks_past(self, layout: Layout, offset: Size) -> Int {
  claim result == @past(layout, offset)

  if offset >= @size { return 0 }

  var index = offset / layout.page_size, count = 0
  if @pages.get(index) is some(page) { count = held(page.stamps[layout.blocks_before(offset)..]) }
  while @pages.next_key(index + 1) is some(next) {
    invariant index >= 0 and count + blocks_from(@pages, index + 1) == @past(layout, offset)

    proof skips_to(@pages, index + 1, next)
    count += held(page_at(@pages, next).stamps)
    index = next
  }

  proof no_blocks_from(@pages, index + 1)
  count
}

// Comparing

// The last version that wrote to the file or resized it, even if that left the same bytes.
pub fn Contents.touched_in(self) -> Version { max(@rewritten_in, @patched_in) }

// Returns the first offset at which two files differ, or that only one of them has. It looks only
// at the pages that are stored, so a gap in both takes no time.
pub fn Contents.first_difference(self, other: Contents, layout: Layout) -> Int? {
  claim every offset in 0..(result else @size) {
    offset < min(@size, other.size) and @byte(layout, offset) == other.byte(layout, offset)
  }

  claim match result {
    some(offset) if offset < min(@size, other.size) =>
      offset >= 0 and @byte(layout, offset) != other.byte(layout, offset)
    some(offset) => offset == min(@size, other.size) and @size != other.size
    none => @size == other.size
  }

  end = min(@size, other.size)
  if @first_difference_between(other, layout, 0, end) is some(offset) { return offset }
  if @size == other.size { none } else { end }
}

// The same for a range, in which a byte past a file's end counts as a zero.
pub fn Contents.first_difference_between(
  self,
  other: Contents,
  layout: Layout,
  start: Size,
  end: Size,
) -> Int? {
  claim every offset in start..(result else end) {
    @byte(layout, offset) == other.byte(layout, offset)
  }

  claim if result is some(offset) {
    start <= offset < end and @byte(layout, offset) != other.byte(layout, offset)
  }

  var at: Int = start
  while at < end {
    invariant at >= start and every offset in start..min(at, end) {
      @byte(layout, offset) == other.byte(layout, offset)
    }

    index = at / layout.page_size
    next = lower(@pages.next_key(index), other.pages.next_key(index)) else break
    first = (next * layout.page_size).clamp(at, end)
    at = min((next + 1) * layout.page_size, end)
    if @first_difference_in(other, layout, first, at) is some(offset) { return offset }
  }

  none
}

fn lower(a: Int?, b: Int?) -> Int? {
  if a is some(first) and b is some(second) { min(first, second) } else { a else b }
}

// A stored zero is the same as a byte that isn't stored.
fn Contents.first_difference_in(
  self,
  other: Contents,
  layout: Layout,
  start: Size,
  end: Size,
) -> Int? {
  claim every offset in start..(result else end) {
    @byte(layout, offset) == other.byte(layout, offset)
  }

  claim if result is some(offset) {
    start <= offset < end and @byte(layout, offset) != other.byte(layout, offset)
  }

  var at = start
  while at < end {
    ours = @first_part(layout, at, end) else Part { start: end, bytes: [] }
    theirs = other.first_part(layout, at, end) else Part { start: end, bytes: [] }
    if ours.start == theirs.start {
      same = ours.bytes.common_prefix(theirs.bytes).size
      at = ours.start + same
      if same < min(ours.bytes.size, theirs.bytes.size) { return at }
    } else {
      (earlier, later) = if ours.start < theirs.start { (ours, theirs) } else { (theirs, ours) }
      alone = earlier.bytes.first_items(later.start - earlier.start)
      if alone.find_where(byte => byte != 0) is some(zeros) { return earlier.start + zeros }
      at = earlier.start + alone.size
    }
  }

  none
}

// Changes that a run makes to its shadow blocks

pub fn Contents.write(edit self, layout: Layout, offset: Size, bytes: [u8]) {
  spec end = offset + bytes.size
  claim @block_count == old @block_count + (old self).missing(layout, offset, end)
  claim @size == if bytes.is_empty() { old @size } else { max(old @size, end) }
  claim every at: Size {
    if offset <= at < end or (old self).has_block(layout, at) { @has_block(layout, at) }
  }

  claim bytes.is_empty() or @has_block(layout, end - 1)
  claim every at: Size {
    @byte(layout, at)
      == if offset <= at < end { bytes[at - offset] } else { (old self).byte(layout, at) }
  }

  if bytes.is_empty() { return }

  each_page(layout, offset, offset + bytes.size, (index, base, low, high) => {
    invariant @block_count == blocks_from(@pages, 0)
    invariant @block_count + missing_from(old @pages, layout, index, offset, end)
      == old @block_count + (old self).missing(layout, offset, end)
    invariant every later: Int {
      later < index or identical(@pages.at(later), (old @pages).at(later))
    }

    invariant every at: Size {
      if offset <= at < min(end, index * layout.page_size) or (old self).has_block(layout, at) {
        has_block_in(@pages, layout, at)
      }
    }

    invariant every at: Size {
      byte_in(@pages, layout, at)
        == if offset <= at < min(end, index * layout.page_size) {
          bytes[at - offset]
        } else {
          (old self).byte(layout, at)
        }
    }

    proof is_one_page(layout, index)
    var page = take_page(edit @pages, index)
    @block_count += page.take_blocks(low / layout.block_size, (high - 1) / layout.block_size)
    page.write(layout, low, bytes[base + low - offset..base + high - offset])
    put_page(edit @pages, index, page)
  })

  @size = max(@size, offset + bytes.size)
}

// Gives the byte at `offset` a block, without changing it.
pub fn Contents.take_block(edit self, layout: Layout, offset: Size) {
  require offset < @size
  claim @block_count == old @block_count + Int(not (old self).has_block(layout, offset))
  claim every at: Size {
    @has_block(layout, at) or not (old self).has_block(layout, at)
  }

  claim @size == old @size and every at: Size { @byte(layout, at) == (old self).byte(layout, at) }

  at = offset % layout.page_size / layout.block_size
  var page = take_page(edit @pages, offset / layout.page_size)
  @block_count += page.take_blocks(at, at)
  put_page(edit @pages, offset / layout.page_size, page)
}

pub fn Contents.resize(edit self, layout: Layout, size: Size) {
  proved require @is_clean(layout)
  claim @block_count == old @block_count - (old self).past(layout, size) and @size == size
  claim every offset: Size {
    (old self).has_block(layout, offset) or not @has_block(layout, offset)
  }

  claim every offset in 0..size {
    @has_block(layout, offset) == (old self).has_block(layout, offset)
  }

  claim every offset: Size {
    @byte(layout, offset)
      == if size < old @size and offset >= size { 0 } else { (old self).byte(layout, offset) }
  }

  if size < @size {
    @block_count -= @blocks_past(layout, size)
    last = size / layout.page_size
    if size % layout.page_size == 0 {
      drop_page(edit @pages, last)
    } else {
      var page = take_page(edit @pages, last)
      page.cut(layout, size)
      if held(page.stamps) > 0 { put_page(edit @pages, last, page) }
    }

    proof is_one_page(layout, last)
    spec cut = @pages
    while @pages.next_key(last + 1) is some(index) {
      invariant @block_count == blocks_from(@pages, 0) - blocks_from(@pages, last + 1)
      invariant every key: Int {
        identical(@pages.at(key), cut.at(key)) or (key > last and @pages.at(key) is none)
      }

      drop_page(edit @pages, index)
    }

    proof no_blocks_from(@pages, last + 1)
  }

  @size = size
}

// Changes that a commit makes

// Turns shadow blocks into a whole file.
pub fn Contents.date(edit self, version: Version) { @rewritten_in = version }

// Adds all of the blocks to `retired`, with the versions that they date from.
pub fn Contents.retire(self, edit retired: Retired) {
  claim retired.blocks() == (old retired).blocks() + @block_count

  if @patched_in != unpatched {
    @retire_pages(0, edit retired)
  } else if @block_count != 0 {
    retired.add(@rewritten_in, @block_count)
  }
}

// The same, for the blocks that lie wholly past `offset`.
pub fn Contents.retire_past(self, layout: Layout, offset: Size, edit retired: Retired) {
  claim retired.blocks() == (old retired).blocks() + @past(layout, offset)

  if offset >= @size { return }

  if @pages.get(offset / layout.page_size) is some(page) {
    retire_blocks(page.stamps[layout.blocks_before(offset)..], @rewritten_in, edit retired)
  }

  @retire_pages(offset / layout.page_size + 1, edit retired)
}

fn Contents.retire_pages(self, first: Int, edit retired: Retired) {
  claim retired.blocks() == (old retired).blocks() + blocks_from(@pages, first)

  var rest = first
  while @pages.next_key(rest) is some(index) {
    invariant retired.blocks() + blocks_from(@pages, rest)
      == (old retired).blocks() + blocks_from(@pages, first)

    proof skips_to(@pages, rest, index)
    retire_blocks(page_at(@pages, index).stamps, @rewritten_in, edit retired)
    rest = index + 1
  }

  proof no_blocks_from(@pages, rest)
}

fn retire_blocks(stamps: [Version], rewritten_in: Version, edit retired: Retired) {
  claim retired.blocks() == (old retired).blocks() + held(stamps)

  for stamp in stamps {
    if stamp != absent { retired.add(max(stamp, rewritten_in), 1) }
  }
}

// Lays the `written` bytes of `shadows` over the file, which already reaches that far. Each shadow
// block takes the place of the file's, and any that was there is retired. But one with no written
// byte doesn't fill a gap, and is retired itself.
pub fn Contents.patch(
  edit self,
  layout: Layout,
  take shadows: Contents,
  written: Spans,
  version: Version,
  edit retired: Retired,
) {
  spec blocks = old @block_count + (old retired).blocks() + old shadows.block_count
  proved require @is_clean(layout)
  claim @block_count + retired.blocks() == blocks and @size == old @size
  claim every offset: Size {
    @has_block(layout, offset)
      == ((old self).has_block(layout, offset)
        or (shadows.has_block(layout, offset) and layout.is_block_written(written, offset)))
  }

  claim if shadows.holds_only(layout, written) {
    every offset: Size {
      @byte(layout, offset)
        == if written.covers(offset) {
          shadows.byte(layout, offset)
        } else {
          (old self).byte(layout, offset)
        }
    }
  }

  @patched_in = version
  var rest = take shadows.pages
  while rest.next_key(0) is some(index) {
    invariant @block_count + retired.blocks() + blocks_from(rest, 0) == blocks
    invariant if (old shadows).holds_only(layout, written) {
      every offset: Size {
        key = offset / layout.page_size
        if rest.at(key) is none and written.covers(offset) {
          byte_in(@pages, layout, offset) == (old shadows).byte(layout, offset)
        } else {
          byte_in(@pages, layout, offset) == (old self).byte(layout, offset)
        }
      }
    }

    invariant every offset: Size {
      has_block_in(@pages, layout, offset)
        == ((old self).has_block(layout, offset)
          or (rest.at(offset / layout.page_size) is none
            and (old shadows).has_block(layout, offset)
            and layout.is_block_written(written, offset)))
    }

    invariant every key: Int {
      rest.at(key) is none or identical(rest.at(key), (old shadows).pages.at(key))
    }

    @patch_page(layout, index, take_page(edit rest, index), written, version, edit retired)
  }
}

fn Contents.patch_page(
  edit self,
  layout: Layout,
  index: Int,
  take shadow: Page,
  written: Spans,
  version: Version,
  edit retired: Retired,
) {
  proved require index >= 0
  claim @block_count + retired.blocks()
    == old @block_count + (old retired).blocks() + blocks_in(shadow)
  claim every other: Int {
    other == index or identical(@pages.at(other), (old @pages).at(other))
  }

  claim every offset: Size {
    if offset / layout.page_size == index {
      is_patched_at(old self, self, layout, shadow, written, offset)
    }
  }

  proof blocks_start_in_page(layout, written, index)
  var page = take_page(edit @pages, index)
  base = index * layout.page_size
  stamps = page.restamped(layout, shadow, written, base, version, @rewritten_in, edit retired)
  @block_count += held(stamps) - held(page.stamps)
  page.lay_over(layout, shadow, written, base)
  page.stamps = stamps
  if held(stamps) > 0 { put_page(edit @pages, index, page) }
}

// Pages

// Splits a range of a file's bytes into pages. `visit` gets a page's index and its offset in the
// file, and then the start and the end of the range within the page.
inline fn each_page(layout: Layout, start: Int, end: Int, visit: fn(Int, Int, Int, Int)) {
  if start >= end { return }

  for index in start / layout.page_size..=(end - 1) / layout.page_size {
    base = index * layout.page_size
    visit(index, base, max(start - base, 0), min(end - base, layout.page_size))
  }
}

// Counts the positions in an offset's page that start before it.
fn Layout.blocks_before(self, offset: Size) -> Int {
  claim result == (offset % @page_size).ceil_div(@block_size) and 0 <= result <= most_blocks_in_page

  (offset % @page_size).ceil_div(@block_size)
}

fn held(stamps: [Version]) -> Int { stamps.count(stamp => stamp != absent) }

fn page_at(pages: Trie<Page>, index: Int) -> read Page {
  pages.get(index) else panic("it was just found")
}

// Takes a page out to change it, or returns an empty one if there is none.
inline fn take_page(edit pages: Trie<Page>, index: Int) -> Page {
  claim identical(result, (old pages).at(index) else Page {})
  claim is_without(pages, old pages, index)

  taken = pages.remove(index)
  proof blocks_after_change(old pages, pages, index)
  if take taken is some(page) { page.into_owned() } else { Page {} }
}

fn drop_page(edit pages: Trie<Page>, index: Int) {
  claim is_without(pages, old pages, index)

  pages.remove(index)
  proof blocks_after_change(old pages, pages, index)
}

inline fn put_page(edit pages: Trie<Page>, index: Int, take page: Page) {
  proved require pages.at(index) is none
  claim identical(pages.at(index), some(page)) and is_without(old pages, pages, index)

  pages.set(index, page)
  proof blocks_after_change(old pages, pages, index)
}

// Returns how many of the blocks from `first` to `last` are new.
fn Page.take_blocks(edit self, first: Int, last: Int) -> Int {
  claim result == last + 1 - first - held((old @stamps)[first..=last])
  claim held(@stamps) == held(old @stamps) + result
  claim every at, stamp in @stamps {
    stamp == if first <= at <= last { unpatched } else { (old @stamps)[at] }
  }

  count = last + 1 - first - held(@stamps[first..=last])
  @stamps[first..=last].fill(unpatched)
  count
}

// Returns the stamps that the page has once the shadow's blocks have taken the place of its own,
// where the page is at the offset `base`.
fn Page.restamped(
  self,
  layout: Layout,
  shadow: Page,
  written: Spans,
  base: Int,
  version: Version,
  rewritten_in: Version,
  edit retired: Retired,
) -> [Version; most_blocks_in_page] {
  require version != absent
  spec blocks = held(@stamps) + held(shadow.stamps) + (old retired).blocks()
  claim held(result) + retired.blocks() == blocks
  claim every at, stamp in result {
    (stamp != absent)
      == (@stamps[at] != absent
        or (shadow.stamps[at] != absent and layout.is_written_in_page(written, base, at)))
  }

  var stamps = @stamps
  for at, stamp in shadow.stamps {
    invariant held(stamps) + held(shadow.stamps[at..]) + retired.blocks() == blocks
    invariant every n, now in stamps {
      (now != absent)
        == (@stamps[n] != absent
          or (n < at
            and shadow.stamps[n] != absent
            and layout.is_written_in_page(written, base, n)))
    }

    if stamp == absent { continue }
    start = base + at * layout.block_size
    if stamps[at] != absent {
      retired.add(max(stamps[at], rewritten_in), 1)
    } else if written.first_in(start, start + layout.block_size) is none {
      // No held version has a block of this one, so it's freed at once.
      retired.add(version, 1)
      continue
    }

    stamps[at] = version
  }

  stamps
}

// A page's first write gets just the memory that it needs. After that it grows a block at a time.
fn Page.write(edit self, layout: Layout, at: Int, bytes: [u8]) {
  claim every offset: Int {
    @byte(offset)
      == if at <= offset < at + bytes.size { bytes[offset - at] } else { (old self).byte(offset) }
  }

  end = at + bytes.size
  if @bytes.is_empty() {
    @start = at - at % layout.block_size
    @bytes.reserve_exact(end - @start)
  } else if at < @start {
    start = at - at % layout.block_size
    @bytes = concat([List.filled(@start - start, u8(0)), @bytes])
    @start = start
  }

  stored_end = @start + @bytes.size
  if end > stored_end and not @bytes.is_empty() {
    @bytes.reserve_exact(end.round_up(layout.block_size) - stored_end)
  }

  if at >= stored_end {
    if at > stored_end { @bytes.grow_by(at - stored_end, 0) }
    @bytes.extend(bytes)
  } else {
    overlap = min(end, stored_end) - at
    @bytes[at - @start..at - @start + overlap].copy_from(bytes[..overlap])
    @bytes.extend(bytes[overlap..])
  }
}

// Takes the bytes of `shadow` that are in `written`, where the page is at the offset `base`.
fn Page.lay_over(edit self, layout: Layout, take shadow: Page, written: Spans, base: Int) {
  claim every at in 0..layout.page_size {
    if written.covers(base + at) {
      @byte(at) == shadow.byte(at)
    } else {
      shadow.byte(at) != 0 or @byte(at) == (old self).byte(at)
    }
  }

  if written.first_gap(base + @start, base + @start + @bytes.size) is none {
    self = shadow
    return
  }

  var at = base
  while written.first_in(at, base + layout.page_size) is some(span) {
    invariant at >= base and every offset in 0..layout.page_size {
      @byte(offset)
        == if base + offset < at and written.covers(base + offset) {
          shadow.byte(offset)
        } else {
          (old self).byte(offset)
        }
    }

    first = span.start - base - shadow.start
    @write(layout, span.start - base, shadow.bytes[first..first + span.end - span.start])
    at = span.end
  }
}

// Keeps the bytes and the blocks that come before `offset` in the file, which is in this page.
fn Page.cut(edit self, layout: Layout, offset: Size) {
  spec kept = (offset % layout.page_size).ceil_div(layout.block_size)
  claim every at, stamp in @stamps {
    stamp == if at < kept { (old @stamps)[at] } else { absent }
  }

  claim every at: Int {
    @byte(at) == if at < offset % layout.page_size { (old self).byte(at) } else { 0 }
  }

  @bytes.truncate(max(offset % layout.page_size - @start, 0))
  @stamps[layout.blocks_before(offset)..].fill(absent)
}
