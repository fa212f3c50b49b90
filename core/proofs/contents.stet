// What a file's bytes and its counts of blocks mean, in terms of its pages.

part of contents

pub spec fn Contents.is_blank(self) -> Bool {
  every index: Int { @pages.at(index) is none }
}

// The byte at this offset, which is 0 if none is stored.
pub spec fn Contents.byte(self, layout: Layout, offset: Int) -> u8 {
  byte_in(@pages, layout, offset)
}

// Whether nothing is stored past the end, where it would show if the file grew, or in a gap.
pub spec fn Contents.is_clean(self, layout: Layout) -> Bool {
  every offset: Size {
    (offset < @size and @has_block(layout, offset)) or @byte(layout, offset) == 0
  }
}

// Whether it has a block for every byte in `written`, and stores no other byte.
pub spec fn Contents.holds_only(self, layout: Layout, written: Spans) -> Bool {
  every offset: Size {
    if written.covers(offset) { @has_block(layout, offset) } else { @byte(layout, offset) == 0 }
  }
}

spec fn byte_in(pages: Trie<Page>, layout: Layout, offset: Int) -> u8 {
  page = pages.at(offset / layout.page_size) else return 0
  page.byte(offset % layout.page_size)
}

spec fn Page.byte(self, at: Int) -> u8 { @bytes.get(at - @start) else 0 }

// Whether the byte at this offset has a block.
pub spec fn Contents.has_block(self, layout: Layout, offset: Int) -> Bool {
  has_block_in(@pages, layout, offset)
}

// Whether `written` has any byte of the block that this offset is in.
pub spec fn Layout.is_block_written(self, written: Spans, offset: Int) -> Bool {
  opaque

  start = offset / @block_size * @block_size
  written.covers_any(start, start + @block_size)
}

// The same, for the block at this position in the page that's at the offset `base`.
spec fn Layout.is_written_in_page(self, written: Spans, base: Int, at: Int) -> Bool {
  opaque

  start = base + at * @block_size
  written.covers_any(start, start + @block_size)
}

// Whether the block and the byte at this offset are what laying its shadow page over it should
// give.
spec fn is_patched_at(
  was: Contents,
  now: Contents,
  layout: Layout,
  shadow: Page,
  written: Spans,
  offset: Size,
) -> Bool {
  at = offset % layout.page_size
  has_shadow = held_between(shadow, at / layout.block_size, at / layout.block_size + 1) == 1
  (had_block, old_byte) = (was.has_block(layout, offset), was.byte(layout, offset))
  now.has_block(layout, offset)
      == (had_block or (has_shadow and layout.is_block_written(written, offset)))
    and if written.covers(offset) {
      not has_shadow or now.byte(layout, offset) == shadow.byte(at)
    } else if shadow.byte(at) == 0 and (had_block or old_byte == 0) {
      now.byte(layout, offset) == old_byte
    } else {
      true
    }
}

// The number of positions between two offsets that have no block.
pub spec fn Contents.missing(self, layout: Layout, start: Int, end: Int) -> Int {
  if 0 <= start < end {
    missing_from(@pages, layout, start / layout.page_size, start, end)
  } else {
    0
  }
}

// The number of blocks that lie wholly past an offset.
pub spec fn Contents.past(self, layout: Layout, offset: Size) -> Int {
  if offset >= @size { return 0 }

  index = offset / layout.page_size
  kept = (offset % layout.page_size).ceil_div(layout.block_size)
  held_between(@pages.at(index), kept, most_blocks_in_page) + blocks_from(@pages, index + 1)
}

spec fn has_block_in(pages: Trie<Page>, layout: Layout, offset: Int) -> Bool {
  at = offset % layout.page_size / layout.block_size
  held_between(pages.at(offset / layout.page_size), at, at + 1) == 1
}

// The number of blocks that a page has at the positions from `first` up to `end`.
spec fn held_between(slot: Page?, first: Int, end: Int) -> Int {
  page = slot else return 0
  stamps = page.stamps
  Int(first <= 0 < end and stamps[0] != absent)
    + Int(first <= 1 < end and stamps[1] != absent)
    + Int(first <= 2 < end and stamps[2] != absent)
    + Int(first <= 3 < end and stamps[3] != absent)
}

spec fn blocks_in(page: Page) -> Int { held_between(page, 0, most_blocks_in_page) }

// The number of blocks in the pages from this one on.
spec fn blocks_from(pages: Trie<Page>, first: Int) -> Int {
  opaque

  pages.total_from(first, blocks_in)
}

// The same as `missing`, for the pages from this one on.
spec fn missing_from(pages: Trie<Page>, layout: Layout, index: Int, start: Int, end: Int) -> Int {
  decreases (end - 1) / layout.page_size + 1 - index

  if index > (end - 1) / layout.page_size { return 0 }

  base = index * layout.page_size
  first = max(start - base, 0) / layout.block_size
  last = (min(end - base, layout.page_size) - 1) / layout.block_size
  last
    + 1
    - first
    - held_between(pages.at(index), first, last + 1)
    + missing_from(pages, layout, index + 1, start, end)
}

// Whether `fewer` is `more` without one page.
spec fn is_without(fewer: Trie<Page>, more: Trie<Page>, index: Int) -> Bool {
  fewer.at(index) is none
    and every other: Int { other == index or identical(fewer.at(other), more.at(other)) }
    and every first: Int {
      if first >= 0 {
        blocks_from(more, first)
          == blocks_from(fewer, first)
            + if first <= index { held_between(more.at(index), 0, most_blocks_in_page) } else { 0 }
      }
    }
}

proof fn blocks_after_change(was: Trie<Page>, now: Trie<Page>, index: Int) {
  require index <= Int.max_value()
  require every other: Int { other == index or identical(now.at(other), was.at(other)) }
  claim every first: Int {
    if first >= 0 {
      blocks_from(now, first) - blocks_from(was, first)
        == if first <= index {
          held_between(now.at(index), 0, most_blocks_in_page)
            - held_between(was.at(index), 0, most_blocks_in_page)
        } else {
          0
        }
    }
  } by {
    trie.total_after_change(was, now, index, first, blocks_in)
  }
}

proof fn skips_to(pages: Trie<Page>, first: Int, next: Int) {
  require first <= next <= Int.max_value(), every index in first..next { pages.at(index) is none }
  claim blocks_from(pages, first)
    == held_between(pages.at(next), 0, most_blocks_in_page) + blocks_from(pages, next + 1)
}

proof fn no_blocks_from(pages: Trie<Page>, first: Int) {
  require first >= 0, every index: Int { index < first or pages.at(index) is none }
  claim blocks_from(pages, first) == 0
}

// Where there are no blocks yet, a range needs one for each position that it reaches.
pub proof fn blank_misses_all(contents: Contents, layout: Layout, start: Size, end: Int) {
  require contents.is_blank(), start < end <= Int.max_value()
  claim contents.missing(layout, start, end)
    == end.ceil_div(layout.block_size) - start / layout.block_size

  blank_misses_from(contents.pages, layout, start / layout.page_size, start, end)
}

proof fn blank_misses_from(pages: Trie<Page>, layout: Layout, index: Int, start: Size, end: Int) {
  require every key: Int { pages.at(key) is none }
  require start < end,
    start / layout.page_size <= index <= (end - 1) / layout.page_size,
    index <= Int.max_value()
  require end <= Int.max_value()
  decreases (end - 1) / layout.page_size - index
  claim missing_from(pages, layout, index, start, end)
    == (end - 1) / layout.block_size + 1 - max(start, index * layout.page_size) / layout.block_size

  base = index * layout.page_size
  pages_are_whole_blocks(layout, index, max(start - base, 0))
  pages_are_whole_blocks(layout, index, min(end - base, layout.page_size) - 1)
  pages_are_whole_blocks(layout, index + 1, 0)
  if index < (end - 1) / layout.page_size {
    blank_misses_from(pages, layout, index + 1, start, end)
  }
}

proof fn pages_are_whole_blocks(layout: Layout, index: Int, at: Int) {
  require index >= 0, at >= 0
  claim (index * layout.page_size + at) / layout.block_size
    == index * (layout.page_size / layout.block_size) + at / layout.block_size
  claim (layout.page_size - 1) / layout.block_size + 1 == layout.page_size / layout.block_size
}

// A range within the block of the byte at `offset` needs just that block.
pub proof fn misses_one_at_most(
  contents: Contents,
  layout: Layout,
  offset: Size,
  start: Size,
  end: Int,
) {
  require start < end
  require start / layout.block_size == offset / layout.block_size == (end - 1) / layout.block_size
  claim contents.missing(layout, start, end) == Int(not contents.has_block(layout, offset))

  same_block(layout, offset, start)
  same_block(layout, offset, end - 1)
}

proof fn same_block(layout: Layout, a: Int, b: Int) {
  require a >= 0, b >= 0, a / layout.block_size == b / layout.block_size
  claim a / layout.page_size == b / layout.page_size
  claim a % layout.page_size / layout.block_size == b % layout.page_size / layout.block_size

  pages_are_whole_blocks(layout, a / layout.page_size, a % layout.page_size)
  pages_are_whole_blocks(layout, b / layout.page_size, b % layout.page_size)
}

proof fn is_one_page(layout: Layout, index: Int) {
  require index >= 0

  spec base = index * layout.page_size
  claim every offset: Int {
    if offset >= 0 {
      (offset / layout.page_size == index) == (base <= offset < base + layout.page_size)
        and (offset / layout.page_size < index) == (offset < base)
        and (offset / layout.page_size != index or offset % layout.page_size == offset - base)
    }
  }
}

proof fn blocks_start_in_page(layout: Layout, written: Spans, index: Int) {
  require index >= 0
  claim every offset: Size {
    if offset / layout.page_size == index {
      layout.is_block_written(written, offset) == layout.is_written_in_page(
        written,
        index * layout.page_size,
        offset % layout.page_size / layout.block_size,
      )
    }
  } by {
    pages_are_whole_blocks(layout, index, offset % layout.page_size)
  }

  claim every offset: Size {
    if written.covers(offset) { layout.is_block_written(written, offset) }
  }
}
