// Sets of byte ranges, which record what a run has written.

// Spans are kept in short sorted pages, so that adding one to a million moves only a few.
const least_page_size = 64

// The bytes from `start` up to, but not including, `end`.
pub data Span { start: Int, end: Int }

// Sorted spans that don't overlap or touch. No span or page is empty.
pub type Spans { pages: List<List<Span>> = [] }
  claim are_in_order(@pages)

spec fn are_in_order(pages: [List<Span>]) -> Bool {
  (every page in pages { page.size > 0 and is_in_order(page) }) and every later in 0..pages.size {
    every earlier in 0..later {
      pages[earlier][pages[earlier].size - 1].end < pages[later][0].start
    }
  }
}

spec fn is_in_order(page: [Span]) -> Bool {
  every later, span in page {
    span.start < span.end and every earlier in 0..later { page[earlier].end < span.start }
  }
}

pub spec fn Spans.covers(self, at: Int) -> Bool {
  opaque

  any page in @pages { page_covers(page, at) }
}

pub spec fn Spans.covers_any(self, start: Int, end: Int) -> Bool {
  opaque

  any at in start..end { @covers(at) }
}

spec fn page_covers(page: [Span], at: Int) -> Bool {
  any span in page { span.start <= at < span.end }
}

pub fn Spans.new() -> Spans {
  claim every at: Int { not result.covers(at) }

  Spans {}
}

// Returns the first span that has any bytes between `start` and `end`, cut down to those bytes.
pub fn Spans.first_in(self, start: Int, end: Int) -> Span? {
  claim every at in start..(result?.start else end) { not @covers(at) }
  claim if result is some(found) {
    start <= found.start < found.end <= end and every at in found.start..found.end { @covers(at) }
  }

  page = try @pages.get(@pages.partition_point(page => end_of(page) <= start))
  span = page[page.partition_point(span => span.end <= start)]
  part = Span { start: max(span.start, start), end: min(span.end, end) }
  if part.start < part.end { part } else { none }
}

// Returns the first stretch between `start` and `end` that no span covers.
pub fn Spans.first_gap(self, start: Int, end: Int) -> Span? {
  claim every at in start..(result?.start else end) { @covers(at) }
  claim if result is some(gap) {
    start <= gap.start < gap.end <= end and every at in gap.start..gap.end { not @covers(at) }
  }

  var at = start
  while @first_in(at, end) is some(span) {
    if at < span.start { return Span { start: at, end: span.start } }
    at = span.end
  }

  if at < end { Span { start: at, end } } else { none }
}

pub fn Spans.add(edit self, span: Span) {
  claim every at: Int {
    @covers(at) == ((old self).covers(at) or span.start <= at < span.end)
  }

  if span.start >= span.end { return }
  if @pages.is_empty() {
    @pages.push([span])
    return
  }

  // The span touches the pages from `first` to `last`, and covers any that lie between those two.
  first = min(@pages.partition_point(page => end_of(page) < span.start), @pages.size - 1)
  var last = first
  while last + 1 < @pages.size and @pages[last + 1][0].start <= span.end {
    invariant first <= last < @pages.size and (last == first or @pages[last][0].start <= span.end)

    last += 1
  }

  var page = replace(edit @pages[first], [])
  if last > first {
    page.append(replace(edit @pages[last], []))
    @pages.remove_range(first + 1, last + 1)
  }

  paint(edit page, span)
  @pages[first] = page
  if is_too_long(@pages[first].size, @pages.size) { @split(first) }
}

// An add moves part of its page, and a split moves part of the list of pages. Letting pages grow
// with the square root of their number keeps both costs to the cube root of the number of spans.
fn is_too_long(page_size: Size, page_count: Size) -> Bool {
  page_size > least_page_size and page_size * page_size > 16 * page_count
}

fn Spans.split(edit self, at: Int) {
  require 0 <= at < @pages.size and @pages[at].size >= 2
  claim every offset: Int { @covers(offset) == (old self).covers(offset) }

  upper = @pages[at].split_off(@pages[at].size / 2)
  @pages.insert(at + 1, upper)
}

// Uncovers every byte from `offset` on.
pub fn Spans.remove_from(edit self, offset: Int) {
  claim every at: Int { @covers(at) == ((old self).covers(at) and at < offset) }

  @pages.truncate(@pages.partition_point(page => page[0].start < offset))
  edit page = @pages.last() else return
  page.truncate(page.partition_point(span => span.start < offset))
  edit last = page[page.size - 1]
  last.end = min(last.end, offset)
}

fn end_of(page: [Span]) -> Int { page[page.size - 1].end }

// Adds a span to one page, and joins it to those that it touches.
fn paint(edit page: List<Span>, span: Span) {
  proved require page.size > 0, is_in_order(page), span.start < span.end
  claim page.size > 0 and is_in_order(page)
  claim page[0].start == min((old page)[0].start, span.start)
  claim page[page.size - 1].end == max((old page)[old page.size - 1].end, span.end)
  claim every at: Int {
    page_covers(page, at) == (page_covers(old page, at) or span.start <= at < span.end)
  }

  first = page.partition_point(other => other.end < span.start)
  var after = first
  while after < page.size and page[after].start <= span.end { after += 1 }

  if after == first {
    page.insert(first, span)
    return
  }

  page[first] = Span {
    start: min(page[first].start, span.start),
    end: max(page[after - 1].end, span.end),
  }

  if after > first + 1 { page.remove_range(first + 1, after) }
}
