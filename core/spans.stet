// Sets of byte ranges, which record what a run has written.

// Spans are kept in short sorted pages, so that adding one to a million moves only a few.
const page_size = 64

// The bytes from `start` up to, but not including, `end`.
pub data Span { start: Int, end: Int }

// Sorted spans that don't overlap or touch. No span or page is empty.
pub type Spans { pages: List<List<Span>> = [] }

pub fn Spans.new() -> Spans { Spans {} }

// Returns the first span that has any bytes between `start` and `end`, cut down to those bytes.
pub fn Spans.first_in(self, start: Int, end: Int) -> Span? {
  page = try @pages.get(@pages.partition_point(page => end_of(page) <= start))
  span = page[page.partition_point(span => span.end <= start)]
  part = Span { start: max(span.start, start), end: min(span.end, end) }
  if part.start < part.end { part } else { none }
}

// Calls `visit` with each stretch between `start` and `end` that no span covers.
pub fn Spans.each_gap(self, start: Int, end: Int, visit: fn(Int, Int)) {
  var at = start
  while @first_in(at, end) is some(span) {
    if at < span.start { visit(at, span.start) }
    at = span.end
  }

  if at < end { visit(at, end) }
}

pub fn Spans.each(self, visit: fn(Span)) {
  for page in @pages {
    for span in page { visit(span) }
  }
}

pub fn Spans.add(edit self, span: Span) {
  if span.start >= span.end { return }
  if @pages.is_empty() {
    @pages.push([span])
    return
  }

  // First gather every span that the new one touches into one page.
  first = min(@pages.partition_point(page => end_of(page) < span.start), @pages.size - 1)
  var after = first + 1
  while after < @pages.size and @pages[after][0].start <= span.end {
    moved = replace(edit @pages[after], [])
    @pages[first].append(moved)
    after += 1
  }

  if after > first + 1 { @pages.remove_range(first + 1, after) }

  paint(edit @pages[first], span)
  while @pages[first].size > page_size {
    upper = @pages[first].split_off(@pages[first].size - page_size / 2)
    @pages.insert(first + 1, upper)
  }
}

// Uncovers every byte from `offset` on.
pub fn Spans.remove_from(edit self, offset: Int) {
  while not @pages.is_empty() {
    edit page = @pages[@pages.size - 1]
    edit last = page[page.size - 1]
    if last.start < offset {
      last.end = min(last.end, offset)
      return
    }

    _ = page.pop()
    if page.is_empty() { _ = @pages.pop() }
  }
}

fn end_of(page: [Span]) -> Int { page[page.size - 1].end }

// Adds a span to one page, and joins it to those that it touches.
fn paint(edit page: List<Span>, span: Span) {
  first = page.partition_point(other => other.end < span.start)
  var after = first
  while after < page.size and page[after].start <= span.end { after += 1 }
  if after == first {
    page.insert(first, span)
    return
  }

  page[first] = Span {
    start: min(page[first].start, span.start),
    end: max(page[after - 1].end, span.end),
  }

  if after > first + 1 { page.remove_range(first + 1, after) }
}
