import random

fn Spans.to_list(self) -> List<Span> { @pages.flat_map(page => page) }

test "a span joins those that it touches" {
  var spans = Spans.new()
  spans.add(Span { start: 0, end: 4 })
  spans.add(Span { start: 6, end: 10 })
  expect spans.to_list().map(span => (span.start, span.end)) == [(0, 4), (6, 10)]
  expect spans.first_in(3, 99) == Span { start: 3, end: 4 }
  expect spans.first_in(10, 99) is none and spans.first_in(3, 3) is none

  spans.add(Span { start: 4, end: 6 })
  expect spans.to_list() == [Span { start: 0, end: 10 }]
}

// Most spans are short, so that they fill many pages.
test "spans agree with a flag for each byte" (seed: u32) {
  size = 2000
  var rng = random.new(seed), spans = Spans.new(), flags = List.filled(size, false)
  var most_pages = 0
  for step in 1..=600 {
    start = rng.below(size)
    end = min(size, start + rng.below(if step % 200 == 0 { 1000 } else { 4 }))
    spans.add(Span { start, end })
    flags[start..end].fill(true)
    most_pages = max(most_pages, spans.pages.size)

    if step == 450 {
      spans.remove_from(start)
      flags[start..].fill(false)
    }

    if step % 50 == 0 {
      expect spans.to_list() == spans_of(flags)

      var gaps = List<Int>()
      while spans.first_gap(gaps.last().map(at => at + 1) else start, size) is some(gap) {
        for at in gap.start..gap.end { gaps.push(at) }
      }

      expect gaps == List.filled_by(size, at => at).filter(at => at >= start and not flags[at])
    }
  }

  expect most_pages > 1
}

fn spans_of(flags: [Bool]) -> List<Span> {
  var spans = List<Span>()
  for at, is_covered in flags {
    if not is_covered { continue }
    if at > 0 and flags[at - 1] {
      spans[spans.size - 1].end += 1
    } else {
      spans.push(Span { start: at, end: at + 1 })
    }
  }

  spans
}

// An add can move all of one page, and when a page comes or goes, the whole list of them.
test "in any order, neither a page nor the list of pages grows in step with the spans" {
  (cube_root, order) = (60, each("rising", "falling", "outward", "scattered"))
  count = cube_root.pow(3)
  var spans = Spans.new()
  for n in 0..count {
    at = match order {
      "rising" => n
      "falling" => -n
      "outward" => if n % 2 == 0 { n } else { -n }
      else => n * 7919 % count
    }

    spans.add(Span { start: 2 * at, end: 2 * at + 1 })
  }

  expect spans.pages.sum(page => page.size) == count
  expect spans.pages.size <= cube_root.pow(2)
  expect spans.pages.all(page => page.size <= 8 * cube_root)
}
