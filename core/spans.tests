import random

fn Spans.to_list(self) -> List<Span> { @pages.flat_map(page => page) }

test "a span splits one with another tag, and joins those with its own" {
  var spans = Spans.new()
  spans.add(Span { start: 0, end: 10, tag: 1 })
  spans.add(Span { start: 4, end: 6, tag: 2 })
  expect spans.to_list().map(span => (span.start, span.end)) == [(0, 4), (4, 6), (6, 10)]
  expect spans.first_in(5, 99) == Span { start: 5, end: 6, tag: 2 }
  expect spans.first_in(10, 99) is none and spans.first_in(5, 5) is none

  spans.add(Span { start: 4, end: 6, tag: 1 })
  expect spans.to_list() == [Span { start: 0, end: 10, tag: 1 }]
}

// The model is a tag for each byte. Most spans are short, so that they fill many pages.
test "spans agree with a tag for each byte" (seed: u32) {
  size = 1000
  var rng = random.new(seed), spans = Spans.new(), tags = List<Int?>.filled(size, none)
  var most_pages = 0
  for step in 1..=600 {
    start = rng.below(size)
    end = min(size, start + rng.below(if step % 200 == 0 { 500 } else { 4 }))
    tag = rng.below(3)
    spans.add(Span { start, end, tag })
    tags[start..end].fill(tag)
    most_pages = max(most_pages, spans.pages.size)

    if step == 450 {
      spans.remove_from(start)
      tags[start..].fill(none)
    } else if step == 550 {
      spans = spans.with_tags_above(0)
      tags = tags.map(each => if each == 0 { none } else { each })
    }

    if step % 50 == 0 {
      expect spans.to_list() == spans_of(tags) and spans.count == spans.to_list().size

      var gaps = List<Int>()
      spans.each_gap(start, size, (low, high) => for at in low..high { gaps.push(at) })
      expect gaps == List.filled_by(size, at => at).filter(at => at >= start and tags[at] is none)
    }
  }

  expect most_pages > 1
}

fn spans_of(tags: [Int?]) -> List<Span> {
  var spans = List<Span>()
  for at, each in tags {
    tag = each else continue
    if at > 0 and tags[at - 1] == tag {
      spans[spans.size - 1].end += 1
    } else {
      spans.push(Span { start: at, end: at + 1, tag })
    }
  }

  spans
}
