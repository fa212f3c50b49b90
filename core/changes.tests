import random

test "a snapshot is told only of the changes after it" {
  var changes = Changes.new()
  changes.record(1, Span { start: 0, end: 10, tag: 1 }, 0)
  changes.record(1, Span { start: 6, end: 8, tag: 2 }, 0)
  expect changes.first(1, 2, 99, 0) == Span { start: 2, end: 6, tag: 1 }
  expect changes.first(1, 8, 99, 0) == Span { start: 8, end: 10, tag: 1 }
  expect changes.first(1, 2, 99, 1) == Span { start: 6, end: 8, tag: 2 }
  expect changes.first(1, 0, 6, 1) is none and changes.first(1, 0, 99, 2) is none
  expect changes.is_changed(1, 1) and not changes.is_changed(1, 2) and not changes.is_changed(2, 0)
}

test "the record of a busy file's changes stays small, though some run is always open" {
  var changes = Changes.new()
  for at in 0..1000 {
    oldest = max(at - 1, 0)
    changes.record(1, Span { start: at, end: at + 1, tag: at + 1 }, oldest)
    expect changes.first(1, 0, 1000, oldest)?.start == oldest
    expect (changes.files[1].earlier?.spans.count else 0) <= 3
  }
}

test "nothing is recorded if no run is open" {
  var changes = Changes.new()
  changes.record(1, Span { start: 0, end: 10, tag: 1 }, 0)
  changes.record(1, Span { start: 0, end: 10, tag: 2 }, none)
  expect changes.files.is_empty()
}

test "changes agree with a version for each byte" (seed: u32) {
  size = 12
  var rng = random.new(seed), changes = Changes.new(), tags = List.filled(size, 0), oldest = 0
  for tag in 1..40 {
    oldest = min(oldest + rng.below(2), tag - 1)
    start = rng.below(size)
    end = start + 1 + rng.below(size - start)
    changes.record(1, Span { start, end, tag }, oldest)
    tags[start..end].fill(tag)

    snapshot = oldest + rng.below(tag - oldest)
    for low in 0..size {
      expected = tags[low..].find_where(each => each > snapshot).map(skipped => {
        first = low + skipped
        length = tags[first..].find_where(each => each != tags[first]) else (size - first)
        Span { start: first, end: first + length, tag: tags[first] }
      })

      expect changes.first(1, low, size, snapshot) == expected
    }
  }
}
