import random

test "only the changes after a version are found" {
  var changes = Changes.new()
  changes.record(1, Change { start: 0, end: 10, version: 1 }, 0)
  changes.record(1, Change { start: 6, end: 8, version: 2 }, 0)
  expect changes.first(1, 2, 99, 0) == Change { start: 2, end: 6, version: 1 }
  expect changes.first(1, 8, 99, 0) == Change { start: 8, end: 10, version: 1 }
  expect changes.first(1, 2, 99, 1) == Change { start: 6, end: 8, version: 2 }
  expect changes.first(1, 0, 6, 1) is none and changes.first(1, 0, 99, 2) is none
  expect changes.is_changed(1, 1) and not changes.is_changed(1, 2) and not changes.is_changed(2, 0)
}

test "nothing is recorded if no version is held" {
  var changes = Changes.new()
  changes.record(1, Change { start: 0, end: 10, version: 1 }, 0)
  changes.record(1, Change { start: 0, end: 10, version: 2 }, none)
  expect changes.files.is_empty()
}

test "changes agree with a version for each byte" (seed: u32) {
  size = 12
  var rng = random.new(seed), changes = Changes.new(), tags = List.filled(size, 0), oldest = 0
  for tag in 1..40 {
    oldest = min(oldest + rng.below(2), tag - 1)
    start = rng.below(size)
    end = start + 1 + rng.below(size - start)
    changes.record(1, Change { start, end, version: tag }, oldest)
    tags[start..end].fill(tag)

    since = oldest + rng.below(tag - oldest)
    for low in 0..size {
      expected = tags[low..].find_where(each => each > since).map(skipped => {
        first = low + skipped
        length = tags[first..].find_where(each => each != tags[first]) else (size - first)
        Change { start: first, end: first + length, version: tags[first] }
      })

      expect changes.first(1, low, size, since) == expected
    }
  }
}
