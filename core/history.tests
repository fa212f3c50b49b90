import random

fn History.count(self) -> Int {
  match @parts {
    :few(changes) => changes.size
    :split(split) => split.lower.count() + split.upper.count()
  }
}

// The most changes and splits that one search can have to look at on its way to a byte.
fn History.longest_path(self) -> Int {
  match @parts {
    :few(changes) => changes.size
    :split(split) => 1 + max(split.lower.longest_path(), split.upper.longest_path())
  }
}

// `lag` changes are needed. A node that the later ones don't reach is kept whole until all of it is
// old, and each of its halves can have as many again.
test "the record of a busy file's changes stays small, though some run is always open" {
  lag = each(1, 100)
  var history = History.new()
  for at in 0..1000 {
    oldest = max(at - lag, 0)
    history.add(Change { start: at, end: at + 1, version: at + 1 }, oldest)
    expect history.first(0, 1000, oldest)?.start == oldest
    expect history.count() <= 3 * lag
  }
}

test "no order of changes makes a search long" {
  var history = History.new()
  order = each("rising", "falling", "nested")
  base = each(0, Size.largest() - 4000)
  for n in 1..2000 {
    (start, end) = match order {
      "rising" => (n, n + 1)
      "falling" => (2000 - n, 2001 - n)
      else => (n, 4000 - n)
    }

    history.add(Change { start: base + start, end: base + end, version: n }, 0)
  }

  expect history.longest_path() <= 150
}

// Each cell of the model stands for `scale` bytes. Most changes are short, so that nodes are split.
test "a history that has been split agrees with a version for each byte" (seed: u32) {
  size = 300
  var rng = random.new(seed), history = History.new(), versions = List.filled(size, 0), oldest = 0
  scale = [1, 4096, Size.largest() / size][rng.below(3)]
  var was_split = false
  for version in 1..400 {
    if version > 200 { oldest = min(oldest + rng.below(5), version - 1) }
    start = rng.below(size)
    end = min(size, start + 1 + rng.below(if version % 90 == 0 { size } else { 4 }))
    history.add(Change { start: start * scale, end: end * scale, version }, oldest)
    versions[start..end].fill(version)
    was_split = was_split or history.parts is :split(_)

    since = oldest + rng.below(version - oldest)
    low = rng.below(size)
    high = low + rng.below(size - low + 1)
    expected = versions[low..high].find_where(each => each > since).map(skipped => {
      first = low + skipped
      length = versions[first..high].find_where(each => each != versions[first]) else (high - first)
      Change { start: first * scale, end: (first + length) * scale, version: versions[first] }
    })

    expect history.first(low * scale, high * scale, since) == expected
  }

  expect was_split
}
