test "a snapshot is told only of the changes after it" {
  var changes = Changes.new()
  changes.record(1, Span { start: 0, end: 10, tag: 1 }, 0)
  changes.record(1, Span { start: 6, end: 8, tag: 2 }, 0)
  expect changes.first(1, 2, 99, 0) == Span { start: 2, end: 6, tag: 1 }
  expect changes.first(1, 8, 99, 0) == Span { start: 8, end: 10, tag: 1 }
  expect changes.first(1, 2, 99, 1) == Span { start: 6, end: 8, tag: 2 }
  expect changes.first(1, 0, 6, 1) is none and changes.first(1, 0, 99, 2) is none
  expect changes.is_changed(1, 1) and not changes.is_changed(1, 2) and not changes.is_changed(2, 0)
}

test "the record of a busy file's changes stays small, though some run is always open" {
  var changes = Changes.new()
  for at in 0..1000 {
    oldest = max(at - 1, 0)
    changes.record(1, Span { start: at, end: at + 1, tag: at + 1 }, oldest)
    expect changes.first(1, 0, 1000, oldest)?.start == oldest
    expect (changes.files[1].earlier?.spans.count else 0) <= 3
  }
}

test "nothing is recorded if no run is open" {
  var changes = Changes.new()
  changes.record(1, Span { start: 0, end: 10, tag: 1 }, 0)
  changes.record(1, Span { start: 0, end: 10, tag: 2 }, none)
  expect changes.files.is_empty()
}
