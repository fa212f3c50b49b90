import random
import ./spans { Span, Spans }

test "the log agrees with sets of spans, and stays small when bytes are read again" (seed: u32) {
  var rng = random.new(seed), reads = Reads.new(), spans = List.filled(3, Spans.new())
  for _ in 0..[20, 5000][rng.below(2)] {
    (file, start) = (rng.below(3), rng.below(2000))
    end = start + rng.below(3)
    reads.add(file, start, end)
    spans[file].add(Span { start, end })
  }

  var expected = List<Read>()
  for file in [0, 2] {
    var at = 0
    while spans[file].first_in(at, Size.largest()) is some(span) {
      expected.push(Read { file, start: span.start, end: span.end })
      at = span.end
    }
  }

  expect reads.of_files([true, false, true]) == expected

  for _ in 0..2 * least_to_merge { reads.add(0, 0, 1) }
  expect reads.log.size <= least_to_merge
}
