// Checks that comparing spends no time on gaps, or on the bytes of files that weren't touched.
import txfs { Difference, Volume }
import ./timing { median_time }

const samples = 210

// Going through the gap or the bytes would take thousands of times as long.
const allowed_ratio = 20.0

fn main() -> u8 {
  small = compare_time(gap: 0, untouched: 1)
  sparse = compare_time(gap: 1_000_000_000_000, untouched: 1)
  large = compare_time(gap: 0, untouched: 128 << 20)
  Console.print("comparing takes {small.to_fixed(0)} ns, {sparse.to_fixed(0)} ns across a gap,")
  Console.print("and {large.to_fixed(0)} ns beside a large file")
  if max(sparse, large) <= allowed_ratio * small and sparse < 1e9 { 0 } else { 1 }
}

// Returns the median time in nanoseconds. A byte changes after a gap of this size, and a file of
// the other size is rewritten only before the first vintage and after the second.
fn compare_time(gap: Size, untouched: Size) -> F64 {
  var volume = Volume.new(1 << 32)
  first = volume.begin()
  volume.write_file(first, "/untouched", List.filled(untouched, u8(1)))
  volume.write_file(first, "/f", "")
  volume.write_at(first, "/f", gap, "a")
  volume.keep(first, "one")
  _ = volume.commit(first)

  second = volume.begin()
  volume.write_at(second, "/f", gap, "b")
  volume.keep(second, "two")
  _ = volume.commit(second)

  third = volume.begin()
  volume.write_file(third, "/untouched", "")
  _ = volume.commit(third)

  median_time(samples, _ => {
    if volume.compare("one", "two") != [Difference { path: "/f", revision: :changed(gap) }] {
      panic("just /f has changed")
    }
  })
}
