// Checks that a run's writes don't slow down with the number that it has made, by filling a table
// of two columns one at a time. Going down the first only adds ranges at the end, which is
// quickest.
import txfs { Run, Volume }

const rows = 8_000_000

// If each write moved a share of all the earlier ones, these would take nearly ten times as long.
const allowed_ratio = 4.0

fn main() -> u8 {
  var volume = Volume.new(1 << 20)
  run = volume.begin()
  volume.write_file(run, "/table", List.filled(2 * rows, u8(0)))
  _ = volume.commit(run)

  downward = volume.begin()
  first = column_time(edit volume, downward, 0, is_upward: false)
  second = column_time(edit volume, downward, 1, is_upward: false)
  volume.abandon(downward)
  upward = column_time(edit volume, volume.begin(), 0, is_upward: true)

  Console.print("a write takes {first.to_fixed(0)} ns going down the first column,")
  Console.print("{second.to_fixed(0)} ns down the second, and {upward.to_fixed(0)} ns going up")
  if max(second, upward) <= allowed_ratio * first { 0 } else { 1 }
}

// Returns the mean time of a write in nanoseconds.
fn column_time(edit volume: Volume, run: Run, column: Size, is_upward: Bool) -> F64 {
  start = Clock.monotonic()
  for n in 0..rows {
    row = if is_upward { rows - 1 - n } else { n }
    volume.write_at(run, "/table", 2 * row + column, "x")
  }

  (Clock.monotonic() - start).float_seconds() * 1e9 / F64(rows)
}
