// Checks that asking what was revised spends no time on the rest of the volume, on gaps, or on the
// bytes of files that weren't touched.
import txfs { Difference, Volume }
import ./timing { median_time }

const samples = 210

// Going through any of those would take thousands of times as long.
const allowed_ratio = 20.0

fn main() -> u8 {
  alone = asking_time()
  Console.print("asking takes {alone.to_fixed(0)} ns alone")
  times = [
    ("across a gap", asking_time(gap: 1_000_000_000_000)),
    ("beside a large file", asking_time(untouched: 128 << 20)),
    ("among other files", asking_time(others: 100_000)),
  ]

  for (label, time) in times { Console.print("and {time.to_fixed(0)} ns {label}") }
  if times.all(((_, time)) => time <= allowed_ratio * alone and time < 1e9) { 0 } else { 1 }
}

// Returns the median time in nanoseconds. A commit and the run each change a byte after a gap of
// this size. The untouched file is read by the run, and rewritten only after the run has begun. The
// other files are outside the folder, and are changed by both.
fn asking_time(gap: Size = 0, untouched: Size = 1, others: Size = 0) -> F64 {
  var volume = Volume.new(1 << 32)
  first = volume.begin()
  volume.make_folder(first, "/in")
  volume.write_file(first, "/in/untouched", List.filled(untouched, u8(1)))
  for path in ["/in/ours", "/in/theirs"] {
    volume.write_file(first, path, "")
    volume.write_at(first, path, gap, "a")
  }

  volume.keep(first, "one")
  _ = volume.commit(first)

  second = volume.begin()
  volume.write_at(second, "/in/theirs", gap, "b")
  for n in 0..others { volume.write_file(second, "/other{n}", "theirs") }
  _ = volume.commit(second)

  run = volume.begin()
  _ = volume.read_at(run, "/in/untouched", 0, 1)
  volume.write_at(run, "/in/ours", gap, "b")
  for n in 0..others { volume.write_file(run, "/other{n}", "ours") }

  third = volume.begin()
  volume.write_file(third, "/in/untouched", "")
  _ = volume.commit(third)

  expected = ["/in/ours", "/in/theirs"].map(path => Difference { path, revision: :changed(gap) })
  median_time(samples, _ => {
    if volume.revised_since(run, "one", "/in") != expected { panic("just two files have changed") }
  })
}
