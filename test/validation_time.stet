// Checks that a small run's commit doesn't slow down with anything that the run didn't touch.
import txfs { Run, Volume }
import ../core/names { Name, mix }
import ./timing { median_time }

const samples = 200
const crowd = 100_000
const crowd_with_one_hash = 20_000

// Work for each of the crowd would take thousands of times as long, and cache misses only a few.
const allowed_ratio = 20.0

fn main() -> u8 {
  ratios = [
    slowdown("among other files, commits and runs", commit_time(0), commit_time(crowd)),
    slowdown("after earlier revisions", time_after_revisions(0), time_after_revisions(crowd)),
    slowdown("among vintages", time_among_vintages(0), time_among_vintages(crowd)),
    slowdown(
      "among names with one hash",
      time_among_names(1),
      time_among_names(crowd_with_one_hash),
    ),
  ]

  if ratios.all(ratio => ratio <= allowed_ratio) { 0 } else { 1 }
}

fn slowdown(label: Str, alone: F64, crowded: F64) -> F64 {
  Console.print("a commit takes {alone.to_fixed(0)} ns alone, and {crowded.to_fixed(0)} ns {label}")
  crowded / alone
}

// Returns the median time in nanoseconds. `others` is the number of other files in the runs'
// folder, of commits since they began, of ranges that those changed in a file that the runs read,
// and of other runs that are open, each on its own version.
fn commit_time(others: Size) -> F64 {
  var volume = Volume.new(1 << 20, 64)
  setup = volume.begin()
  volume.make_folder(setup, "/listed")
  volume.write_file(setup, "/shared", List.filled(1000 + 2 * others, u8(1)))
  for n in 0..others { volume.write_file(setup, "/other{n}", "old") }
  _ = volume.commit(setup)

  runs = List.filled_by(samples, n => small_run(edit volume, n))
  for n in 0..=others {
    _ = volume.begin()
    other = volume.begin()
    volume.write_at(other, "/shared", 1000 + 2 * n, "x")
    volume.write_file(other, "/other{n}", "new")
    _ = volume.commit(other)
  }

  median_commit_time(edit volume, runs)
}

// The runs read a range that had this many revisions before they began, which an older run keeps on
// record. A later commit changes a byte in the middle of the file, which they didn't read.
fn time_after_revisions(revisions: Size) -> F64 {
  var volume = Volume.new(1 << 20, 64)
  setup = volume.begin()
  volume.write_file(setup, "/revised", List.filled(2 * crowd, u8(1)))
  _ = volume.commit(setup)

  _ = volume.begin()
  for n in 0..revisions { revise(edit volume, 2 * n) }
  runs = List.filled_by(samples, n => {
    run = volume.begin()
    _ = volume.read_at(run, "/revised", 0, crowd)
    _ = volume.read_at(run, "/revised", crowd + 1, crowd)
    volume.write_file(run, "/result{n}", "forecast")
    run
  })

  revise(edit volume, crowd)
  median_commit_time(edit volume, runs)
}

// Each of the other vintages has a version of its own, which revised a file that the runs read. The
// runs start at a vintage from before those, and each keeps another.
fn time_among_vintages(others: Size) -> F64 {
  var volume = Volume.new(1 << 20, 64)
  setup = volume.begin()
  volume.write_file(setup, "/revised", List.filled(1000 + 2 * others, u8(1)))
  volume.keep(setup, "first")
  _ = volume.commit(setup)

  for n in 0..=others {
    other = volume.begin()
    volume.write_at(other, "/revised", 1000 + 2 * n, "x")
    volume.keep(other, "other{n}")
    _ = volume.commit(other)
  }

  runs = List.filled_by(samples, n => {
    run = volume.begin_at("first")
    _ = volume.read_at(run, "/revised", 0, 1000)
    volume.write_file(run, "/result{n}", "forecast")
    volume.keep(run, "result{n}")
    run
  })

  median_commit_time(edit volume, runs)
}

// The runs look up the last of these names, in a folder that then gets another.
fn time_among_names(count: Size) -> F64 {
  var volume = Volume.new(1 << 20, 64)
  alike = names_with_one_hash(count)
  setup = volume.begin()
  for name in alike { volume.write_file(setup, name, "old") }
  _ = volume.commit(setup)

  runs = List.filled_by(samples, _ => {
    run = volume.begin()
    volume.write_file(run, alike[count - 1], "forecast")
    run
  })

  other = volume.begin()
  volume.make_folder(other, "/other")
  _ = volume.commit(other)
  median_commit_time(edit volume, runs)
}

// Each name's second half cancels what its first half did to the hash.
fn names_with_one_hash(count: Size) -> List<Text> {
  var found = List<Text>(), number = 0
  while found.size < count {
    number += 1
    first = number.zero_pad(8)
    second = mix(16 ^ first.bytes.load_le64(0)).le_bytes()
    if second[..].is_ascii() and not second[..].has('/') {
      found.push(first + second[..].utf8_lossy())
    }
  }

  if found.any(name => Name.new(name).hash != Name.new(found[0]).hash) {
    panic("the hash has changed")
  }

  found
}

fn revise(edit volume: Volume, offset: Size) {
  run = volume.begin()
  volume.write_at(run, "/revised", offset, "x")
  _ = volume.commit(run)
}

fn median_commit_time(edit volume: Volume, runs: [Run]) -> F64 {
  median_time(runs.size, n => _ = volume.commit(runs[n]))
}

fn small_run(edit volume: Volume, number: Int) -> Run {
  run = volume.begin()
  _ = volume.list(run, "/listed")
  for n in 0..50 { _ = volume.read_at(run, "/shared", 20 * n, 10) }
  for n in 0..10 { volume.write_file(run, "/result{number}-{n}", "forecast") }
  run
}
