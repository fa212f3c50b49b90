// Times the package on overlapping forecasts, and on runs that touch a great many things.
import random
import txfs { Volume }

const megabyte = 1 << 20

fn main() {
  forecasts()
  scattered_cells()
  many_files()
  tiny_volumes()
}

fn report<E>(label: Str, count: Int, work: fn() fails E) fails E {
  start = Clock.monotonic()
  work()
  elapsed = Clock.monotonic() - start
  each = (elapsed.float_seconds() * 1e9 / F64(count)).to_fixed(0)
  Console.print("{label.pad_end(44)} {count.with_commas().pad_start(10)} at {each.pad_start(9)} ns")
}

// Sixteen runs are open at a time. Each reads 48 files of 1 MB and rewrites 36.
fn forecasts() {
  var volume = Volume.new(1 << 20), buffer = List.filled(megabyte, u8(1)), rng = random.new(1)
  setup = volume.begin()
  for n in 0..200 { volume.write_file(setup, "/data{n}", buffer) }
  _ = volume.commit(setup)

  for round in ["first", "again"] {
    runs = List.filled_by(16, _ => volume.begin())
    report(
      "forecasts, {round}: read 1 MB",
      16 * 48,
      () => for run in runs {
        for _ in 0..48 {
          _ = volume.read_into(run, "/data{rng.below(200)}", 0, edit buffer)
        }
      },
    )

    report(
      "forecasts, {round}: rewrite 1 MB",
      16 * 36,
      () => for at, run in runs {
        for n in 0..36 { volume.write_file(run, "/model{at}-{n}", buffer) }
      },
    )

    report("forecasts, {round}: commit 36 MB", 16, () => for run in runs { _ = volume.commit(run) })
    setup_again = volume.begin()
    for at in 0..16 {
      for n in 0..36 { volume.write_file(setup_again, "/model{at}-{n}", "") }
    }

    _ = volume.commit(setup_again)
  }
}

// Two runs work on alternate 8-byte cells of one 256 MB file, so they share nearly every block.
fn scattered_cells() {
  count = 1_000_000
  size = 256 * megabyte
  var volume = Volume.new(1 << 20), cell = [u8(7); 8], rng = random.new(2)
  setup = volume.begin()
  volume.write_file(setup, "/grid", List.filled(size, u8(1)))
  _ = volume.commit(setup)

  runs = List.filled_by(2, _ => volume.begin())
  report(
    "cells: read in order",
    count,
    () => for n in 0..count { _ = volume.read_into(runs[0], "/grid", 8 * n, edit cell) },
  )

  report(
    "cells: read at random",
    count,
    () => for _ in 0..count {
      _ = volume.read_into(runs[1], "/grid", 16 * rng.below(size / 16) + 8, edit cell)
    },
  )

  report(
    "cells: write at random",
    2 * count,
    () => for side, run in runs {
      for _ in 0..count {
        volume.write_at(run, "/grid", 16 * rng.below(size / 16) + 8 * side, cell)
      }
    },
  )

  report("cells: commit, for each write", count, () => _ = volume.commit(runs[0]))
  report("cells: validate and merge, for each write", count, () => _ = volume.commit(runs[1]))

  report(
    "cells: a whole run that revises one",
    count / 10,
    () => for _ in 0..count / 10 {
      (reader, writer) = (volume.begin(), volume.begin())
      volume.write_at(writer, "/grid", 8 * rng.below(size / 8), cell)
      _ = volume.commit(writer)
      volume.abandon(reader)
    },
  )
}

fn many_files() {
  count = 1_000_000
  var volume = Volume.new(1 << 21, 64), rng = random.new(3)
  run = volume.begin()
  volume.make_folder(run, "/series")
  report(
    "files: make",
    count,
    () => for n in 0..count { volume.write_file(run, "/series/{n}", "1") },
  )
  report("files: commit, for each", count, () => _ = volume.commit(run))

  slow = volume.begin()
  report("files: list, for each", count, () => _ = volume.list(slow, "/series"))
  report(
    "files: a whole run that copies one",
    count,
    () => for _ in 0..count {
      quick = volume.begin()
      bytes = volume.read_file(quick, "/series/{rng.below(count)}")
      volume.write_file(quick, "/series/{rng.below(count)}", bytes)
      _ = volume.commit(quick)
    },
  )

  report("files: abandon the run that outlived those", 1, () => volume.abandon(slow))
}

fn tiny_volumes() {
  count = 100_000
  report(
    "tiny: a volume with one file and two runs",
    count,
    () => for _ in 0..count {
      var volume = Volume.new(10)
      writer = volume.begin()
      volume.write_file(writer, "/cpi", "2.1 2.4 2.9")
      _ = volume.commit(writer)
      reader = volume.begin()
      _ = volume.read_at(reader, "/cpi", 8, 3)
      volume.abandon(reader)
    },
  )
}
