import random
import txfs { Difference, Volume }
import ./either_run { Bank, RunKind, listing }
import ./helpers { commit_file }

with Bank = Volume.new(20, 4)

fn commit_resize(kind: RunKind, size: Size) {
  var run = kind.begin()
  expect run.resize("/f", size) == :done
  expect run.commit() is :committed(_)
}

test "a file that only grows by resizing has no blocks" {
  kind = each(RunKind.all)
  kind.commit_file("/f", "")
  for size in 1..=77 by 4 {
    commit_resize(kind, size)
    expect Bank.free_blocks() == 20
  }

  var run = kind.begin()
  expect run.read_file("/f") == :text("\0".repeat(77)) and run.write_file("/g", "x") == :done
  expect run.commit() == :committed(22) and Bank.free_blocks() == 19
}

test "a resize keeps its block if another run has since written there" {
  kind = each(RunKind.all)
  kind.commit_file("/f", "")
  var run = kind.begin()
  expect run.resize("/f", 6) == :done
  kind.commit_write("/f", 4, "wxyz")
  expect run.commit() == :committed(3)
  expect kind.latest("/f") == "\0\0\0\0wx" and Bank.free_blocks() == 19

  commit_resize(kind, 8)
  expect kind.latest("/f") == "\0\0\0\0wx\0\0" and Bank.free_blocks() == 19
}

test "a cut in a gap is a revision, and keeps its block only if the run writes there" {
  kind = each(RunKind.all)
  var first = kind.begin()
  expect first.write_file("/f", "abcd") == :done and first.resize("/f", 12) == :done
  expect first.keep("jan") == :done
  expect first.commit() == :committed(1)

  commit_resize(kind, 10)
  expect Bank.free_blocks() == 19 and listing() == [("jan", 1, 0)]
  expect Bank.compare("jan", none) == [Difference { path: "/f", revision: :changed(10) }]

  var run = kind.begin()
  expect run.resize("/f", 6) == :done and run.write_at("/f", 4, "q") == :done
  expect run.commit() == :committed(3)
  expect kind.latest("/f") == "abcdq\0" and Bank.free_blocks() == 18
}

// No run reads, so all of them commit, and the file is what their steps make of it in that order.
test "whatever runs resize, a file has blocks only where one has written" (seed: u32) {
  var rng = random.new(seed)
  block_size = [2, 3, 4, 7][rng.below(4)]
  var volume = Volume.new(100, block_size), bytes = List<u8>(), written_blocks = Set<Int>()
  commit_file(edit volume, "/f", "")
  for _ in 0..30 {
    for run in List.filled_by(1 + rng.below(3), _ => volume.begin()) {
      for _ in 0..=rng.below(4) {
        offset = rng.below(10 * block_size)
        if rng.below(3) == 0 {
          volume.write_at(run, "/f", offset, "x")
          bytes.grow_to(offset + 1, 0)
          bytes[offset] = 'x'
          written_blocks.add(offset / block_size)
        } else {
          volume.resize(run, "/f", offset)
          bytes.truncate(offset)
          bytes.grow_to(offset, 0)
          written_blocks.retain(block => block * block_size < offset)
        }
      }

      _ = volume.commit(run)
    }

    // A block that was written in and then cut back may stay.
    needed = bytes.chunks(block_size).filter(block => block.has('x')).size
    expect needed <= 100 - volume.free_blocks() <= written_blocks.size
    reader = volume.begin()
    expect volume.read_file(reader, "/f") == bytes
    volume.abandon(reader)
  }
}
