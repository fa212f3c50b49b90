import random
import txfs { Conflict, Volume }
import ./either_run { Bank, RunKind }

with Bank = Volume.new(1000, 4)

// Commits the folder /scratch, and returns each kind of run in turn.
fn commit_scratch() -> RunKind {
  kind = each(RunKind.all)
  var run = kind.begin()
  expect run.make_folder("/scratch") == :done
  expect run.commit() == :committed(1)
  kind
}

// test/listing_time.stet times this with 300,000 draws.
test "a run still depends on a name that it made, listed and removed" {
  kind = commit_scratch()
  var run = kind.begin()
  for n in 0..300 {
    expect run.write_file("/scratch/draw{n}", "x") == :done
      and run.list("/scratch") == :names(["draw{n}"])
    expect run.remove("/scratch/draw{n}") == :done
  }

  expect run.write_file("/out", "o") == :done
  kind.commit_file("/scratch/draw7", "y")
  expect run.commit() == :refused(Conflict { path: "/scratch/draw7", changed: :name })
}

test "a name that a run has only listed conflicts as part of the listing" {
  kind = commit_scratch()
  for name in ["a", "b"] { kind.commit_file("/scratch/{name}", "x") }
  var run = kind.begin(), other = kind.begin()
  expect run.remove("/scratch/a") == :done
  for _ in 0..2 { expect run.list("/scratch") == :names(["b"]) }
  expect other.list("/scratch") == :names(["a", "b"]) and other.remove("/scratch/b") == :done
  expect other.commit() == :committed(4)
  expect run.commit() == :refused(Conflict { path: "/scratch", changed: :listing })
}

test "a long run's listings follow the names that come and go" (seed: u32) {
  kind = commit_scratch()
  var rng = random.new(seed), names = Set<Text>()
  choices = [4, 300][rng.below(2)]
  for _ in 0..3 {
    var run = kind.begin()
    makes_in_ten = rng.below(10)
    for _ in 0..300 {
      (name, other) = ("{rng.below(choices)}", "{rng.below(choices)}")
      if rng.below(10) < makes_in_ten {
        expect run.write_file("/scratch/{name}", "") == :done
        names.add(name)
      } else if names.has(name) {
        names.swap_remove(name)
        if rng.below(3) == 0 {
          expect run.rename("/scratch/{name}", "/scratch/{other}") == :done
          names.add(other)
        } else {
          expect run.remove("/scratch/{name}") == :done
        }
      }

      if rng.below(8) == 0 { expect run.list("/scratch") == :names(names.keys().sorted()) }
    }

    expect run.commit() is :committed(_)
  }
}
