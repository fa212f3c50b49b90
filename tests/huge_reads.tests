import txfs { Conflict, Error, Volume }
import ./either_run { Bank, Outcome, RunKind }

with Bank = Volume.new(1 << 32)

const limit = 1 << 30
const far = 1_000_000_000_000

// Commits /f as version 1, with one byte after a huge gap, and returns each kind of run in turn.
fn commit_gap() -> RunKind {
  kind = each(RunKind.all)
  var run = kind.begin()
  expect run.write_file("/f", "") == :done and run.write_at("/f", far, "a") == :done
  expect run.commit() == :committed(1)
  kind
}

fn too_large() -> Outcome { :refused(Error { path: "/f", reason: :read_too_large }) }

test "a read that would return too much is refused, and the run carries on" {
  var run = commit_gap().begin()
  expect run.read_file("/f") == too_large()
  expect run.read_at("/f", 0, limit + 1) == too_large()
  expect run.read_at("/f", far - 2, 1 << 40) == :text("\0\0a")
  expect run.write_file("/out", "o") == :done
  expect run.commit() == :committed(2)
}

test "a refused read depends on the file's size, and on none of its bytes" {
  kind = commit_gap()
  var a = kind.begin(), b = kind.begin()
  expect a.read_file("/f") == too_large() and a.write_file("/a", "a") == :done
  expect b.read_file("/f") == too_large() and b.write_file("/b", "b") == :done

  kind.commit_write("/f", 0, "b")
  expect a.commit() == :committed(3)

  var cutter = kind.begin()
  expect cutter.resize("/f", 4096) == :done
  expect cutter.commit() == :committed(4)
  expect b.commit() == :refused(Conflict { path: "/f", changed: :size })
}

test "a refused read doesn't depend on a size that the run set" {
  kind = commit_gap()
  var run = kind.begin()
  expect run.resize("/f", limit + 1) == :done and run.read_file("/f") == too_large()
  kind.commit_file("/f", "small")
  expect run.commit() == :committed(3)
}

test "a run's last small append can take a file over the limit" {
  var run = commit_gap().begin()
  expect run.resize("/f", limit) == :done
  for letter in ["x", "y"] { expect run.append("/f", letter) == :done }
  expect run.read_at("/f", 1, far) == too_large()
  run.abandon()
}
