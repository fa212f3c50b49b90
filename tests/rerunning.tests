// Runs that start at a vintage.

import txfs { Conflict, Error, LocalRun, Reason, Volume }
import ./either_run { Bank, keep_january, listing, release }

with Bank = Volume.new(20, 4)

test "a vintage reads the same after revisions, until it's released" {
  kind = keep_january()
  kind.commit_write("/cpi", 5, "x")
  kind.commit_write("/cpi", 6, "y")
  expect Bank.free_blocks() == 16 and Bank.open_runs() == 0

  var run = kind.begin_at("jan")
  expect run.read_file("/cpi") == :text("AAAABBBBCCCC") and kind.latest("/cpi") == "AAAABxyBCCCC"
  run.abandon()
  expect listing() == [("jan", 1, 1)]

  release("jan")
  expect Bank.free_blocks() == 17
  expect Bank.release("jan") fails Error { path: "jan", reason: :no_vintage }
  expect Bank.begin_at("jan") fails Error { path: "jan", reason: :no_vintage }
  expect begin_and_abandon("jan") fails Error { path: "jan", reason: :no_vintage }
  expect Bank.free_blocks() == 17 and Bank.open_runs() == 0
}

fn begin_and_abandon(vintage: Str) { LocalRun.begin_at(Bank, vintage).abandon(Bank) }

test "a run at a vintage commits unless what it read has changed since" {
  kind = keep_january()
  kind.commit_write("/cpi", 5, "x")
  var first = kind.begin_at("jan"), second = kind.begin_at("jan"), third = kind.begin_at("jan")

  expect first.read_at("/cpi", 0, 4) == :text("AAAA") and first.write_at("/cpi", 0, "z") == :done
  expect first.commit() == :committed(3) and kind.latest("/cpi") == "zAAABxBBCCCC"

  expect second.read_at("/cpi", 4, 4) == :text("BBBB") and second.write_file("/out", "o") == :done
  expect second.commit() == :refused(Conflict { path: "/cpi", changed: :bytes(5, 6) })

  expect third.read_file("/cpi") == :text("AAAABBBBCCCC")
  expect third.commit() == :committed(1) and Bank.free_blocks() == 15
}

test "a run carries on when its vintage is released, and frees it at the end" {
  kind = keep_january()
  kind.commit_file("/cpi", "DDDD")
  var run = kind.begin_at("jan")
  expect run.write_file("/out", "o") == :done
  expect Bank.free_blocks() == 15 and listing() == [("jan", 1, 0)]

  release("jan")
  expect Bank.free_blocks() == 15 and run.read_file("/cpi") == :text("AAAABBBBCCCC")
  run.abandon()
  expect Bank.free_blocks() == 19
}

test "a run at a vintage can keep its version under another name, or a new version" {
  kind = keep_january()
  kind.commit_file("/cpi", "DDDD")
  var reader = kind.begin_at("jan"), writer = kind.begin_at("jan")
  expect reader.keep("jan") == :refused(Error { path: "jan", reason: :name_in_use })
    and reader.keep("first") == :done
  release("jan")
  expect writer.write_file("/out", "o") == :done and writer.keep("jan") == :done
  expect writer.commit() == :committed(3)
  expect reader.commit() == :committed(1)
  expect listing() == [("first", 1, 3), ("jan", 3, 0)]

  var again = kind.begin_at("jan")
  expect again.read_file("/cpi") == :text("DDDD") and again.read_file("/out") == :text("o")
  again.abandon()
}

test "work at a vintage is committed, refused or abandoned for the caller" {
  kind = keep_january()
  kind.commit_write("/cpi", 5, "x")
  is_local = kind == :local
  expect copy_quarter(is_local, "jan", 0, "/out") == 3 and kind.latest("/out") == "AAAA"
  expect copy_quarter(is_local, "jan", 4, "/other") fails Conflict {
    path: "/cpi",
    changed: :bytes(5, 6),
  }

  expect copy_quarter(is_local, "jan", 0, "/no/out") fails Error { reason: :missing, .. }
  expect copy_quarter(is_local, "feb", 0, "/out") fails Error { path: "feb", reason: :no_vintage }
  expect Bank.open_runs() == 0 and Bank.free_blocks() == 15
}

fn copy_quarter(is_local: Bool, vintage: Str, offset: Size, path: Str) -> Int {
  if is_local {
    txfs.transact_local_at(Bank, vintage, (edit run) => {
      run.write_file(Bank, path, run.read_at("/cpi", offset, 4))
    })
  } else {
    txfs.transact_at(Bank, vintage, run => {
      Bank.write_file(run, path, Bank.read_at(run, "/cpi", offset, 4))
    })
  }
}

// Such a catch compiles only if the type of `work` names Error too.
test "an unknown name can be caught at the call, even if the work could fail in the same way" {
  var reasons = List<Reason>()
  _ = txfs.transact_at(Bank, "jan", run => Bank.write_file(run, "/a", "1")) catch Error(error) {
    reasons.push(error.reason)
    0
  }

  _ = txfs.transact_local_at(
    Bank,
    "jan",
    (edit run) => run.write_file(Bank, "/a", "1"),
  ) catch Error(error) {
    reasons.push(error.reason)
    0
  }

  expect reasons == [:no_vintage, :no_vintage]
}
