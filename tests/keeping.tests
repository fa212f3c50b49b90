// Keeping, listing and releasing vintages.

import txfs { Conflict, Error, RunEnded, Volume }
import ./either_run { Bank, keep_january, listing, release }

with Bank = Volume.new(20, 4)

test "of two runs that ask for a name, the second to commit is refused" {
  kind = keep_january()
  var first = kind.begin(), second = kind.begin()
  expect first.write_file("/a", "1") == :done and first.keep("feb") == :done
  expect second.write_file("/b", "1") == :done
  expect second.keep("mar") == :done and second.keep("feb") == :done
  expect first.commit() == :committed(2)
  expect second.commit() == :refused(Conflict { path: "feb", changed: :vintage })
  expect Bank.free_blocks() == 16

  var third = kind.begin()
  expect third.keep("feb") == :refused(Error { path: "feb", reason: :name_in_use })
    and third.keep("mar") == :done
  third.abandon()
  expect listing() == [("jan", 1, 0), ("feb", 2, 0)]
  _ = txfs.transact(Bank, run => expect Bank.kind(run, "/b") is none)
}

test "a run that changed nothing keeps the version that it saw" {
  kind = keep_january()
  var run = kind.begin()
  expect run.read_file("/cpi") == :text("AAAABBBBCCCC") and run.keep("inputs") == :done
  kind.commit_file("/cpi", "DDDD")
  expect run.commit() == :committed(1) and Bank.version() == 2
  expect listing() == [("inputs", 1, 0), ("jan", 1, 0)] and Bank.free_blocks() == 16

  release("jan")
  expect listing() == [("inputs", 1, 3)] and Bank.free_blocks() == 16
}

test "a vintage takes over the blocks of a version that only its run had open" {
  kind = keep_january()
  var run = kind.begin()
  expect run.keep("inputs") == :done
  release("jan")
  kind.commit_file("/cpi", "DDDD")
  expect run.commit() == :committed(1)
  expect listing() == [("inputs", 1, 3)] and Bank.free_blocks() == 16
}

test "a vintage isn't released to make room" {
  kind = keep_january()
  kind.commit_file("/cpi", "D".repeat(40))
  expect Bank.free_blocks() == 7

  var run = kind.begin()
  expect run.write_file("/new", "n".repeat(32)) == :refused(Error { path: "/new", reason: :full })
  release("jan")
  expect Bank.free_blocks() == 10 and run.write_file("/new", "n".repeat(32)) == :done
  expect run.commit() == :committed(3)
}

test "a block is listed for a vintage only if no other has it" {
  kind = keep_january()
  var run = kind.begin()
  expect run.write_file("/gdp", "1") == :done and run.keep("feb") == :done
  expect run.commit() == :committed(2)
  kind.commit_file("/cpi", "")
  kind.commit_file("/gdp", "")
  expect listing() == [("jan", 1, 0), ("feb", 2, 1)] and Bank.free_blocks() == 16

  if each(true, false) {
    release("jan")
    expect listing() == [("feb", 2, 4)] and Bank.free_blocks() == 16
  } else {
    release("feb")
    expect listing() == [("jan", 1, 3)] and Bank.free_blocks() == 17
  }
}

test "a name is any text but the empty one, and is listed by its bytes" {
  var run = keep_january().begin()
  expect run.keep("") == :refused(Error { path: "", reason: :empty_name })
  for name in ["é", "jan/", "/jan", "Jan", "..", " ", "Jan"] { expect run.keep(name) == :done }
  expect run.commit() == :committed(1) and Bank.free_blocks() == 17
  expect Bank.vintages().map(vintage => vintage.name)
    == [" ", "..", "/jan", "Jan", "jan", "jan/", "é"]
}

test "a refusal names the first taken vintage, unless there's another conflict" {
  kind = keep_january()
  var late = kind.begin(), early = kind.begin()
  for name in ["free", "z", "a", "z"] { expect late.keep(name) == :done }
  for name in ["a", "z"] { expect early.keep(name) == :done }
  expect early.write_file("/cpi", "DDDD") == :done
  expect early.commit() == :committed(2)

  // A run that changed nothing can have no other conflict.
  (has_read, has_written) = (each(true, false), each(true, false))
  if has_read { expect late.read_at("/cpi", 0, 1) == :text("A") }
  if has_written { expect late.write_file("/out", "1") == :done }
  expect late.commit() == :refused(
    if has_read and has_written {
      Conflict { path: "/cpi", changed: :bytes(0, 1) }
    } else {
      Conflict { path: "z", changed: :vintage }
    }
  )

  expect listing() == [("jan", 1, 3), ("a", 2, 0), ("z", 2, 0)] and Bank.free_blocks() == 16
}

test "a name that was taken can be kept if it has been released by the commit" {
  kind = keep_january()
  var late = kind.begin(), early = kind.begin()
  expect late.keep("feb") == :done and early.keep("feb") == :done
  expect early.write_file("/a", "1") == :done
  expect early.commit() == :committed(2)

  // Asking again fails, and the first request still stands.
  expect late.keep("feb") == :refused(Error { path: "feb", reason: :name_in_use })
  release("feb")
  expect late.commit() == :committed(1) and listing() == [("feb", 1, 0), ("jan", 1, 0)]
}

test "an empty volume can be kept, and only a name in use can be released" {
  _ = txfs.transact(Bank, run => Bank.keep(run, "empty"))
  expect Bank.release("Empty") fails Error { path: "Empty", reason: :no_vintage }
  expect listing() == [("empty", 0, 0)] and Bank.version() == 0
  release("empty")
  expect Bank.release("empty") fails Error { path: "empty", reason: :no_vintage }
  expect listing().is_empty() and Bank.free_blocks() == 20
}

test "a run that has ended can't ask for a vintage" {
  run = Bank.begin()
  _ = Bank.commit(run)
  expect Bank.keep(run, each("", "jan")) fails RunEnded {}
}
