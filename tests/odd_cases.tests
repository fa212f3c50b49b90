// Short histories in which several rules meet, each with its exact answers.

import txfs { Conflict, Volume }
import ./either_run { Bank, RunKind, listing }

with Bank = Volume.new(20, 4)

// Commits /f as version 1, keeps that as "jan", and returns each kind of run in turn.
fn keep_letters() -> RunKind {
  kind = each(RunKind.all)
  var run = kind.begin()
  expect run.write_file("/f", "abcdefgh") == :done and run.keep("jan") == :done
  expect run.commit() == :committed(1) and Bank.free_blocks() == 18
  kind
}

test "a block whose written bytes were cut off is freed, except in a file that the run made" {
  kind = keep_letters()
  var first = kind.begin()
  expect first.write_at("/f", 13, "x") == :done and first.resize("/f", 13) == :done
  expect first.commit() == :committed(2) and Bank.free_blocks() == 18
  expect kind.latest("/f") == "abcdefgh\0\0\0\0\0"

  var second = kind.begin()
  expect second.write_file("/g", "") == :done
  expect second.write_at("/g", 13, "x") == :done and second.resize("/g", 13) == :done
  expect second.commit() == :committed(3) and Bank.free_blocks() == 17
  expect kind.latest("/g") == "\0".repeat(13)
}

test "writing no bytes changes nothing, but appending none still reads the size" {
  kind = keep_letters()
  var idle = kind.begin()
  expect idle.write_at("/f", 1000, "") == :done and idle.append("/f", "") == :done
  expect idle.shadow_blocks() == 0
  expect idle.commit() == :committed(1)

  var b = kind.begin(), other = kind.begin()
  expect b.append("/f", "") == :done and b.write_file("/out", "o") == :done
  expect other.append("/f", "i") == :done
  expect other.commit() == :committed(2)
  expect b.commit() == :refused(Conflict { path: "/f", changed: :size })
}

test "once a file is cut and put back, its bytes conflict and its size doesn't" {
  kind = keep_letters()
  var a = kind.begin(), b = kind.begin()
  expect a.size("/f") == :size(8) and a.write_file("/a", "a") == :done
  expect b.read_at("/f", 6, 2) == :text("gh") and b.write_file("/b", "b") == :done

  var cutter = kind.begin()
  expect cutter.resize("/f", 4) == :done
  expect cutter.commit() == :committed(2)
  var appender = kind.begin()
  expect appender.append("/f", "efgh") == :done
  expect appender.commit() == :committed(3)

  expect a.commit() == :committed(4)
  expect b.commit() == :refused(Conflict { path: "/f", changed: :bytes(6, 8) })
}

test "once a file is renamed and renamed back, the listing conflicts and its name doesn't" {
  kind = keep_letters()
  var a = kind.begin(), b = kind.begin()
  expect a.read_file("/f") == :text("abcdefgh") and a.write_file("/a", "a") == :done
  expect b.list("/") == :names(["f"]) and b.write_file("/b", "b") == :done
  for (old_path, new_path) in [("/f", "/g"), ("/g", "/f")] {
    var mover = kind.begin()
    expect mover.rename(old_path, new_path) == :done
    expect mover.commit() is :committed(_)
  }

  expect b.commit() == :refused(Conflict { path: "/", changed: :listing })
  expect a.commit() == :committed(4)
}

test "a run at a vintage can rewrite a file that has been revised since, if it doesn't read it" {
  kind = keep_letters()
  var appender = kind.begin()
  expect appender.append("/f", "ij") == :done
  expect appender.commit() == :committed(2)

  var run = kind.begin_at("jan")
  expect run.write_file("/f", "z") == :done
  expect run.commit() == :committed(3) and kind.latest("/f") == "z"
  expect Bank.free_blocks() == 17 and listing() == [("jan", 1, 2)]
}

test "listings follow a name that's removed, made a folder, removed and made a file again" {
  var run = keep_letters().begin()
  expect run.remove("/f") == :done and run.list("/") == :names([])
  expect run.make_folder("/f") == :done and run.list("/") == :names(["f/"])
  expect run.remove("/f") == :done and run.list("/") == :names([])
  expect run.write_file("/f", "abcdefgh") == :done and run.list("/") == :names(["f"])
  expect run.commit() == :committed(2) and Bank.free_blocks() == 16
  expect Bank.compare("jan", none).is_empty()
}

test "a copy of a volume has its own copy of each open run and each vintage" {
  var first = Volume.new(20, 4)
  setup = first.begin()
  first.write_file(setup, "/f", "abcdefgh")
  first.keep(setup, "jan")
  expect first.commit(setup) == 1 and first.free_blocks() == 18

  run = first.begin()
  first.write_file(run, "/f", "z")
  var second = copy first
  expect second.commit(run) == 2
  second.release("jan")
  expect second.free_blocks() == 19

  expect first.version() == 1 and first.open_runs() == 1 and first.free_blocks() == 17
  first.abandon(run)
  expect first.free_blocks() == 18
  expect first.read_file(first.begin_at("jan"), "/f") == "abcdefgh".bytes
}
