import txfs { Conflict, Error, Revision, Volume }
import ./either_run { Bank, EitherRun, RunKind, listing, release }

with Bank = Volume.new(20, 4)

// Commits the inputs as version 1, keeps that as "jan", and returns each kind of run in turn.
fn keep_inputs() -> RunKind {
  kind = each(RunKind.all)
  var run = kind.begin()
  expect run.make_folder("/in") == :done and run.keep("jan") == :done
  for (path, text) in [("/in/cpi", "AAAABBBB"), ("/in/gdp", "GGGG"), ("/index", "i")] {
    expect run.write_file(path, text) == :done
  }

  expect run.commit() == :committed(1) and Bank.free_blocks() == 16
  kind
}

test "nothing is revised at first, and a run carries on after a bad path or vintage" {
  var run = keep_inputs().begin()
  for path in ["/", "/in", "/none", "/index/x"] {
    expect run.revised_since("jan", path) == :found([])
  }

  expect run.revised_since("jan", "/in/..") == :refused(Error { path: "/in/..", reason: :bad_path })
  expect run.revised_since("feb", "/in/..") == :refused(Error { path: "feb", reason: :no_vintage })
  expect run.read_file("/in/gdp") == :text("GGGG") and Bank.free_blocks() == 16
  run.abandon()
}

test "the answer covers just the path and what's beneath it" {
  kind = keep_inputs()
  var desk = kind.begin()
  expect desk.write_at("/in/cpi", 5, "x") == :done and desk.remove("/in/gdp") == :done
  expect desk.write_file("/in/rate", "r") == :done and desk.write_file("/index", "j") == :done
  expect desk.commit() == :committed(2)

  var run = kind.begin()
  inputs: List<(Text, Revision)> = [
    ("/in/cpi", :changed(5)),
    ("/in/gdp", :removed(:file)),
    ("/in/rate", :added(:file)),
  ]
  index: List<(Text, Revision)> = [("/index", :changed(0))]
  expect run.revised_since("jan", "/in") == :found(inputs)
  expect run.revised_since("jan", "in//cpi/") == :found([("/in/cpi", :changed(5))])
  for root in ["/", "", "//"] {
    expect run.revised_since("jan", root) == :found(inputs + index)
  }

  run.abandon()
}

test "the run's own changes count, even one that undoes a commit's" {
  kind = keep_inputs()
  kind.commit_write("/in/cpi", 5, "x")
  var run = kind.begin()
  expect run.write_at("/in/cpi", 5, "B") == :done and run.append("/in/gdp", "H") == :done
  expect Bank.free_blocks() == 13
  expect run.revised_since("jan", "/in") == :found([("/in/gdp", :changed(4))])
  expect Bank.free_blocks() == 13
  expect run.commit() == :committed(3)
}

test "a path can be a folder on one side, and a file or missing on the other" {
  var run = keep_inputs().begin()
  expect run.rename("/in", "/old") == :done and run.write_file("/in", "f") == :done
  expect run.revised_since("jan", "/in") == :found([
    ("/in", :removed(:folder)),
    ("/in", :added(:file)),
    ("/in/cpi", :removed(:file)),
    ("/in/gdp", :removed(:file)),
  ])

  expect run.revised_since("jan", "/in/cpi") == :found([("/in/cpi", :removed(:file))])
  expect run.revised_since("jan", "/old/cpi") == :found([("/old/cpi", :added(:file))])
  run.abandon()
}

test "the vintage can be later than the run's version" {
  kind = keep_inputs()
  var first = kind.begin(), desk = kind.begin()
  expect desk.append("/in/cpi", "C") == :done and desk.keep("feb") == :done
  expect desk.commit() == :committed(2)

  for run in take [first, kind.begin_at("jan")] {
    var asker = run
    expect asker.revised_since("jan", "/in") == :found([])
    expect asker.revised_since("feb", "/in") == :found([("/in/cpi", :changed(8))])
    asker.abandon()
  }

  expect Bank.free_blocks() == 15
}

test "asking doesn't hold the vintage, and releasing it does nothing to the run" {
  kind = keep_inputs()
  kind.commit_write("/in/cpi", 5, "x")
  var run = kind.begin()
  expect run.revised_since("jan", "/in") == :found([("/in/cpi", :changed(5))])
  expect run.write_file("/out", "o") == :done and listing() == [("jan", 1, 1)]
  release("jan")
  expect Bank.free_blocks() == 15
  expect run.revised_since("jan", "/in") == :refused(Error { path: "jan", reason: :no_vintage })
  expect run.commit() == :committed(3)
}

test "a file that's rewritten as it was is the same, and one that's cut and extended isn't" {
  var run = keep_inputs().begin()
  expect run.write_file("/in/gdp", "GGGG") == :done
  expect run.resize("/in/cpi", 4) == :done and run.resize("/in/cpi", 8) == :done
  expect run.revised_since("jan", "/in") == :found([("/in/cpi", :changed(4))])
  run.abandon()
}

test "a run's change at the far end of a gap is found at once"
    with Bank = Volume.new(1 << 32, 4096) {
  (kind, far) = (each(RunKind.all), 1_000_000_000_000)
  var first = kind.begin()
  expect first.write_file("/f", "") == :done and first.write_at("/f", far, "a") == :done
  expect first.keep("one") == :done
  expect first.commit() == :committed(1)

  var run = kind.begin()
  expect run.write_at("/f", far, "b") == :done
  expect run.revised_since("one", "/f") == :found([("/f", :changed(far))])
  run.abandon()
}

// What a run depends on once it has asked

// Begins a run that asks about a path, and then writes a file.
fn ask(kind: RunKind, path: Str) -> EitherRun {
  var run = kind.begin()
  expect run.revised_since("jan", path) is :found(_) and run.write_file("/out", "o") == :done
  run
}

test "a run that was told a file is unchanged is refused if it's then revised or extended" {
  kind = keep_inputs()
  run = ask(kind, each("/", "/in", "/in/cpi"))
  offset = each(0, 7, 8)
  kind.commit_write("/in/cpi", offset, "x")
  expect run.commit() == :refused(Conflict { path: "/in/cpi", changed: :bytes(offset, offset + 1) })
  expect Bank.open_runs() == 0 and Bank.version() == 2
}

test "a run that was told where a file differs depends on its bytes up to there, and no others" {
  kind = keep_inputs()
  kind.commit_write("/in/cpi", 5, "x")
  run = ask(kind, "/in")
  offset = each(4, 5, 6, 8)
  kind.commit_write("/in/cpi", offset, "B")
  expect run.commit()
    == if offset <= 5 {
      :refused(Conflict { path: "/in/cpi", changed: :bytes(offset, offset + 1) })
    } else {
      :committed(4)
    }
}

test "a run that asked about a folder is refused if a name is added at any depth beneath it" {
  kind = keep_inputs()
  var desk = kind.begin()
  expect desk.make_folder("/in/new") == :done
  expect desk.commit() == :committed(2)

  run = ask(kind, "/in")
  folder = each("/in", "/in/new")
  kind.commit_file("{folder}/rate", "r")
  expect run.commit() == :refused(Conflict { path: folder, changed: :listing })
}

test "a run that asked about a folder is refused if a file there is removed" {
  kind = keep_inputs()
  run = ask(kind, "/in")
  var desk = kind.begin()
  expect desk.remove("/in/gdp") == :done
  expect desk.commit() == :committed(2)
  expect run.commit() == :refused(Conflict { path: "/in/gdp", changed: :name })
}

test "a run that asked about a missing path is refused if it's then made" {
  kind = keep_inputs()
  run = ask(kind, "/in/rate")
  kind.commit_file("/in/rate", "r")
  expect run.commit() == :refused(Conflict { path: "/in/rate", changed: :name })
}

test "a conflict in a folder that the run has moved is named by its old path" {
  kind = keep_inputs()
  var run = kind.begin()
  expect run.rename("/in", "/old") == :done and run.make_folder("/in") == :done
  expect run.rename("/old/gdp", "/in/cpi") == :done
  expect run.revised_since("jan", "/in/cpi") == :found([("/in/cpi", :changed(0))])
  kind.commit_write("/in/gdp", 0, "A")
  expect run.commit() == :refused(Conflict { path: "/in/gdp", changed: :bytes(0, 1) })
}

test "a run doesn't depend on other paths, an added file's bytes, or bytes that it wrote first" {
  kind = keep_inputs()
  kind.commit_file("/in/rate", "r")
  var run = kind.begin()
  expect run.write_at("/in/gdp", 0, "GG") == :done
  expect run.revised_since("jan", "/in") == :found([("/in/rate", :added(:file))])
  for path in ["/index", "/in/rate", "/in/gdp"] { kind.commit_write(path, 0, "x") }
  kind.commit_file("/other", "o")
  expect run.commit() == :committed(7)
}

test "a question that fails reads nothing, and a run that only asked is never refused" {
  kind = keep_inputs()
  var failed = kind.begin(), asker = kind.begin()
  expect failed.revised_since("feb", "/in") is :refused(_)
  expect failed.revised_since("jan", "/in/.") is :refused(_)
  expect failed.write_file("/out", "o") == :done and asker.revised_since("jan", "/") == :found([])

  var desk = kind.begin()
  expect desk.rename("/in", "/old") == :done
  expect desk.commit() == :committed(2)
  expect asker.commit() == :committed(1)
  expect failed.commit() == :committed(3)
}

test "a run can ask about a very deep tree, and a conflict at its bottom is named" {
  kind = each(RunKind.all)
  var setup = kind.begin()
  path = setup.make_deep_tree() + "/a"
  expect setup.write_file(path, "a") == :done and setup.keep("jan") == :done
  expect setup.commit() == :committed(1)

  run = ask(kind, "/")
  kind.commit_write(path, 0, "b")
  expect run.commit() == :refused(Conflict { path, changed: :bytes(0, 1) })
}
