import txfs { Error, Revision, Run, Volume }
import ./either_run { Bank, RunKind, keep_january }

with Bank = Volume.new(20, 4)

fn compared(first: Str, second: Str? = none) -> List<(Text, Revision)> {
  Bank.compare(first, second).map(difference => (difference.path, difference.revision))
}

// Commits the work, and keeps its version under this name.
fn keep<E>(name: Str, work: fn(Run) fails E) {
  _ = txfs.transact(Bank, run => {
    work(run)
    Bank.keep(run, name)
  })
}

test "a comparison lists what was added, removed and changed" {
  files = [("/d/a", "1"), ("/log", "ab"), ("/old", "o"), ("/same", "s")]
  if keep_january() == :local {
    _ = txfs.transact_local(Bank, (edit run) => {
      run.make_folder("/d")
      for (path, text) in files { run.write_file(Bank, path, text) }
      run.keep(Bank, "feb")
    })

    _ = txfs.transact_local(Bank, (edit run) => {
      run.write_at(Bank, "/cpi", 5, "x")
      run.append(Bank, "/log", "c")
      run.rename(Bank, "/old", "/new")
      run.write_file(Bank, "/same", "s")
      for path in ["/d/a", "/d"] { run.remove(Bank, path) }
      run.write_file(Bank, "/d", "f")
    })
  } else {
    keep("feb", run => {
      Bank.make_folder(run, "/d")
      for (path, text) in files { Bank.write_file(run, path, text) }
    })

    _ = txfs.transact(Bank, run => {
      Bank.write_at(run, "/cpi", 5, "x")
      Bank.append(run, "/log", "c")
      Bank.rename(run, "/old", "/new")
      Bank.write_file(run, "/same", "s")
      for path in ["/d/a", "/d"] { Bank.remove(run, path) }
      Bank.write_file(run, "/d", "f")
    })
  }

  expect compared("feb") == [
    ("/cpi", :changed(5)),
    ("/d", :removed(:folder)),
    ("/d", :added(:file)),
    ("/d/a", :removed(:file)),
    ("/log", :changed(2)),
    ("/new", :added(:file)),
    ("/old", :removed(:file)),
  ]

  expect compared("feb", "feb").is_empty()
}

test "a change at the far end of a gap is found at once" with Bank = Volume.new(1 << 32, 4096) {
  far = 1_000_000_000_000
  keep("one", run => {
    Bank.write_file(run, "/f", "")
    Bank.write_at(run, "/f", far, "a")
  })

  keep("two", run => Bank.write_at(run, "/f", far, "b"))
  expect compared("one", "two") == [("/f", :changed(far))]
}

test "a gap is the same as zeros, and a file that was only resized has changed" {
  keep("gap", run => {
    Bank.write_file(run, "/a", "")
    Bank.resize(run, "/a", 40)
  })

  keep("zeros", run => Bank.write_at(run, "/a", 9, List.filled(20, u8(0))))
  keep("longer", run => Bank.resize(run, "/a", 60))
  expect compared("gap", "zeros").is_empty() and compared("zeros", "gap").is_empty()
  expect compared("zeros", "longer") == [("/a", :changed(40))]
  expect compared("longer", "gap") == [("/a", :changed(40))]
}

test "files and folders that trade places are compared by their paths" {
  keep("before", run => {
    for folder in ["/x", "/y"] {
      Bank.make_folder(run, folder)
      Bank.write_file(run, "{folder}/same", "s")
      Bank.write_file(run, "{folder}/name", folder)
    }
  })

  keep("after", run => {
    for (source, target) in [("/x", "/z"), ("/y", "/x"), ("/z", "/y")] {
      Bank.rename(run, source, target)
    }
  })

  expect compared("before") == [("/x/name", :changed(1)), ("/y/name", :changed(1))]
}

test "the order is by the bytes of the whole path, in either direction" {
  keep("file", run => Bank.write_file(run, "/d", ""))
  keep("folder", run => {
    Bank.remove(run, "/d")
    for path in ["/d", "/d/é", "/d.x", "/d0"] { Bank.make_folder(run, path) }
    for path in ["/d/é/a", "/d/z"] { Bank.write_file(run, path, "") }
  })

  paths: List<Text> = ["/d", "/d", "/d.x", "/d/z", "/d/é", "/d/é/a", "/d0"]
  (onward, back) = (compared("file", "folder"), compared("folder", "file"))
  expect onward.map(each => each.0) == paths and back.map(each => each.0) == paths
  expect onward[..2] == [("/d", :removed(:file)), ("/d", :added(:folder))]
  expect back[..2] == [("/d", :removed(:folder)), ("/d", :added(:file))]
}

test "an unknown name can't be compared" {
  _ = keep_january()
  expect Bank.compare("feb", none) fails Error { path: "feb", reason: :no_vintage }
  expect Bank.compare("feb", "jan") fails Error { path: "feb", reason: :no_vintage }
  expect Bank.compare("jan", "") fails Error { path: "", reason: :no_vintage }
}

test "a change is found at the bottom of a very deep tree" {
  var setup = RunKind.shared.begin()
  path = setup.make_deep_tree() + "/a"
  expect setup.keep("one") == :done
  expect setup.commit() == :committed(1)

  keep("two", run => Bank.write_file(run, path, ""))
  expect compared("one", "two") == [(path, :added(:file))]
}
