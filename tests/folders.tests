import txfs { Conflict, Entry, Error, RunEnded }
import ./helpers { commit_file, names_in, volume_with_folders }

test "a run's folders are private until it commits, and older runs never see them" {
  var volume = volume_with_folders(["/old"])
  writer = volume.begin()
  reader = volume.begin()
  volume.make_folder(writer, "/new")
  volume.make_folder(writer, "/new/inner")
  volume.remove(writer, "/old")
  expect volume.list(writer, "/") == [Entry { name: "new", kind: :folder }]
  expect names_in(edit volume, "/") == "old"

  expect volume.commit(writer) == 2
  expect names_in(edit volume, "/") == "new" and names_in(edit volume, "/new") == "inner"
  expect volume.list(reader, "/") == [Entry { name: "old", kind: :folder }]
  expect volume.commit(reader) == 1
}

test "a run that listed a folder can't commit changes once a name is added or removed there" {
  var volume = volume_with_folders(["/in", "/in/q1", "/out"])
  lister = volume.begin()
  other = volume.begin()
  match each("add", "remove") {
    "add" => volume.make_folder(other, "/in/q2")
    else => volume.remove(other, "/in/q1")
  }

  _ = volume.commit(other)
  expect volume.list(lister, "in/").size == 1
  volume.make_folder(lister, "/out/summary")
  expect volume.commit(lister) fails Conflict { path: "/in", changed: :listing }
  expect names_in(edit volume, "/out") == "" and volume.open_runs() == 0
}

test "a listing conflicts even with a name that came and went" {
  var volume = volume_with_folders(["/out"])
  lister = volume.begin()
  _ = volume.list(lister, "/")
  volume.make_folder(lister, "/out/summary")
  for is_adding in [true, false] {
    other = volume.begin()
    if is_adding { volume.make_folder(other, "/brief") } else { volume.remove(other, "/brief") }
    _ = volume.commit(other)
  }

  expect volume.commit(lister) fails Conflict { path: "/", changed: :listing }
}

test "runs that add different names to a folder both commit, but not with the same name" {
  var volume = volume_with_folders(["/out"])
  runs = List.filled_by(3, _ => volume.begin())
  for at, name in ["a", "b", "a"] { volume.make_folder(runs[at], "/out/{name}") }
  expect volume.commit(runs[0]) == 2 and volume.commit(runs[1]) == 3
  expect volume.commit(runs[2]) fails Conflict { path: "/out/a", changed: :name }
}

test "finding that a name is missing counts as reading it" {
  var volume = volume_with_folders([])
  run = volume.begin()
  other = volume.begin()
  expect volume.list(run, "/lock/inner") fails Error { reason: :missing, .. }
  volume.make_folder(run, "/mine")
  volume.make_folder(other, "/lock")
  _ = volume.commit(other)
  expect volume.commit(run) fails Conflict { path: "/lock", changed: :name }
}

test "a folder isn't removed from under a new name, whichever commits first" {
  var volume = volume_with_folders(["/out"])
  adder = volume.begin()
  remover = volume.begin()
  volume.make_folder(adder, "/out/a")
  volume.remove(remover, "/out")
  if each(true, false) {
    _ = volume.commit(adder)
    expect volume.commit(remover) fails Conflict { path: "/out", changed: :listing }
  } else {
    _ = volume.commit(remover)
    expect volume.commit(adder) fails Conflict { path: "/out", changed: :name }
  }
}

test "calls on folders say why they're refused" {
  var volume = volume_with_folders(["/a", "/a/b"])
  run = volume.begin()
  expect volume.make_folder(run, each("/a", "/", "")) fails Error { reason: :exists, .. }
  expect volume.make_folder(run, "/x/y") fails Error { path: "/x/y", reason: :missing }
  expect volume.remove(run, "/a") fails Error { reason: :not_empty, .. }
  expect volume.remove(run, "/") fails Error { reason: :is_root, .. }
  expect volume.kind(run, each("/a/..", "./a")) fails Error { reason: :bad_path, .. }
  expect volume.kind(run, "a//b/") == :folder and volume.kind(run, "/x/y") is none
  expect volume.commit(run) == 1
}

test "a run that has ended can't be used again" {
  var volume = volume_with_folders([])
  run = volume.begin()
  volume.make_folder(run, "/a")
  volume.abandon(run)
  volume.abandon(run)
  _ = volume.begin()
  expect volume.list(run, "/") fails RunEnded {}
  expect volume.commit(run) fails RunEnded {}
  expect names_in(edit volume, "/") == ""
}

test "a path with .. in it is refused, and isn't said to be missing" {
  var volume = volume_with_folders(["/data"])
  expect volume.kind(volume.begin(), "/x/y/../../data") fails Error { reason: :bad_path, .. }
}

// `d` is a folder, `f` is a file and `x` is missing.
test "just the paths that have . or .. as a name are bad, whatever is in the tree" (
  picks: List<u8>,
) {
  var volume = volume_with_folders(["/d", "/d/d"])
  for file in ["/f", "/d/f"] { commit_file(edit volume, file, "1") }
  choices: List<Text> = ["d", "f", "x", "", "...", ".x", ".", ".."]
  names = picks.map(pick => choices[pick % choices.size])
  (run, path) = (volume.begin(), names.join("/"))
  is_bad = {
    match each(0..5) {
      0 => _ = volume.kind(run, path)
      1 => _ = volume.read_file(run, path)
      2 => volume.write_file(run, path, "")
      3 => volume.remove(run, path)
      else => volume.rename(run, "/f", path)
    }

    false
  } catch Error(error) {
    error.reason == :bad_path
  }

  expect is_bad == names.any(name => name == "." or name == "..")
}
