import txfs { Conflict, Error }
import ./helpers { commit_file, names_in, text_of, volume_with_files, volume_with_folders }

test "a file that's renamed over another frees its blocks, once nobody can see them" {
  var volume = volume_with_files([("/a", "01234567")])
  reader = volume.begin()
  run = volume.begin()
  volume.write_file(run, "/a.new", "new")
  volume.rename(run, "/a.new", "/a")
  _ = volume.commit(run)
  expect names_in(edit volume, "/") == "a" and text_of(edit volume, "/a") == "new"
  expect volume.read_file(reader, "/a") == "01234567".bytes and volume.free_blocks() == 97
  volume.abandon(reader)
  expect volume.free_blocks() == 99
}

test "a folder that's moved takes along what another run has just put in it" {
  var volume = volume_with_folders(["/draft"])
  run = volume.begin()
  volume.rename(run, "/draft", "/final")
  commit_file(edit volume, "/draft/a", "late")
  _ = volume.commit(run)
  expect names_in(edit volume, "/") == "final" and text_of(edit volume, "/final/a") == "late"
}

test "a conflict has the path that other runs know" {
  var volume = volume_with_folders(["/draft"])
  commit_file(edit volume, "/draft/a", "old")
  run = volume.begin()
  volume.rename(run, "/draft", "/final")
  _ = volume.read_file(run, "/final/a")
  commit_file(edit volume, "/draft/a", "new")
  expect volume.commit(run) fails Conflict { path: "/draft/a", changed: :bytes(0, 3) }
}

test "two runs can't move two folders into each other" {
  var volume = volume_with_folders(["/a", "/b"])
  runs = List.filled_by(2, _ => volume.begin())
  volume.rename(runs[0], "/a", "/b/a")
  volume.rename(runs[1], "/b", "/a/b")
  _ = volume.commit(runs[0])
  expect volume.commit(runs[1]) fails Conflict { path: "/a", changed: :name }
  expect names_in(edit volume, "/") == "b" and names_in(edit volume, "/b") == "a"
}

test "a rename says why it's refused" {
  var volume = volume_with_folders(["/a", "/a/b"])
  run = volume.begin()
  volume.write_file(run, "/f", "x")
  expect volume.rename(run, "/a", each("/a/c", "a//b/c/")) fails Error {
    reason: :inside_itself,
    ..,
  }

  expect volume.rename(run, "/f", each("/a", "/")) fails Error { reason: :exists, .. }
  expect volume.rename(run, "/a", "/f") fails Error { path: "/f", reason: :exists }
  expect volume.rename(run, "/f", "/f/g") fails Error { reason: :not_a_folder, .. }
  expect volume.rename(run, "/x", "/y") fails Error { path: "/x", reason: :missing }
  expect volume.rename(run, "/", "/y") fails Error { reason: :is_root, .. }
  volume.rename(run, "/f", "f")
  volume.rename(run, "/a", "/ab")
  expect volume.read_file(run, "/f") == "x".bytes and volume.kind(run, "/ab/b") == :folder
}

test "a path that a run has used follows the run's own renames and removals" {
  var volume = volume_with_folders(["/d"])
  commit_file(edit volume, "/d/a", "first")
  commit_file(edit volume, "/b", "second")
  run = volume.begin()
  expect volume.read_file(run, "/d/a") == "first".bytes
  volume.rename(run, "/b", "/d/a")
  expect volume.read_file(run, "/d/a") == "second".bytes
  if each(true, false) { volume.rename(run, "/d", "/e") } else { volume.remove(run, "d//a") }
  expect volume.read_file(run, "/d/a") fails Error { reason: :missing, .. }
}
