// The proofs of validation stop at a file or a folder that has been removed. Those are found by the
// name that led the run to them.

import txfs { Conflict }
import ./helpers { commit_file, names_in, volume_with_folders }

type Use = bytes | size | listing | missing_name | rewrite | patch | new_name
type Removal = removed | made_again | moved_first | parent_moved_first

test "a run is refused if what it used has been removed, however that was done" {
  var volume = volume_with_folders(["/top", "/top/d"])
  commit_file(edit volume, "/top/d/a", "1234")
  run = volume.begin()
  match each(Use.all) {
    :bytes => _ = volume.read_at(run, "/top/d/a", 1, 1)
    :size => _ = volume.size(run, "/top/d/a")
    :listing => _ = volume.list(run, "/top/d")
    :missing_name => _ = volume.kind(run, "/top/d/b")
    :rewrite => volume.write_file(run, "/top/d/a", "new")
    :patch => volume.write_at(run, "/top/d/a", 1, "x")
    :new_name => volume.make_folder(run, "/top/d/b")
  }

  volume.write_file(run, "/result", "done")

  other = volume.begin()
  removal = each(Removal.all)
  if removal == :moved_first { volume.rename(other, "/top/d", "/moved") }
  if removal == :parent_moved_first { volume.rename(other, "/top", "/moved") }
  folder = match removal {
    :removed | :made_again => "/top/d"
    :moved_first => "/moved"
    :parent_moved_first => "/moved/d"
  }

  volume.remove(other, "{folder}/a")
  volume.remove(other, folder)
  if removal == :parent_moved_first { volume.rename(other, "/moved", "/top") }
  if removal == :made_again {
    volume.make_folder(other, "/top/d")
    volume.write_file(other, "/top/d/a", "1234")
  }

  _ = volume.commit(other)
  expect volume.commit(run) fails Conflict { path: "/top/d", changed: :name }
  expect names_in(edit volume, "/") == "top"
  expect volume.free_blocks() == if removal == :made_again { 99 } else { 100 }
}

test "a name that a run makes and removes again doesn't change the listing" {
  var volume = volume_with_folders(["/d"])
  (lister, other) = (volume.begin(), volume.begin())
  _ = volume.list(lister, "/d")
  volume.write_file(lister, "/result", "none")

  volume.write_file(other, "/d/scratch", "1234")
  volume.rename(other, "/d/scratch", "/kept")
  _ = volume.commit(other)
  expect volume.commit(lister) == 3
}
