import txfs { Error, Volume }
import ./either_run { Bank, RunKind }

test "the last byte of the largest volume can be written, read and cut off" {
  var volume = Volume.new(1 << 32, 1 << 24)
  last = Size.largest() - 1
  writer = volume.begin()
  volume.write_file(writer, "/a", "")
  volume.write_at(writer, "/a", last, "x")
  expect volume.append(writer, "/a", "y") fails Error { reason: :too_large, .. }
  _ = volume.commit(writer)

  run = volume.begin()
  expect volume.size(run, "/a") == Size.largest()
  expect volume.read_at(run, "/a", last - 1, Size.largest()) == [0, 'x']
  volume.resize(run, "/a", 0)
  _ = volume.commit(run)
  expect volume.free_blocks() == 1 << 32
}

test "a volume with no blocks holds folders and empty files" {
  var volume = Volume.new(0)
  run = volume.begin()
  volume.make_folder(run, "/prévisions")
  volume.write_file(run, "/prévisions/a b", "")
  expect volume.write_file(run, "/b", "x") fails Error { reason: :too_large, .. }
  expect volume.write_file(run, each("/", "/prévisions"), "") fails Error {
    reason: :not_a_file,
    ..,
  }

  expect volume.commit(run) == 1
}

test "a conflict can be named at the bottom of a very deep tree" with Bank = Volume.new(0) {
  var setup = RunKind.shared.begin()
  path = setup.make_deep_tree() + "/a"
  expect setup.commit() == :committed(1)

  runs = List.filled_by(2, _ => Bank.begin())
  for run in runs { Bank.write_file(run, path, "") }
  _ = Bank.commit(runs[0])
  expect Bank.commit(runs[1]) fails txfs.Conflict { path: path, changed: :name }
}

test "a run can go back and forth among thousands of files" {
  var volume = Volume.new(10_000, 8)
  run = volume.begin()
  for n in 0..5000 { volume.write_file(run, "/{n}", "{n}") }
  for n in 0..5000 { volume.append(run, "/{n}", "!") }
  for n in reverse 0..5000 { expect volume.read_file(run, "/{n}") == "{n}!".bytes }
}
