import txfs { Conflict, Error }
import ./helpers { commit_file, names_in, text_of, volume_with_files }

test "a run reads its own writes over its snapshot, whatever is committed meanwhile" {
  var volume = volume_with_files([("/a", "0123456789"), ("/b", "old")])
  run = volume.begin()
  volume.write_at(run, "/a", 3, "xyz")
  commit_file(edit volume, "/a", "new")
  commit_file(edit volume, "/b", "new")
  expect volume.read_file(run, "/a") == "012xyz6789".bytes and volume.size(run, "/a") == 10
  expect volume.read_file(run, "/b") == "old".bytes

  var buffer = [u8('-'); 4]
  expect volume.read_into(run, "/a", 8, edit buffer) == 2 and buffer[..] == "89--".bytes
  expect volume.read_at(run, "/a", Size.largest(), Size.largest()).is_empty()
}

test "runs that change different bytes of one block both commit, and neither is lost" {
  var volume = volume_with_files([("/a", "0123")])
  runs = List.filled_by(2, _ => volume.begin())
  for at, run in runs {
    expect volume.read_at(run, "/a", 2 * at, 2).size == 2
    volume.write_at(run, "/a", 2 * at, ["ab", "cd"][at])
  }

  for run in runs { _ = volume.commit(run) }
  expect text_of(edit volume, "/a") == "abcd" and volume.free_blocks() == 99
}

test "a conflict names the bytes, and publishes none of the run's files" {
  var volume = volume_with_files([("/rates", "0123456789"), ("/out", "old")])
  run = volume.begin()
  other = volume.begin()
  _ = volume.read_at(run, "/rates", 2, 4)
  volume.write_file(run, "/out", "new")
  volume.write_file(run, "/more", "new")
  volume.write_at(other, "/rates", 5, "xyz")
  _ = volume.commit(other)
  expect volume.commit(run) fails Conflict { path: "/rates", changed: :bytes(5, 6) }
  expect text_of(edit volume, "/out") == "old" and names_in(edit volume, "/") == "out rates"
  expect volume.free_blocks() == 96
}

test "a file that grows conflicts only with runs that saw its size or its end" {
  var volume = volume_with_files([("/a", "012")])
  runs = List.filled_by(4, _ => volume.begin())
  volume.write_at(runs[0], "/a", 6, "x")
  _ = volume.size(runs[1], "/a")
  _ = volume.read_at(runs[2], "/a", 0, 4)
  _ = volume.read_at(runs[3], "/a", 0, 3)
  for at, run in runs { volume.write_file(run, "/out{at}", "") }

  _ = volume.commit(runs[0])
  expect volume.commit(runs[1]) fails Conflict { path: "/a", changed: :size }
  expect volume.commit(runs[2]) fails Conflict { path: "/a", changed: :bytes(3, 4) }
  expect volume.commit(runs[3]) == 3 and text_of(edit volume, "/a") == "012...x"
}

test "reading back its own bytes doesn't make a run depend on anyone" {
  var volume = volume_with_files([("/a", "0123")])
  run = volume.begin()
  volume.write_at(run, "/a", 1, "xy")
  _ = volume.read_at(run, "/a", 1, 2)
  commit_file(edit volume, "/a", "abcd")
  _ = volume.commit(run)
  expect text_of(edit volume, "/a") == "axyd"
}

test "an abandoned run returns exactly the blocks it took" {
  var volume = volume_with_files([("/a", "0123456789")])
  run = volume.begin()
  bystander = volume.begin()
  volume.write_at(bystander, "/a", 0, "z")
  volume.write_at(run, "/a", 3, "xy")
  volume.write_at(run, "/a", 0, "again")
  volume.write_file(run, "/b", "12345")
  expect volume.shadow_blocks(run) == 4 and volume.free_blocks() == 92
  volume.abandon(run)
  expect volume.free_blocks() == 96 and volume.shadow_blocks(bystander) == 1
}

test "a block that's used again shows nothing of its last owner" {
  var volume = volume_with_files([("/a", "")])
  abandoned = volume.begin()
  volume.write_file(abandoned, "/secret", "ssssssss")
  volume.abandon(abandoned)
  for (offset, text) in [(1, "x"), (6, "y")] {
    run = volume.begin()
    volume.write_at(run, "/a", offset, text)
    _ = volume.commit(run)
  }

  expect text_of(edit volume, "/a") == ".x....y"
}

test "a write that doesn't fit changes nothing, and a run on a full volume still commits" {
  var volume = volume_with_files([("/a", "0123")])
  run = volume.begin()
  volume.write_file(run, "/big", "x".repeat(4 * 98))
  expect volume.write_at(run, "/a", 3, "xy") fails Error { path: "/a", reason: :full }
  expect volume.write_file(run, each("/a", "/new"), "12345") fails Error { reason: :full, .. }
  expect volume.write_at(run, "/a", each(400, Size.largest()), "x") fails Error {
    reason: :too_large,
    ..,
  }

  volume.write_at(run, "/a", 3, "x")
  volume.write_file(run, "/big", "y".repeat(4 * 98))
  expect volume.free_blocks() == 0 and volume.commit(run) == 2
  expect text_of(edit volume, "/a") == "012x" and names_in(edit volume, "/") == "a big"
}

test "a write to a file that another run has removed is refused" {
  var volume = volume_with_files([("/a", "0123")])
  writer = volume.begin()
  remover = volume.begin()
  volume.write_at(writer, "/a", 0, "x")
  volume.remove(remover, "/a")
  volume.write_file(remover, "/a", "0123")
  _ = volume.commit(remover)
  expect volume.commit(writer) fails Conflict { path: "/a", changed: :name }
  expect volume.free_blocks() == 99
}
