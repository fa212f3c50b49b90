import txfs { Conflict, Error }
import ./helpers { commit_file, text_of, volume_with_files }

test "bytes that were cut off don't come back, in the same run or a later one" {
  var volume = volume_with_files([("/a", "0123456789")])
  var run = volume.begin()
  volume.write_at(run, "/a", 7, "xy")
  volume.resize(run, "/a", 5)
  if each(true, false) {
    _ = volume.commit(run)
    run = volume.begin()
  }

  volume.resize(run, "/a", 12)
  expect volume.read_at(run, "/a", 4, 4) == ['4', 0, 0, 0]
  _ = volume.commit(run)
  expect text_of(edit volume, "/a") == "01234......." and volume.free_blocks() == 98
}

test "a cut applies to the file as it is at commit" {
  var volume = volume_with_files([("/a", "")])
  run = volume.begin()
  volume.resize(run, "/a", 2)
  volume.write_at(run, "/a", 5, "x")
  commit_file(edit volume, "/a", "0123456789")
  _ = volume.commit(run)
  expect text_of(edit volume, "/a") == "01...x" and volume.free_blocks() == 98
}

test "a cut conflicts with a run that read past it, and not with one that didn't" {
  var volume = volume_with_files([("/a", "0123456789")])
  runs = List.filled_by(3, _ => volume.begin())
  volume.resize(runs[0], "/a", 5)
  volume.write_file(runs[1], "/b", volume.read_at(runs[1], "/a", 0, 5))
  volume.write_file(runs[2], "/c", volume.read_at(runs[2], "/a", 0, 6))
  expect volume.commit(runs[0]) == 2 and volume.commit(runs[1]) == 3
  expect volume.commit(runs[2]) fails Conflict { path: "/a", changed: :bytes(5, 6) }
}

test "one append never overwrites another" {
  var volume = volume_with_files([("/log", "0")])
  runs = List.filled_by(2, _ => volume.begin())
  for run in runs { volume.append(run, "/log", "ab") }
  volume.append(runs[0], "/log", "cd")
  _ = volume.commit(runs[0])
  expect volume.commit(runs[1]) fails Conflict { path: "/log", changed: :size }
  expect text_of(edit volume, "/log") == "0abcd"
}

test "on a full volume, a cut inside a block needs one of the run's own to come back" {
  var volume = volume_with_files([("/a", "x".repeat(4 * 99))])
  run = volume.begin()
  hog = volume.begin()
  volume.write_file(hog, "/b", "x")
  expect volume.resize(run, "/a", 41) fails Error { reason: :full, .. }
  expect volume.resize(run, "/a", 401) fails Error { reason: :too_large, .. }

  volume.abandon(hog)
  volume.write_at(run, "/a", 300, "y")
  volume.resize(run, "/a", 41)
  volume.resize(run, "/a", 2)
  _ = volume.commit(run)
  expect text_of(edit volume, "/a") == "xx" and volume.free_blocks() == 99
}

test "small appends are seen by whatever the run does next" {
  var volume = volume_with_files([("/log", "0123")])
  run = volume.begin()
  for letter in ["a", "b", "c"] { volume.append(run, "/log", letter) }
  expected = match each(0..5) {
    0 => "0123abc"
    1 => {
      expect volume.size(run, "/log") == 7 and volume.read_at(run, "/log", 5, 9) == "bc".bytes
      "0123abc"
    }
    2 => {
      volume.write_at(run, "/log", 5, "X")
      "0123aXc"
    }
    3 => {
      volume.resize(run, "/log", 6)
      "0123ab"
    }
    else => {
      volume.write_file(run, "/log", "new")
      "new"
    }
  }

  volume.append(run, "/log", "!")
  _ = volume.commit(run)
  expect text_of(edit volume, "/log") == "{expected}!"
}
