import txfs { Volume }

// Returns a volume of 100 blocks of 4 bytes, with these folders committed.
pub fn volume_with_folders(paths: [Str]) -> Volume {
  var volume = Volume.new(100, 4)
  run = volume.begin()
  for path in paths { volume.make_folder(run, path) }
  _ = volume.commit(run)
  volume
}

// Returns the names that a new run sees in a folder, with spaces between them.
pub fn names_in(edit volume: Volume, path: Str) -> Text {
  run = volume.begin()
  names = volume.list(run, path).map(entry => entry.name)
  volume.abandon(run)
  names.join(" ")
}

// Returns a volume of 100 blocks of 4 bytes, with these files committed.
pub fn volume_with_files(files: [(Str, Str)]) -> Volume {
  var volume = Volume.new(100, 4)
  for (path, text) in files { commit_file(edit volume, path, text) }
  volume
}

pub fn commit_file(edit volume: Volume, path: Str, text: Str) {
  run = volume.begin()
  volume.write_file(run, path, text)
  _ = volume.commit(run)
}

// Returns what a new run sees in a file, with a dot for each zero.
pub fn text_of(edit volume: Volume, path: Str) -> Text {
  run = volume.begin()
  bytes = volume.read_file(run, path)
  volume.abandon(run)
  bytes.map(byte => if byte == 0 { '.' } else { byte }).utf8_lossy()
}
