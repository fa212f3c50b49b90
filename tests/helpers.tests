import txfs { Volume }

// Returns a volume of 100 blocks of 4 bytes, with these folders committed.
pub fn volume_with_folders(paths: [Str]) -> Volume {
  var volume = Volume.new(100, 4)
  run = volume.begin()
  for path in paths { volume.make_folder(run, path) }
  _ = volume.commit(run)
  volume
}

// Returns the names that a new run sees in a folder, with spaces between them.
pub fn names_in(edit volume: Volume, path: Str) -> Text {
  run = volume.begin()
  names = volume.list(run, path).map(entry => entry.name)
  volume.abandon(run)
  names.join(" ")
}
