// Runs that a task or a core holds for itself, so that cores can work on a shared volume at once.

part of txfs

// A run with the same calls, answers and rules as a Run. It holds its own snapshot and shadow
// blocks, so it locks the volume only to begin, to take or return blocks, and to end. The calls
// that may do so are given the port, which has to be the one that the run began on.
pub unique type LocalRun { view: View }

// End the run with `commit` or `abandon`, since the volume keeps its version till then.
pub fn LocalRun.begin(volume: port Volume) -> LocalRun { LocalRun { view: volume.lend_view() } }

pub fn LocalRun.commit(take self, volume: port Volume) -> Int fails Conflict {
  volume.commit_view(take @view)
}

pub fn LocalRun.abandon(take self, volume: port Volume) { volume.abandon_view(take @view) }

// Like `transact`, with a LocalRun.
pub fn transact_local<E>(volume: port Volume, work: fn(edit LocalRun) fails E) -> Int
    fails E | Conflict {
  var run = LocalRun.begin(volume)
  work(edit run) catch failure {
    run.abandon(volume)
    fail failure
  }

  run.commit(volume)
}

pub fn LocalRun.shadow_blocks(self) -> Int { @view.shadow_blocks }

pub fn LocalRun.kind(edit self, path: Str) -> Kind? fails Error { @view.kind(path) }

pub fn LocalRun.list(edit self, path: Str) -> List<Entry> fails Error { @view.list(path) }

pub fn LocalRun.make_folder(edit self, path: Str) fails Error { @view.make_folder(path) }

pub fn LocalRun.remove(edit self, volume: port Volume, path: Str) fails Error {
  @view.remove(path, blocks => volume.charge(blocks))
}

pub fn LocalRun.rename(edit self, volume: port Volume, old_path: Str, new_path: Str) fails Error {
  @view.rename(old_path, new_path, blocks => volume.charge(blocks))
}

pub fn LocalRun.size(edit self, path: Str) -> Size fails Error { @view.size(path) }

pub fn LocalRun.read_file(edit self, path: Str) -> List<u8> fails Error {
  @view.read_at(path, 0, Size.largest())
}

pub fn LocalRun.read_at(edit self, path: Str, offset: Size, count: Size) -> List<u8> fails Error {
  @view.read_at(path, offset, count)
}

pub fn LocalRun.read_into(edit self, path: Str, offset: Size, edit buffer: [u8]) -> Size
    fails Error {
  @view.read_into(path, offset, edit buffer)
}

pub fn LocalRun.write_file(edit self, volume: port Volume, path: Str, bytes: [u8]) fails Error {
  @view.write_file(path, bytes, blocks => volume.charge(blocks))
}

pub fn LocalRun.write_at(edit self, volume: port Volume, path: Str, offset: Size, bytes: [u8])
    fails Error {
  @view.write_at(path, offset, bytes, blocks => volume.charge(blocks))
}

pub fn LocalRun.append(edit self, volume: port Volume, path: Str, bytes: [u8]) fails Error {
  @view.append(path, bytes, blocks => volume.charge(blocks))
}

pub fn LocalRun.resize(edit self, volume: port Volume, path: Str, size: Size) fails Error {
  @view.resize(path, size, blocks => volume.charge(blocks))
}

// The steps that hold the volume's lock

internal fn Volume.lend_view(edit self) -> View {
  @local_runs += 1
  View.open(edit @store)
}

internal fn Volume.charge(edit self, blocks: Int) -> Bool { @store.space.charge(blocks) }

internal fn Volume.commit_view(edit self, take ended: View) -> Int fails Conflict {
  @local_runs -= 1
  ended.commit(edit @store)
}

internal fn Volume.abandon_view(edit self, take ended: View) {
  @local_runs -= 1
  ended.abandon(edit @store)
}
