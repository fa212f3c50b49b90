// Which commit last changed each byte of each file, for validating the runs that are still open. It
// may leave out versions that every open snapshot already has.

import ./contents { Version }
import ./history { Change, History }
import ./names { Id }

pub type Changes { files: Map<Id, History> = Map() }

pub fn Changes.new() -> Changes { Changes {} }

pub fn Changes.record(edit self, file: Id, change: Change, oldest_snapshot: Version?) {
  if change.start >= change.end { return }
  oldest = oldest_snapshot else return @forget(file)
  @files.get_or_insert(file, History.new()).add(change, oldest)
}

pub fn Changes.forget(edit self, file: Id) { @files.swap_remove(file) }

pub fn Changes.is_changed(self, file: Id, snapshot: Version) -> Bool {
  @files.get(file) is some(history) and history.newest > snapshot
}

// Returns the first stretch of these bytes that one commit has changed since an open snapshot.
pub fn Changes.first(self, file: Id, start: Int, end: Int, snapshot: Version) -> Change? {
  (try @files.get(file)).first(start, end, snapshot)
}
