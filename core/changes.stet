// Which commit last changed each byte of each file, for validating the runs that are still open. It
// may leave out versions that every open snapshot already has.

import ./contents { Version }
import ./history { Change, History }
import ./names { Id }
import ./tree { Tree }

pub type Changes { files: Map<Id, History> = Map() }

pub spec fn Changes.has_changed(self, file: Id, at: Int, snapshot: Version) -> Bool {
  @files.get(file) is some(history) and history.has_changed(at, snapshot)
}

// Whether it has a change to every byte that differs between two versions of a file, or that only
// one of them has.
pub spec fn Changes.has_all_between(self, earlier: Tree, latest: Tree) -> Bool {
  every file: Id {
    if earlier.file(file) is not none and latest.file(file) is not none {
      every at: Size {
        earlier.byte(file, at) == latest.byte(file, at) or @has_changed(file, at, earlier.version)
      }
    }
  }
}

pub fn Changes.new() -> Changes { Changes {} }

pub fn Changes.record(edit self, file: Id, change: Change, oldest_snapshot: Version?) {
  // Each open snapshot learns of just this change, and forgets none.
  claim every id: Id {
    every at: Size {
      every snapshot: Version {
        if oldest_snapshot is some(oldest) and snapshot >= oldest {
          @has_changed(id, at, snapshot)
            == ((old self).has_changed(id, at, snapshot)
              or (id == file and change.is_news(at, snapshot)))
        }
      }
    }
  }

  if change.start >= change.end { return }
  oldest = oldest_snapshot else return @forget(file)
  @files.get_or_insert(file, History.new()).add(change, oldest)
}

pub fn Changes.forget(edit self, file: Id) { @files.swap_remove(file) }

pub fn Changes.is_changed(self, file: Id, snapshot: Version) -> Bool {
  claim result or every at: Int { not @has_changed(file, at, snapshot) }

  @files.get(file) is some(history) and history.newest > snapshot
}

// Returns the first stretch of these bytes that one commit has changed since an open snapshot.
pub fn Changes.first(self, file: Id, start: Int, end: Int, snapshot: Version) -> Change? {
  claim every at in start..(result?.start else end) { not @has_changed(file, at, snapshot) }
  claim if result is some(change) {
    start <= change.start < change.end <= end and @has_changed(file, change.start, snapshot)
  }

  (try @files.get(file)).first(start, end, snapshot)
}
