// Which commit last changed each byte of each file, for validating the runs that are open and those
// that may yet start at a vintage. It may leave out changes that the oldest held version already
// has, so `since` is always a version that a run or a vintage holds.

import ./contents { Version }
import ./history { Change, History }
import ./names { Id }
import ./tree { Tree }

pub type Changes { files: Map<Id, History> = Map() }

pub spec fn Changes.has_changed(self, file: Id, at: Int, since: Version) -> Bool {
  @files.get(file) is some(history) and history.has_changed(at, since)
}

// Whether it has a change to every byte that differs between two versions of a file, or that only
// one of them has.
pub spec fn Changes.has_all_between(self, earlier: Tree, latest: Tree) -> Bool {
  every file: Id {
    if earlier.file(file) is not none and latest.file(file) is not none {
      every at: Size {
        earlier.byte(file, at) == latest.byte(file, at) or @has_changed(file, at, earlier.version)
      }
    }
  }
}

pub fn Changes.new() -> Changes { Changes {} }

pub fn Changes.record(edit self, file: Id, change: Change, oldest_held: Version?) {
  // Each held version learns of just this change, and forgets none.
  claim every id: Id {
    every at: Size {
      every since: Version {
        if oldest_held is some(oldest) and since >= oldest {
          @has_changed(id, at, since)
            == ((old self).has_changed(id, at, since) or (id == file and change.is_news(at, since)))
        }
      }
    }
  }

  if change.start >= change.end { return }
  oldest = oldest_held else return @forget(file)
  @files.get_or_insert(file, History.new()).add(change, oldest)
}

pub fn Changes.forget(edit self, file: Id) { @files.swap_remove(file) }

pub fn Changes.is_changed(self, file: Id, since: Version) -> Bool {
  claim result or every at: Int { not @has_changed(file, at, since) }

  @files.get(file) is some(history) and history.newest > since
}

// Returns the first stretch of these bytes that one commit has changed since a held version.
pub fn Changes.first(self, file: Id, start: Int, end: Int, since: Version) -> Change? {
  claim every at in start..(result?.start else end) { not @has_changed(file, at, since) }
  claim if result is some(change) {
    start <= change.start < change.end <= end and @has_changed(file, change.start, since)
  }

  (try @files.get(file)).first(start, end, since)
}
