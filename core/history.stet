// Which commits have changed which bytes of one file. It's a tree of ranges in which each node
// knows its newest change, so a search skips all that was over by the version that it asks about.

import ./contents { Version }

// A commit's change to the bytes from `start` up to, but not including, `end`.
pub data Change { start: Int, end: Int, version: Version }

pub type History { pub readonly newest: Version = 0, parts: Parts = :few([]) }
  claim @newest >= 0
  claim match @parts {
    :few(changes) => every change in changes { change.version <= @newest }
    :split(split) => split.lower.newest <= @newest and split.upper.newest <= @newest
  }

// The `few` changes are oldest first. They may overlap, and may stick out of their node's range.
type Parts = few(List<Change>) | split(Box<Split>)
type Split { middle: Int, lower: History, upper: History }

// A node is split when it has more changes than this.
const most_changes = 16

// Whether it has a change to this byte that came after the version `since`.
pub spec fn History.has_changed(self, at: Int, since: Version) -> Bool {
  claim if result { @newest > since }

  match @parts {
    :few(changes) => any change in changes { change.is_news(at, since) }
    :split(split) => if at < split.middle {
      split.lower.has_changed(at, since)
    } else {
      split.upper.has_changed(at, since)
    }
  }
}

pub spec fn Change.is_news(self, at: Int, since: Version) -> Bool {
  @start <= at < @end and @version > since
}

pub fn History.new() -> History {
  claim every at: Int {
    every since: Version { not result.has_changed(at, since) }
  }

  History {}
}

// Adds a change, and may drop those that the `oldest` held version already has.
pub fn History.add(edit self, change: Change, oldest: Version) {
  claim every at: Size {
    every since: Version {
      if since >= oldest {
        @has_changed(at, since) == ((old self).has_changed(at, since) or change.is_news(at, since))
      }
    }
  }

  @add_within(0, Size.largest() + 1, change, oldest)
}

// The node has the bytes from `low` up to `high`.
// allow(may-not-terminate): each split narrows the range, and a node of one byte keeps one change
fn History.add_within(edit self, low: Int, high: Int, change: Change, oldest: Version) {
  claim every at in low..high {
    every since: Version {
      if since >= oldest {
        @has_changed(at, since) == ((old self).has_changed(at, since) or change.is_news(at, since))
      }
    }
  }

  claim @newest <= max(old @newest, change.version)

  if @newest <= oldest or change.hides(Change { start: low, end: high, version: @newest }) {
    self = History {}
  }

  if change.end <= low or high <= change.start { return }

  @newest = max(@newest, change.version)
  match edit @parts {
    :split(split) => {
      split.lower.add_within(low, split.middle, change, oldest)
      split.upper.add_within(split.middle, high, change, oldest)
    }
    :few(changes) => {
      changes.retain(earlier => earlier.version > oldest and not change.hides(earlier))
      changes.push(change)
      if changes.size > most_changes { self = History.split(low, high, changes, oldest) }
    }
  }
}

fn History.split(low: Int, high: Int, changes: [Change], oldest: Version) -> History {
  claim every at in low..high {
    every since: Version {
      if since >= oldest {
        result.has_changed(at, since) == any change in changes { change.is_news(at, since) }
      }
    }
  }

  claim result.newest <= 0 or any change in changes { result.newest <= change.version }

  middle = middle_of(low, high)
  var lower = History {}, upper = History {}
  for change in changes {
    lower.add_within(low, middle, change, oldest)
    upper.add_within(middle, high, change, oldest)
  }

  History {
    newest: max(lower.newest, upper.newest),
    parts: :split(Box.of(Split { middle, lower, upper })),
  }
}

fn Change.hides(self, other: Change) -> Bool {
  @start <= other.start and other.end <= @end and other.version <= @version
}

// This depends only on the range, so no order of changes can make the tree deep. It's the true
// middle, except that it gets from the largest size to a real file's in a few steps.
fn middle_of(low: Int, high: Int) -> Int { min((low + high) / 2, 16 * low + 4096) }

// Returns the first stretch of these bytes that one commit was the last to change, if any has
// changed since that version.
pub fn History.first(self, start: Int, end: Int, since: Version) -> Change? {
  claim every at in start..(result?.start else end) { not @has_changed(at, since) }
  claim if result is some(change) {
    start <= change.start < change.end <= end and @has_changed(change.start, since)
  }

  found = try @find(start, end, since)
  next = @find(found.start + 1, min(found.end, end), found.version)
  Change { ..found, end: next?.start else min(found.end, end) }
}

// Finds the first of these bytes that has changed since a version, and returns the last change
// to it, from that byte on.
fn History.find(self, start: Int, end: Int, since: Version) -> Change? {
  claim every at in start..(result?.start else end) { not @has_changed(at, since) }
  claim if result is some(change) {
    start <= change.start < min(change.end, end) and @has_changed(change.start, since)
  }

  if @newest <= since or start >= end { return none }

  match @parts {
    :split(split) => split.lower.find(start, min(end, split.middle), since)
      else split.upper.find(max(start, split.middle), end, since)
    :few(changes) => {
      var found: Change? = none
      for change in changes {
        first = max(change.start, start)
        if change.version <= since or first >= min(change.end, end) { continue }
        if found is some(earlier) and earlier.start < first { continue }
        found = Change { ..change, start: first }
      }

      found
    }
  }
}
