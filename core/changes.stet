// Which commit last changed each byte of each file, for validating the runs that are still open. It
// may leave out versions that every open snapshot already has.

import ./contents { Version }
import ./names { Id }
import ./spans { Span, Spans }

pub type Changes { files: Map<Id, History> = Map() }

// Each span's tag is a version. `latest` lies on top of `earlier`, and is kept apart from it since
// most files need nothing else.
type History { latest: Span, earlier: Box<Earlier>? = none }
type Earlier { spans: Spans = Spans.new(), prune_at: Int = 0 }

pub fn Changes.new() -> Changes { Changes {} }

// Notes that the version in the span's tag has changed its bytes.
pub fn Changes.record(edit self, file: Id, span: Span, oldest_snapshot: Version?) {
  if span.start >= span.end { return }
  oldest = oldest_snapshot else return @forget(file)

  edit history = @files.get_or_insert(file, History { latest: Span { start: 0, end: 0 } })
  previous = replace(edit history.latest, span)
  if previous.tag <= oldest {
    history.earlier = none
    return
  }

  if span.start <= previous.start and previous.end <= span.end { return }
  if history.earlier is none { history.earlier = Box.of(Earlier {}) }
  edit earlier = history.earlier else panic("it was just made")

  // Pruning only when the count has doubled takes a constant time for each change.
  if earlier.spans.count >= earlier.prune_at {
    earlier.spans = earlier.spans.with_tags_above(oldest)
    earlier.prune_at = 2 * earlier.spans.count
  }

  earlier.spans.add(previous)
}

pub fn Changes.forget(edit self, file: Id) { @files.swap_remove(file) }

pub fn Changes.is_changed(self, file: Id, snapshot: Version) -> Bool {
  @files.get(file) is some(history) and history.latest.tag > snapshot
}

// Returns the first stretch of these bytes that one commit has changed since an open snapshot.
pub fn Changes.first(self, file: Id, start: Int, end: Int, snapshot: Version) -> Span? {
  history = try @files.get(file)
  latest = history.latest
  if latest.tag <= snapshot { return none }

  if history.first_earlier(start, min(end, latest.start), snapshot) is some(found) { return found }
  part = Span { ..latest, start: max(start, latest.start), end: min(end, latest.end) }
  if part.start < part.end { return part }
  history.first_earlier(max(start, latest.end), end, snapshot)
}

fn History.first_earlier(self, start: Int, end: Int, snapshot: Version) -> Span? {
  earlier = try @earlier
  var at = start
  while earlier.spans.first_in(at, end) is some(change) {
    if change.tag > snapshot { return change }
    at = change.end
  }

  none
}
