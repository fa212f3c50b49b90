// A file system with optimistic transactions, on a simulated volume.
//
// A run sees the tree as it was when the run began, plus its own changes. Nobody waits for anybody.
// At commit, what the run read is compared with what others have since changed, and then all of its
// changes are published, or the conflict is named and none of them are.
//
// A path is names with / between them, starting from the root whether or not it begins with a /.

pub module

import ./core/failures
import ./core/pool { Pool }
import ./core/tree { Tree }
import ./core/view { View }

pub type BlockCount = pool.BlockCount
pub type BlockSize = pool.BlockSize
pub type Changed = failures.Changed
pub type Conflict = failures.Conflict
pub type Entry = view.Entry
pub type Error = failures.Error
pub type Kind = view.Kind
pub type Reason = failures.Reason
pub type RunEnded = failures.RunEnded

pub type Volume { tree: Tree, views: Map<Run, View> = Map(), runs_begun: Int = 0 }

// Refers to a transaction. Use it only with the volume that it came from.
pub type Run { number: Int }

// Returns a volume with an empty root folder.
pub fn Volume.new(blocks: BlockCount, block_size: BlockSize = 4096) -> Volume {
  Volume { tree: Tree.new(Pool.new(blocks, block_size)) }
}

// Counts the commits that have changed something.
pub fn Volume.version(self) -> Int { @tree.version }

pub fn Volume.open_runs(self) -> Size { @views.size }

// Runs

// Starts a run. End it with `commit` or `abandon`, since the volume keeps its version till then.
pub fn Volume.begin(edit self) -> Run {
  @runs_begun += 1
  run = Run { number: @runs_begun }
  @views[run] = View.open(edit @tree)
  run
}

// Publishes all of the run's changes and returns the new version, or fails with a Conflict and
// publishes none. Either way the run has ended. A run that changed nothing never conflicts, and
// returns the version that it saw.
pub fn Volume.commit(edit self, run: Run) -> Int fails Conflict | RunEnded {
  ended = @views.swap_remove(run) else fail RunEnded {}
  ended.commit(edit @tree)
}

// Throws away the run's changes. It does nothing if the run has already ended, so it's safe in any
// code that cleans up.
pub fn Volume.abandon(edit self, run: Run) {
  ended = @views.swap_remove(run) else return
  ended.abandon(edit @tree)
}

// Names and folders. Every call that takes a path reads each name on it, even if the call fails.

// Says what's at the path, or returns none if nothing is.
pub fn Volume.kind(edit self, run: Run, path: Str) -> Kind? fails Error | RunEnded {
  view_of(edit @views, run).kind(@tree, path)
}

// Returns a folder's entries, sorted by the bytes of their names.
pub fn Volume.list(edit self, run: Run, path: Str) -> List<Entry> fails Error | RunEnded {
  view_of(edit @views, run).list(@tree, path)
}

// Makes an empty folder inside one that exists.
pub fn Volume.make_folder(edit self, run: Run, path: Str) fails Error | RunEnded {
  view_of(edit @views, run).make_folder(edit @tree, path)
}

// Removes a file or an empty folder. Removing a folder counts as listing it.
pub fn Volume.remove(edit self, run: Run, path: Str) fails Error | RunEnded {
  view_of(edit @views, run).remove(edit @tree, path)
}

fn view_of(edit views: Map<Run, View>, run: Run) -> edit View fails RunEnded {
  views.get(run) else fail RunEnded {}
}
