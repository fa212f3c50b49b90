// A file system with optimistic transactions, on a simulated volume.
//
// A run sees the tree as it was when the run began, plus its own changes. Nobody waits for anybody.
// At commit, what the run read is compared with what others have since changed, and then all of its
// changes are published, or the conflict is named and none of them are.
//
// A path is names with / between them, starting from the root whether or not it begins with a /.

pub module

part transact, local, vintages

import tasks
import ./core/compare
import ./core/contents
import ./core/failures
import ./core/space
import ./core/store { Store }
import ./core/tree { Tree }
import ./core/view { View }

pub type BlockCount = space.BlockCount
pub type BlockSize = contents.BlockSize
pub type Changed = failures.Changed
pub type Conflict = failures.Conflict
pub type Difference = compare.Difference
pub type Entry = view.Entry
pub type Error = failures.Error
pub type Kind = view.Kind
pub type Reason = failures.Reason
pub type Revision = compare.Revision
pub type RunEnded = failures.RunEnded
pub type Vintage = store.Vintage

// A run learns of names only by the calls that note what it has read. Comparing reads the names of
// vintages and of the latest version, and never those of a run's snapshot.
claim never uses Tree.names except [
  View.look_up,
  View.entries_in,
  View.is_empty,
  View.find_conflict,
  compare.names_in,
]

// One owner can use a Volume as a plain value. For tasks or cores to share one, declare a port from
// it, as in `locked port Bank = txfs.Volume`.
pub port type Volume {
  store: Store,
  views: Map<Run, View> = Map(),
  runs_begun: Int = 0,
  loans: Map<Run, Loan> = Map(),
  watches: Map<Run, Watch> = Map(),
  stops_seen: Int = 0,
}
  // No block is lost or counted twice. Each is free, in a file, kept for a version, or one run's.
  claim @store.lent()
    == @views.values().sum(open => open.shadow_blocks) + @loans.values().sum(loan => loan.blocks)

  // A version is kept for just the runs that are open on it, and for its vintages.
  claim every version: Int { @store.runs_on(version) == runs_on(@views, @loans, version) }

  // Only a commit changes the committed tree, and nothing changes the version that a run sees.
  claim every method except [commit, commit_view] {
    identical(@store.latest, old @store.latest) and identical(@store.changes, old @store.changes)
  }
  claim every method {
    every run, open in old @views {
      if @views.get(run) is some(now) { identical(now.snapshot, open.snapshot) }
    }
  }

  // Only a commit makes a vintage, and nothing changes one until it's released.
  claim every method except [commit, commit_view, release] {
    identical(@store.vintages, old @store.vintages)
  }
  claim every method except [release] {
    every name, vintage in old @store.vintages {
      identical(@store.vintages.get(name), some(vintage))
    }
  }

  // The store has a record of every change that an open run or a vintage hasn't seen.
  claim every _, vintage in @store.vintages { @store.accounts_for(vintage) }
  claim every _, open in @views { @store.accounts_for(open.snapshot) }
  claim every _, loan in @loans { @store.accounts_for(loan.snapshot) }

  claim every method { @store.space.capacity == old @store.space.capacity }
  claim @store.is_in_order()
  claim every run, _ in @views { run.number <= @runs_begun }
  claim every run, _ in @loans { run.number <= @runs_begun }

// Refers to a transaction. `token` is random, so that no other volume knows the run, even one that
// has begun as many or that was copied from this one before the run began.
pub type Run { number: Int, token: Int }

// Whether every other run is just as it was, with the same snapshot, reads and changes.
spec fn Volume.has_left_others(self, was: Volume, run: Run) -> Bool {
  every other: Run {
    other == run
      or (identical(@views.get(other), was.views.get(other))
        and identical(@loans.get(other), was.loans.get(other)))
  }
}

// Whether the run is new, sees this snapshot and has no blocks, and every other is as it was.
spec fn Volume.has_begun(self, was: Volume, run: Run, snapshot: Frozen<Tree>) -> Bool {
  run.number > was.runs_begun
    and not was.views.has(run)
    and @has_left_others(was, run)
    and @views.get(run) is some(open)
    and identical(open.snapshot, snapshot)
    and open.shadow_blocks == 0
}

spec fn runs_on(views: Map<Run, View>, loans: Map<Run, Loan>, version: Int) -> Int {
  views.values().count(open => open.snapshot.version == version)
    + loans.values().count(loan => loan.snapshot.version == version)
}

proof fn others_stay_open(views: Map<Run, View>, loans: Map<Run, Loan>) {
  claim every _, open in views { runs_on(views, loans, open.snapshot.version) > 0 }
  claim every _, loan in loans { runs_on(views, loans, loan.snapshot.version) > 0 }
}

// Returns a volume with an empty root folder.
pub fn Volume.new(blocks: BlockCount, block_size: BlockSize = 4096) -> Volume {
  claim result.free_blocks() == blocks and result.store.space.capacity == blocks

  Volume { store: Store.new(blocks, block_size) }
}

// Counts the commits that have changed something.
pub fn Volume.version(self) -> Int { @store.latest.version }

pub fn Volume.open_runs(self) -> Size { @views.size + @loans.size }

// Counts the blocks that aren't in a file, in a run's changes, or kept for a run or a vintage that
// can see them.
pub fn Volume.free_blocks(self) -> Int {
  // Once every run has ended and every vintage is released, each block is free or in a file.
  claim if @open_runs() == 0 and @store.vintages.is_empty() {
    result == @store.space.capacity - @store.latest.blocks()
  } by {
    space.nothing_is_kept_without_holds(@store.space)
  }

  @store.space.free
}

// Counts the blocks that hold a run's changes.
pub fn Volume.shadow_blocks(self, run: Run) -> Int fails RunEnded {
  (@views.get(run) else fail RunEnded {}).shadow_blocks
}

// Runs

// Starts a run. End it with `commit` or `abandon`, since the volume keeps its version till then.
pub fn Volume.begin(edit self) -> Run uses Random {
  claim @has_begun(old self, result, @store.latest)

  @begin_on(@store.latest)
}

// Starts a run that's just as if it had been open, and idle, since the vintage's version was the
// latest. So its changes are refused if something that it reads has changed since then.
pub fn Volume.begin_at(edit self, vintage: Str) -> Run fails Error uses Random {
  claim match (old @store.vintages).get(vintage) {
    some(snapshot) => succeeds and @has_begun(old self, result, snapshot)
    none => fails and identical(self, old self)
  }

  @begin_on(@store.vintage(vintage))
}

fn Volume.begin_on(edit self, take snapshot: Frozen<Tree>) -> Run {
  proved require @store.accounts_for(snapshot)
  claim @has_begun(old self, result, snapshot)

  run = @next_run()
  @views[run] = View.open(edit @store, snapshot)
  run
}

fn Volume.next_run(edit self) -> Run {
  @runs_begun += 1
  Run { number: @runs_begun, token: Random.below(Int.max_value()) }
}

// The internal steps that start a run take a vintage or none, and can only fail if given a vintage.
fn latest_is_missing() -> never { panic("there's always a latest version") }

// Publishes all of the run's changes and returns the new version, or fails with a Conflict and
// publishes none. Either way the run has ended. A run that changed nothing returns the version that
// it saw, and conflicts only over a vintage's name.
pub fn Volume.commit(edit self, run: Run) -> Int fails Conflict | RunEnded {
  claim not @views.has(run) and @has_left_others(old self, run)
  claim match (old @views).get(run) {
    some(open) => if succeeds {
      view.has_committed(open, old @store, @store)
        and view.has_kept_vintages(open.vintage_names, open.snapshot, old @store, @store, result)
    } else {
      fails Conflict(conflict)
        and open.is_stale_in(old @store, conflict.changed)
        and view.has_left_no_trace(open, old @store, @store)
        and identical(@store.vintages, old @store.vintages)
    }
    none => fails RunEnded(_) and identical(self, old self)
  }

  proof others_stay_open(@views, @loans)
  ended = @views.swap_remove(run) else fail RunEnded {}
  proof {
    others_stay_open(@views, @loans)
    store.vintages_are_held(@store)
  }

  ended.commit(edit @store, ended.snapshot)
}

// Throws away the run's changes. It does nothing if the run isn't open on this volume, so it's safe
// in any code that cleans up.
pub fn Volume.abandon(edit self, run: Run) {
  claim not @views.has(run) and @has_left_others(old self, run)
  claim match (old @views).get(run) {
    some(open) => view.has_left_no_trace(open, old @store, @store)
    none => identical(self, old self)
  }

  ended = @views.swap_remove(run) else return
  ended.abandon(edit @store)
}

// Names and folders. A call reads each name that it reaches on a path, even if it then fails.

// Says what's at the path, or returns none if nothing is.
pub fn Volume.kind(edit self, run: Run, path: Str) -> Kind? fails Error | RunEnded {
  claim @has_left_others(old self, run)

  view_of(edit @views, run).kind(path)
}

// Returns a folder's entries, sorted by the bytes of their names.
pub fn Volume.list(edit self, run: Run, path: Str) -> List<Entry> fails Error | RunEnded {
  claim @has_left_others(old self, run)

  view_of(edit @views, run).list(path)
}

// Makes an empty folder inside one that exists.
pub fn Volume.make_folder(edit self, run: Run, path: Str) fails Error | RunEnded {
  claim @has_left_others(old self, run)

  view_of(edit @views, run).make_folder(path)
}

// Removes a file or an empty folder. Removing a folder counts as listing it.
pub fn Volume.remove(edit self, run: Run, path: Str) fails Error | RunEnded {
  claim @has_left_others(old self, run)

  view_of(edit @views, run).remove(path, blocks => @store.space.charge(blocks))
}

// Moves a file or a folder, without copying or reading what's in it. A file replaces any file at
// the new path, and otherwise that has to be free.
pub fn Volume.rename(edit self, run: Run, old_path: Str, new_path: Str) fails Error | RunEnded {
  claim @has_left_others(old self, run)

  view_of(edit @views, run).rename(old_path, new_path, blocks => @store.space.charge(blocks))
}

// Files. A read depends on the bytes that it asked for, apart from those that the run has written
// itself. A write depends on none.

pub fn Volume.size(edit self, run: Run, path: Str) -> Size fails Error | RunEnded {
  claim @has_left_others(old self, run)

  view_of(edit @views, run).size(path)
}

// Like `read_at`, for the whole file.
pub fn Volume.read_file(edit self, run: Run, path: Str) -> List<u8> fails Error | RunEnded {
  claim @has_left_others(old self, run)
  claim if succeeds { result.size <= 1 << 30 }

  @read_at(run, path, 0, Size.largest())
}

// Returns `count` bytes, or fewer if the file ends first. If that would be over 2^30, it fails with
// `:read_too_large`, which reads the file's size and none of its bytes.
pub fn Volume.read_at(edit self, run: Run, path: Str, offset: Size, count: Size) -> List<u8>
    fails Error | RunEnded {
  claim @has_left_others(old self, run)
  claim if succeeds { result.size <= 1 << 30 }

  view_of(edit @views, run).read_at(path, offset, count)
}

// Like `read_at`, but fills the start of the caller's buffer, and returns how many bytes it read.
// It has no limit.
pub fn Volume.read_into(edit self, run: Run, path: Str, offset: Size, edit buffer: [u8]) -> Size
    fails Error | RunEnded {
  claim @has_left_others(old self, run)

  view_of(edit @views, run).read_into(path, offset, edit buffer)
}

// Replaces all of a file's contents, and makes the file if it's missing.
pub fn Volume.write_file(edit self, run: Run, path: Str, bytes: [u8]) fails Error | RunEnded {
  claim @has_left_others(old self, run)

  view_of(edit @views, run).write_file(path, bytes, blocks => @store.space.charge(blocks))
}

// Writes into a file that exists. If that's past its end, the gap reads as zeros.
pub fn Volume.write_at(edit self, run: Run, path: Str, offset: Size, bytes: [u8])
    fails Error | RunEnded {
  claim @has_left_others(old self, run)

  view_of(edit @views, run).write_at(path, offset, bytes, blocks => @store.space.charge(blocks))
}

// Writes at the end of a file that exists. This reads its size, so of two runs that append to the
// same file, the second to commit is refused.
pub fn Volume.append(edit self, run: Run, path: Str, bytes: [u8]) fails Error | RunEnded {
  claim @has_left_others(old self, run)

  view_of(edit @views, run).append(path, bytes, blocks => @store.space.charge(blocks))
}

// Cuts a file short, or extends it with zeros. If the new end is inside a block, that can take one
// shadow block, which the commit frees if it would only fill a gap.
pub fn Volume.resize(edit self, run: Run, path: Str, size: Size) fails Error | RunEnded {
  claim @has_left_others(old self, run)

  view_of(edit @views, run).resize(path, size, blocks => @store.space.charge(blocks))
}

fn view_of(edit views: Map<Run, View>, run: Run) -> edit View fails RunEnded {
  views.get(run) else fail RunEnded {}
}
