// Runs that a task or a core holds for itself, so that cores can work on a shared volume at once.

part of txfs

// A run with the same calls, answers and rules as a Run. It holds its own snapshot and shadow
// blocks, so it locks the volume only to begin, to take or return blocks, to ask for or about a
// vintage, and to end. The calls that may do so are given the port. If that's another volume's, a
// call that would lock it fails with RunEnded. `commit` and `abandon` panic, since they can't hand
// the run back.
//
// Nothing else could give back its blocks, so code that drops one without ending it doesn't
// compile.
pub unique type LocalRun { run: Run, view: View } must finish
  claim every method {
    @run == old @run and identical(@view.snapshot, old @view.snapshot)
  }

// What a volume knows of a LocalRun: the version that it keeps for it, and the blocks that it has
// given it.
type Loan { snapshot: Frozen<Tree>, blocks: Int = 0 }

// End the run with `commit` or `abandon`, since the volume keeps its version till then.
pub fn LocalRun.begin(volume: port Volume) -> LocalRun {
  (run, view) = volume.lend_view(none) catch _ { latest_is_missing() }
  LocalRun { run, view }
}

pub fn LocalRun.begin_at(volume: port Volume, vintage: Str) -> LocalRun fails Error {
  (run, view) = volume.lend_view(vintage)
  LocalRun { run, view }
}

pub fn LocalRun.commit(take self, volume: port Volume) -> Int fails Conflict {
  LocalRun { run, view } = take self
  volume.commit_view(run, view) catch RunEnded(_) { wrong_volume() }
}

pub fn LocalRun.abandon(take self, volume: port Volume) {
  LocalRun { run, view } = take self
  volume.abandon_view(run, view) catch RunEnded(_) { wrong_volume() }
}

// This comes after the lock is released, since a panic under it would end the whole program.
fn wrong_volume() -> never {
  panic("a local run has to end on the volume that it began on")
}

pub fn LocalRun.shadow_blocks(self) -> Int { @view.shadow_blocks }

pub fn LocalRun.keep(edit self, volume: port Volume, name: Str) fails Error | RunEnded {
  volume.check_new_name(@run, name)
  @view.keep(name)
}

// This locks the volume only to find the vintage.
pub fn LocalRun.revised_since(
  edit self,
  volume: port Volume,
  vintage: Str,
  path: Str,
) -> List<Difference> fails Error | RunEnded {
  claim @shadow_blocks() == (old self).shadow_blocks()

  compare.revisions(volume.find_vintage(@run, vintage), edit @view, path)
}

pub fn LocalRun.kind(edit self, path: Str) -> Kind? fails Error { @view.kind(path) }

pub fn LocalRun.list(edit self, path: Str) -> List<Entry> fails Error { @view.list(path) }

pub fn LocalRun.make_folder(edit self, path: Str) fails Error { @view.make_folder(path) }

pub fn LocalRun.remove(edit self, volume: port Volume, path: Str) fails Error | RunEnded {
  @view.remove(path, blocks => volume.charge(@run, blocks))
}

pub fn LocalRun.rename(edit self, volume: port Volume, old_path: Str, new_path: Str)
    fails Error | RunEnded {
  @view.rename(old_path, new_path, blocks => volume.charge(@run, blocks))
}

pub fn LocalRun.size(edit self, path: Str) -> Size fails Error { @view.size(path) }

pub fn LocalRun.read_file(edit self, path: Str) -> List<u8> fails Error {
  claim if succeeds { result.size <= 1 << 30 }

  @view.read_at(path, 0, Size.largest())
}

pub fn LocalRun.read_at(edit self, path: Str, offset: Size, count: Size) -> List<u8> fails Error {
  claim if succeeds { result.size <= 1 << 30 }

  @view.read_at(path, offset, count)
}

pub fn LocalRun.read_into(edit self, path: Str, offset: Size, edit buffer: [u8]) -> Size
    fails Error {
  @view.read_into(path, offset, edit buffer)
}

pub fn LocalRun.write_file(edit self, volume: port Volume, path: Str, bytes: [u8])
    fails Error | RunEnded {
  @view.write_file(path, bytes, blocks => volume.charge(@run, blocks))
}

pub fn LocalRun.write_at(edit self, volume: port Volume, path: Str, offset: Size, bytes: [u8])
    fails Error | RunEnded {
  @view.write_at(path, offset, bytes, blocks => volume.charge(@run, blocks))
}

pub fn LocalRun.append(edit self, volume: port Volume, path: Str, bytes: [u8])
    fails Error | RunEnded {
  @view.append(path, bytes, blocks => volume.charge(@run, blocks))
}

pub fn LocalRun.resize(edit self, volume: port Volume, path: Str, size: Size)
    fails Error | RunEnded {
  @view.resize(path, size, blocks => volume.charge(@run, blocks))
}

// The steps that hold the volume's lock

// Like `has_begun`, for a LocalRun.
spec fn Volume.has_lent(self, was: Volume, run: Run, lent: View, snapshot: Frozen<Tree>) -> Bool {
  not was.loans.has(run)
    and @has_left_others(was, run)
    and identical(lent.snapshot, snapshot)
    and lent.shadow_blocks == 0
    and @loans.get(run) is some(loan)
    and identical(loan.snapshot, snapshot)
}

// Starts a LocalRun at a vintage, or at the latest version if that's none.
internal fn Volume.lend_view(edit self, vintage: Str?) -> (Run, View) fails Error uses Random {
  spec was = old @store
  spec start = if vintage is some(name) { was.vintages.get(name) } else { some(was.latest) }
  claim match start {
    some(snapshot) => succeeds and @has_lent(old self, result.0, result.1, snapshot)
    none => fails and identical(self, old self)
  }

  snapshot = @store.vintage_or_latest(vintage)
  run = @next_run()
  @loans[run] = Loan { snapshot }
  (run, View.open(edit @store, snapshot))
}

internal fn Volume.charge(edit self, run: Run, blocks: Int) -> Bool fails RunEnded {
  claim @has_left_others(old self, run)
  claim fails == not (old @loans).has(run)
  claim succeeds or identical(self, old self)

  edit loan = @loans.get(run) else fail RunEnded {}
  if not @store.space.charge(blocks) { return false }
  loan.blocks += blocks
  true
}

internal fn Volume.check_new_name(self, run: Run, name: Str) fails Error | RunEnded {
  if not @loans.has(run) { fail RunEnded {} }
  @store.check_new_name(name)
}

internal fn Volume.find_vintage(self, run: Run, name: Str) -> Frozen<Tree> fails Error | RunEnded {
  claim succeeds == (@loans.has(run) and @store.vintages.has(name))
  claim if succeeds { identical(@store.vintages.get(name), some(result)) }

  if not @loans.has(run) { fail RunEnded {} }
  @store.vintage(name)
}

internal fn Volume.commit_view(edit self, run: Run, take ended: View) -> Int
    fails Conflict | RunEnded {
  claim @has_left_others(old self, run)
  claim if succeeds
      and (old @loans).get(run) is some(loan)
      and identical(loan.snapshot, ended.snapshot) {
    view.has_committed(ended, old @store, @store)
  }

  claim if succeeds {
    (old @loans).get(run) is some(loan)
      and view.has_kept_vintages(ended.vintage_names, loan.snapshot, old @store, @store, result)
  } else {
    identical(@store.vintages, old @store.vintages)
  }

  claim if fails Conflict(conflict) {
    ended.is_stale_in(old @store, conflict.changed)
      and view.has_left_no_trace(ended, old @store, @store)
  }

  claim if fails RunEnded(_) { identical(self, old self) }

  proof others_stay_open(@views, @loans)
  seen = end_loan(edit @loans, run, ended)
  proof {
    others_stay_open(@views, @loans)
    store.vintages_are_held(@store)
  }

  ended.commit(edit @store, seen)
}

internal fn Volume.abandon_view(edit self, run: Run, take ended: View) fails RunEnded {
  claim @has_left_others(old self, run)
  claim if succeeds {
    view.has_left_no_trace(ended, old @store, @store)
  } else {
    identical(self, old self)
  }

  _ = end_loan(edit @loans, run, ended)
  ended.abandon(edit @store)
}

// A view has to come back with just what was lent for it. Returns the snapshot that was lent.
fn end_loan(edit loans: Map<Run, Loan>, run: Run, ended: View) -> Frozen<Tree> fails RunEnded {
  loan = loans.get(run) else fail RunEnded {}
  if loan.snapshot.version != ended.snapshot.version or loan.blocks != ended.shadow_blocks {
    fail RunEnded {}
  }

  (loans.swap_remove(run) else panic("it was just found")).snapshot
}
