// `transact` and its other forms, which begin a run, do the caller's work in it, and end it.
//
// A panic or a limit ends a request or an isolated call wherever it is, and a cleanup can't name
// the caller's port. So the volume watches these runs: it notes which unit of work has each, and
// later looks for units that have ended. Other runs aren't watched, since they may be handed to
// another unit.

part of txfs

// Calls `work` with a new run on a shared volume, and commits it, or abandons it if `work` fails.
// Returns what `commit` does. After a Conflict, calling this again starts from the latest version.
// If a panic or a limit stops `work`, the run is left for `abandon_stopped`.
//
// `work` lists each of the call's own failures too, or a caller couldn't catch one that both have.
pub fn transact<E>(volume: port Volume, work: fn(Run) fails E | Conflict | RunEnded) -> Int
    fails E | Conflict | RunEnded {
  run = volume.begin_watched(none) catch _ { latest_is_missing() }
  run.finish(volume, work)
}

// Like `transact`, with a run that starts at a vintage.
pub fn transact_at<E>(
  volume: port Volume,
  vintage: Str,
  work: fn(Run) fails E | Error | Conflict | RunEnded,
) -> Int fails E | Error | Conflict | RunEnded {
  volume.begin_watched(vintage).finish(volume, work)
}

// Like `transact`, with a LocalRun.
pub fn transact_local<E>(volume: port Volume, work: fn(edit LocalRun) fails E | Conflict) -> Int
    fails E | Conflict {
  (run, view) = volume.lend_watched(none) catch _ { latest_is_missing() }
  LocalRun { run, view }.finish(volume, work)
}

// Like `transact_at`, with a LocalRun.
pub fn transact_local_at<E>(
  volume: port Volume,
  vintage: Str,
  work: fn(edit LocalRun) fails E | Error | Conflict,
) -> Int fails E | Error | Conflict {
  (run, view) = volume.lend_watched(vintage)
  LocalRun { run, view }.finish(volume, work)
}

// Beginning. A run is begun and watched in one step, since its work could be stopped between two.
// An `atomic` block would do that too, but then a caller couldn't be inside one of its own.

internal fn Volume.begin_watched(edit self, vintage: Str?) -> Run fails Error uses Random, tasks {
  run = if vintage is some(name) { @begin_at(name) } else { @begin() }
  @watch(run)
  run
}

internal fn Volume.lend_watched(edit self, vintage: Str?) -> (Run, View) fails Error
    uses Random, tasks {
  (run, view) = @lend_view(vintage)
  @watch(run)
  (run, view)
}

// Finishing. Each of these calls `work`, and commits the run, or abandons it if `work` fails. The
// watch ends last, so that no stop can leave the run open and unwatched. There's one for each kind
// of run, since a trait's members can't take a port, and a closure can't end what it captures.

fn Run.finish<E>(self, volume: port Volume, work: fn(Run) fails E) -> Int
    fails E | Conflict | RunEnded {
  version = {
    work(self)
    volume.commit(self)
  } catch failure {
    volume.abandon(self)
    volume.unwatch(self)
    fail failure
  }

  volume.unwatch(self)
  version
}

fn LocalRun.finish<E>(take self, volume: port Volume, work: fn(edit LocalRun) fails E) -> Int
    fails E | Conflict {
  run = @run
  version = {
    work(edit self) catch failure {
      @abandon(volume)
      fail failure
    }

    @commit(volume)
  } catch failure {
    volume.unwatch(run)
    fail failure
  }

  volume.unwatch(run)
  version
}

// Watching

// Nothing waits for `wake`. It's there so that `tasks.end_wake_count` changes if the unit stops.
type Watch { unit: tasks.UnitId, wake: tasks.EndWake }

// Stopped runs are cleared up here, once the new one has begun, so that an unknown vintage changes
// nothing.
fn Volume.watch(edit self, run: Run) {
  @abandon_stopped()
  @watches[run] = Watch { unit: tasks.current_unit(), wake: tasks.Notify.new().wake_one_at_end() }
}

internal fn Volume.unwatch(edit self, run: Run) uses tasks {
  if @watches.swap_remove(run) is some(watch) { watch.wake.cancel() }
}

// Abandons each run of `transact` or `transact_local` whose work was stopped by a panic or a limit.
// Both of them do this before their work, so call it only to have the blocks back sooner.
pub fn Volume.abandon_stopped(edit self) uses tasks {
  // A run that isn't watched is left just as it was.
  claim every run: Run {
    (old @watches).has(run)
      or (identical(@views.get(run), (old @views).get(run))
        and identical(@loans.get(run), (old @loans).get(run)))
  }

  // The count is read first, so that a stop during the search leads to another one.
  stops = tasks.end_wake_count()
  if stops == @stops_seen { return }
  @stops_seen = stops

  for run in @watches.keys() {
    if not @watches[run].unit.has_ended() { continue }
    @watches.swap_remove(run)
    @abandon(run)
    @abandon_loan(run)
  }
}

// Abandons a LocalRun that has been lost, from the volume's own record of it.
fn Volume.abandon_loan(edit self, run: Run) {
  claim not @loans.has(run) and @has_left_others(old self, run)

  loan = @loans.swap_remove(run) else return
  @store.space.release(loan.blocks)
  @store.space.drop_hold(loan.snapshot.version)
}
