// Gives back the runs of `transact` and `transact_local` whose work was stopped.
//
// A panic or a limit ends a request or an isolated call wherever it is, and a cleanup can't name
// the caller's port. So the volume notes which unit of work has each of those runs, and later looks
// for units that have ended. Other runs aren't watched, since they may be handed to another unit.

part of txfs

// Nothing waits for `wake`. It's there so that `tasks.end_wake_count` changes if the unit stops.
type Watch { unit: tasks.UnitId, wake: tasks.EndWake }

// Abandons each run of `transact` or `transact_local` whose work was stopped by a panic or a limit.
// Both of them start with this, so call it only to have the blocks back sooner.
pub fn Volume.abandon_stopped(edit self) uses tasks {
  // A run that isn't watched is left just as it was.
  claim every run: Run {
    (old @watches).has(run)
      or (identical(@views.get(run), (old @views).get(run))
        and identical(@loans.get(run), (old @loans).get(run)))
  }

  // The count is read first, so that a stop during the search leads to another one.
  stops = tasks.end_wake_count()
  if stops == @stops_seen { return }
  @stops_seen = stops

  for run in @watches.keys() {
    if not @watches[run].unit.has_ended() { continue }
    @watches.swap_remove(run)
    @abandon(run)
    @abandon_loan(run)
  }
}

// Abandons a LocalRun that has been lost, from the volume's own record of it.
fn Volume.abandon_loan(edit self, run: Run) {
  claim not @loans.has(run) and @has_left_others(old self, run)

  loan = @loans.swap_remove(run) else return
  @store.space.release(loan.blocks)
  @store.space.close_snapshot(loan.snapshot.version)
}

// A run is begun and watched in one step, since its work could be stopped between two.
internal fn Volume.begin_watched(edit self) -> Run uses Random, tasks {
  @abandon_stopped()
  run = @begin()
  @watch(run)
  run
}

internal fn Volume.lend_watched_view(edit self) -> (Run, View) uses Random, tasks {
  @abandon_stopped()
  (run, view) = @lend_view()
  @watch(run)
  (run, view)
}

// These two begin first, so that an unknown name changes nothing.
internal fn Volume.begin_watched_at(edit self, vintage: Str) -> Run fails Error uses Random, tasks {
  run = @begin_at(vintage)
  @abandon_stopped()
  @watch(run)
  run
}

internal fn Volume.lend_watched_view_at(edit self, vintage: Str) -> (Run, View) fails Error
    uses Random, tasks {
  (run, view) = @lend_view_at(vintage)
  @abandon_stopped()
  @watch(run)
  (run, view)
}

fn Volume.watch(edit self, run: Run) {
  @watches[run] = Watch { unit: tasks.current_unit(), wake: tasks.Notify.new().wake_one_at_end() }
}

internal fn Volume.unwatch(edit self, run: Run) uses tasks {
  if @watches.swap_remove(run) is some(watch) { watch.wake.cancel() }
}
