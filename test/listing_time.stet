// Checks that listing doesn't pay again and again for names that the run has removed.
import txfs { Difference, Entry, Volume }

locked port Bank = Volume

// `list` and `ask` are about /scratch, and have to find just the one name. Asking what was revised
// lists the folder too.
type Call =
  | make_folder(Text)
  | write_file(Text)
  | remove(Text)
  | rename(Text, Text)
  | list(Text)
  | ask(Text)

// The ways in which a name can leave a folder.
type Exit = file_removed | folder_removed | moved_out | renamed_over_another

fn main() -> u8 {
  var is_quick = true
  for is_local in [false, true] {
    drawing = drawing_time(is_local)
    Console.print("300,000 draws take {drawing}")
    if drawing > 5s { is_quick = false }

    for exit in Exit.all {
      for is_committed in [false, true] {
        listing = listing_time(is_local, exit, is_committed)
        whose = if is_committed { "committed" } else { "own" }
        Console.print("10,000 listings and questions take {listing}: {whose} names, {exit.name}")
        if listing > 1s { is_quick = false }
      }
    }
  }

  if is_quick { 0 } else { 1 }
}

fn drawing_time(is_local: Bool) -> Duration {
  var draws = List<Call>()
  for n in 0..300_000 {
    draws.extend([:write_file("/scratch/draw{n}"), :list("draw{n}"), :remove("/scratch/draw{n}")])
  }

  time_of(is_local, committed: [], earlier: [], timed: draws)
}

// Times listing a folder once all but one of its 100,000 names have left.
fn listing_time(is_local: Bool, exit: Exit, is_committed: Bool) -> Duration {
  var made: List<Call> = [:write_file("/scratch/0")], gone = List<Call>()
  for n in 1..100_000 {
    path = "/scratch/{n}"
    made.push(if exit == :folder_removed { :make_folder(path) } else { :write_file(path) })
    gone.push(match exit {
      :file_removed | :folder_removed => :remove(path)
      :moved_out => :rename(path, "/{n}")
      :renamed_over_another => :rename(path, "/scratch/0")
    })
  }

  timed = List.filled(10_000, Call.list("0")) + List.filled(10_000, Call.ask("0"))
  if is_committed {
    time_of(is_local, made, gone, timed)
  } else {
    time_of(is_local, [], made + gone, timed)
  }
}

// Commits some calls on a new volume, and times the last part of the next run.
fn time_of(is_local: Bool, committed: [Call], earlier: [Call], timed: [Call]) -> Duration {
  with Bank = Volume.new(1 << 20) {
    _ = txfs.transact(Bank, run => {
      Bank.make_folder(run, "/scratch")
      Bank.keep(run, "empty")
    })

    _ = txfs.transact(Bank, run => for call in committed { call_shared(run, call) })

    var time = 0s
    if is_local {
      _ = txfs.transact_local(Bank, (edit run) => {
        time = time_after(earlier, timed, call => call_local(edit run, call))
      })
    } else {
      _ = txfs.transact(Bank, run => {
        time = time_after(earlier, timed, call => call_shared(run, call))
      })
    }

    time
  }
}

// This gives up once it's over every limit, since the rest could take minutes.
fn time_after<E>(earlier: [Call], timed: [Call], make: fn(Call) fails E) -> Duration fails E {
  for call in earlier { make(call) }
  start = Clock.monotonic()
  for batch in timed.chunks(100) {
    for call in batch { make(call) }
    if Clock.monotonic() - start > 5s { break }
  }

  Clock.monotonic() - start
}

fn call_shared(run: txfs.Run, call: Call) {
  match call {
    :make_folder(path) => Bank.make_folder(run, path)
    :write_file(path) => Bank.write_file(run, path, "x")
    :remove(path) => Bank.remove(run, path)
    :rename(old_path, new_path) => Bank.rename(run, old_path, new_path)
    :list(name) => check_listing(Bank.list(run, "/scratch"), name)
    :ask(name) => check_revisions(Bank.revised_since(run, "empty", "/scratch"), name)
  }
}

fn call_local(edit run: txfs.LocalRun, call: Call) {
  match call {
    :make_folder(path) => run.make_folder(path)
    :write_file(path) => run.write_file(Bank, path, "x")
    :remove(path) => run.remove(Bank, path)
    :rename(old_path, new_path) => run.rename(Bank, old_path, new_path)
    :list(name) => check_listing(run.list("/scratch"), name)
    :ask(name) => check_revisions(run.revised_since(Bank, "empty", "/scratch"), name)
  }
}

fn check_listing(entries: [Entry], name: Str) {
  if entries.size != 1 or entries[0].name != name { panic("the folder has just one name") }
}

fn check_revisions(found: [Difference], name: Str) {
  if found.size != 1 or found[0].path != "/scratch/{name}" { panic("just one name was added") }
}
