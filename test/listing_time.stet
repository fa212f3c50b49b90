// Checks that listing doesn't pay again and again for names that the run has removed.
import txfs { Entry, Volume }

locked port Bank = Volume

// A listing is of /scratch, and has to find just the one name.
type Call = write_file(Text) | remove(Text) | list(Text)

fn main() -> u8 {
  var draws = List<Call>()
  for n in 0..300_000 {
    draws.extend([:write_file("/scratch/draw{n}"), :list("draw{n}"), :remove("/scratch/draw{n}")])
  }

  files = List.filled_by(100_000, n => Call.write_file("/scratch/{n}"))
  removals = List.filled_by(99_999, n => Call.remove("/scratch/{n + 1}"))
  listings = List.filled(10_000, Call.list("0"))

  var is_quick = true
  for is_local in [false, true] {
    drawing = time_of(is_local, committed: [], earlier: [], timed: draws)
    listing = time_of(is_local, committed: files, earlier: removals, timed: listings)
    Console.print("300,000 draws take {drawing}, and 10,000 listings of what's left {listing}")
    if drawing > 5s or listing > 1s { is_quick = false }
  }

  if is_quick { 0 } else { 1 }
}

// Commits some calls on a new volume, and times the last part of the next run.
fn time_of(is_local: Bool, committed: [Call], earlier: [Call], timed: [Call]) -> Duration {
  with Bank = Volume.new(1 << 20) {
    _ = txfs.transact(Bank, run => {
      Bank.make_folder(run, "/scratch")
      for call in committed { call_shared(run, call) }
    })

    var time = 0s
    if is_local {
      _ = txfs.transact_local(Bank, (edit run) => {
        time = time_after(earlier, timed, call => call_local(edit run, call))
      })
    } else {
      _ = txfs.transact(Bank, run => {
        time = time_after(earlier, timed, call => call_shared(run, call))
      })
    }

    time
  }
}

// This gives up once it's over every limit, since the rest could take minutes.
fn time_after<E>(earlier: [Call], timed: [Call], make: fn(Call) fails E) -> Duration fails E {
  for call in earlier { make(call) }
  start = Clock.monotonic()
  for batch in timed.chunks(100) {
    for call in batch { make(call) }
    if Clock.monotonic() - start > 5s { break }
  }

  Clock.monotonic() - start
}

fn call_shared(run: txfs.Run, call: Call) {
  match call {
    :write_file(path) => Bank.write_file(run, path, "x")
    :remove(path) => Bank.remove(run, path)
    :list(name) => check_listing(Bank.list(run, "/scratch"), name)
  }
}

fn call_local(edit run: txfs.LocalRun, call: Call) {
  match call {
    :write_file(path) => run.write_file(Bank, path, "x")
    :remove(path) => run.remove(Bank, path)
    :list(name) => check_listing(run.list("/scratch"), name)
  }
}

fn check_listing(entries: [Entry], name: Str) {
  if entries.size != 1 or entries[0].name != name { panic("the folder has just one name") }
}
