// Lets one test serve for both kinds of run. A LocalRun can't be dropped when a call fails, so
// these calls return what happened, and never fail.

import txfs { Conflict, Difference, Entry, Error, LocalRun, Revision, Run, RunEnded, Volume }
import ./model { Answer }

pub locked port Bank = Volume

pub type RunKind = shared | local
pub unique type EitherRun = shared(Run) | local(LocalRun)

// What a call on a run did. In `names`, each folder's ends with a /. `answered` is for a drawn
// call, whose answer is in the model's terms.
pub type Outcome =
  | done
  | size(Int)
  | text(Text)
  | names(List<Text>)
  | found(List<(Text, Revision)>)
  | answered(Answer)
  | refused(Error)

pub type Ending = committed(Int) | refused(Conflict)

pub fn outcome_of(call: fn() -> Outcome fails Error | RunEnded) -> Outcome {
  call() catch failure {
    Error(error) = failure else panic("{failure}")
    :refused(error)
  }
}

pub fn outcome_of_change(change: fn() fails Error | RunEnded) -> Outcome {
  outcome_of(() => {
    change()
    :done
  })
}

pub fn ending_of(commit: fn() -> Int fails Conflict | RunEnded) -> Ending {
  Ending.committed(commit()) catch failure {
    Conflict(conflict) = failure else panic("{failure}")
    :refused(conflict)
  }
}

pub fn Outcome.of_differences(differences: [Difference]) -> Outcome {
  :found(differences.map(difference => (difference.path, difference.revision)))
}

fn Outcome.of_entries(entries: [Entry]) -> Outcome {
  :names(entries.map(entry => if entry.kind == :folder { "{entry.name}/" } else { entry.name }))
}

fn Outcome.of_bytes(bytes: [u8]) -> Outcome { :text(bytes.utf8_lossy()) }

// Beginning and ending

pub fn RunKind.begin(self) -> EitherRun {
  match self {
    :shared => :shared(Bank.begin())
    :local => :local(LocalRun.begin(Bank))
  }
}

pub fn RunKind.begin_at(self, vintage: Str) -> EitherRun {
  match self {
    :shared => :shared(Bank.begin_at(vintage) catch failure { panic("{failure}") })
    :local => :local(LocalRun.begin_at(Bank, vintage) catch failure { panic("{failure}") })
  }
}

pub fn EitherRun.commit(take self) -> Ending {
  match take self {
    :shared(run) => ending_of(() => Bank.commit(run))
    :local(run) => Ending.committed(run.commit(Bank)) catch conflict { :refused(conflict) }
  }
}

pub fn EitherRun.abandon(take self) {
  match take self {
    :shared(run) => Bank.abandon(run)
    :local(run) => run.abandon(Bank)
  }
}

// Calls

pub fn EitherRun.shadow_blocks(self) -> Int {
  match self {
    :shared(run) => Bank.shadow_blocks(run) catch failure { panic("{failure}") }
    :local(run) => run.shadow_blocks()
  }
}

pub fn EitherRun.size(edit self, path: Str) -> Outcome {
  outcome_of(() => match edit self {
    :shared(run) => :size(Bank.size(run, path))
    :local(run) => :size(run.size(path))
  })
}

pub fn EitherRun.read_file(edit self, path: Str) -> Outcome {
  outcome_of(() => match edit self {
    :shared(run) => Outcome.of_bytes(Bank.read_file(run, path))
    :local(run) => Outcome.of_bytes(run.read_file(path))
  })
}

pub fn EitherRun.read_at(edit self, path: Str, offset: Size, count: Size) -> Outcome {
  outcome_of(() => match edit self {
    :shared(run) => Outcome.of_bytes(Bank.read_at(run, path, offset, count))
    :local(run) => Outcome.of_bytes(run.read_at(path, offset, count))
  })
}

pub fn EitherRun.list(edit self, path: Str) -> Outcome {
  outcome_of(() => match edit self {
    :shared(run) => Outcome.of_entries(Bank.list(run, path))
    :local(run) => Outcome.of_entries(run.list(path))
  })
}

pub fn EitherRun.revised_since(edit self, vintage: Str, path: Str) -> Outcome {
  outcome_of(() => match edit self {
    :shared(run) => Outcome.of_differences(Bank.revised_since(run, vintage, path))
    :local(run) => Outcome.of_differences(run.revised_since(Bank, vintage, path))
  })
}

pub fn EitherRun.keep(edit self, name: Str) -> Outcome {
  outcome_of_change(() => match edit self {
    :shared(run) => Bank.keep(run, name)
    :local(run) => run.keep(Bank, name)
  })
}

pub fn EitherRun.write_file(edit self, path: Str, text: Str) -> Outcome {
  outcome_of_change(() => match edit self {
    :shared(run) => Bank.write_file(run, path, text)
    :local(run) => run.write_file(Bank, path, text)
  })
}

pub fn EitherRun.write_at(edit self, path: Str, offset: Size, text: Str) -> Outcome {
  outcome_of_change(() => match edit self {
    :shared(run) => Bank.write_at(run, path, offset, text)
    :local(run) => run.write_at(Bank, path, offset, text)
  })
}

pub fn EitherRun.append(edit self, path: Str, text: Str) -> Outcome {
  outcome_of_change(() => match edit self {
    :shared(run) => Bank.append(run, path, text)
    :local(run) => run.append(Bank, path, text)
  })
}

pub fn EitherRun.resize(edit self, path: Str, size: Size) -> Outcome {
  outcome_of_change(() => match edit self {
    :shared(run) => Bank.resize(run, path, size)
    :local(run) => run.resize(Bank, path, size)
  })
}

pub fn EitherRun.make_folder(edit self, path: Str) -> Outcome {
  outcome_of_change(() => match edit self {
    :shared(run) => Bank.make_folder(run, path)
    :local(run) => run.make_folder(path)
  })
}

pub fn EitherRun.remove(edit self, path: Str) -> Outcome {
  outcome_of_change(() => match edit self {
    :shared(run) => Bank.remove(run, path)
    :local(run) => run.remove(Bank, path)
  })
}

pub fn EitherRun.rename(edit self, old_path: Str, new_path: Str) -> Outcome {
  outcome_of_change(() => match edit self {
    :shared(run) => Bank.rename(run, old_path, new_path)
    :local(run) => run.rename(Bank, old_path, new_path)
  })
}

// Makes /d/d/d and so on, 20,000 deep, and returns the path of the last. Making each folder at the
// bottom would follow the whole path each time, so this moves the tree into a new top one instead.
pub fn EitherRun.make_deep_tree(edit self) -> Text {
  depth = 20_000
  expect @make_folder("/d") == :done
  for _ in 1..depth {
    expect @make_folder("/top") == :done and @rename("/d", "/top/d") == :done
    expect @rename("/top", "/d") == :done
  }

  "/d".repeat(depth)
}

// Whole runs, and calls that need none

// Commits a run that only writes this file, and returns the version.
pub fn RunKind.commit_file(self, path: Str, text: Str) -> ignorable Int {
  var run = @begin()
  expect run.write_file(path, text) == :done
  run.commit().version()
}

pub fn RunKind.commit_write(self, path: Str, offset: Size, text: Str) -> ignorable Int {
  var run = @begin()
  expect run.write_at(path, offset, text) == :done
  run.commit().version()
}

// Returns what a new run sees in a file.
pub fn RunKind.latest(self, path: Str) -> Text {
  var run = @begin()
  outcome = run.read_file(path)
  run.abandon()
  :text(text) = outcome else panic("{outcome}")
  text
}

fn Ending.version(self) -> Int {
  match self {
    :committed(version) => version
    :refused(conflict) => panic("{conflict}")
  }
}

pub fn release(name: Str) {
  Bank.release(name) catch failure { panic("{failure}") }
}

pub fn listing() -> List<(Text, Int, Int)> {
  Bank.vintages().map(vintage => (vintage.name, vintage.version, vintage.blocks))
}

// Commits /cpi as version 1, keeps that as "jan", and returns each kind of run in turn.
pub fn keep_january() -> RunKind {
  kind = each(RunKind.all)
  var run = kind.begin()
  expect run.write_file("/cpi", "AAAABBBBCCCC") == :done and run.keep("jan") == :done
  expect run.commit() == :committed(1) and Bank.free_blocks() == 17 and Bank.open_runs() == 0
  kind
}
