// Lets one test serve for both kinds of run. A LocalRun can't be dropped when a call fails, so
// these calls return what happened, and never fail.

import txfs { Conflict, Error, Kind, LocalRun, Reason, Revision, Run, Volume }

pub locked port Bank = Volume

pub type RunKind = shared | local
pub unique type EitherRun = shared(Run) | local(LocalRun)
pub type Ending = committed(Int) | refused(Conflict)

pub fn RunKind.begin(self) -> EitherRun {
  match self {
    :shared => :shared(Bank.begin())
    :local => :local(LocalRun.begin(Bank))
  }
}

pub fn RunKind.begin_at(self, vintage: Str) -> EitherRun {
  match self {
    :shared => :shared(Bank.begin_at(vintage) catch failure { panic("{failure}") })
    :local => :local(LocalRun.begin_at(Bank, vintage) catch failure { panic("{failure}") })
  }
}

// Commits a run that only writes this file, and returns the version.
pub fn RunKind.commit_file(self, path: Str, text: Str) -> ignorable Int {
  var run = @begin()
  expect run.write_file(path, text) is none
  run.commit().version()
}

pub fn RunKind.commit_write(self, path: Str, offset: Size, text: Str) -> ignorable Int {
  var run = @begin()
  expect run.write_at(path, offset, text) is none
  run.commit().version()
}

// Returns what a new run sees in a file.
pub fn RunKind.latest(self, path: Str) -> Text {
  var run = @begin()
  text = run.read_file(path)
  run.abandon()
  text
}

pub fn Ending.version(self) -> Int {
  match self {
    :committed(version) => version
    :refused(conflict) => panic("{conflict}")
  }
}

pub fn EitherRun.commit(take self) -> Ending {
  version = match take self {
    :shared(run) => Bank.commit(run)
    :local(run) => run.commit(Bank)
  } catch failure {
    Conflict(conflict) = failure else panic("{failure}")
    return :refused(conflict)
  }

  :committed(version)
}

pub fn EitherRun.abandon(take self) {
  match take self {
    :shared(run) => Bank.abandon(run)
    :local(run) => run.abandon(Bank)
  }
}

pub fn EitherRun.read_at(edit self, path: Str, offset: Size, count: Size) -> Text {
  bytes = match edit self {
    :shared(run) => Bank.read_at(run, path, offset, count)
    :local(run) => run.read_at(path, offset, count)
  } catch failure {
    panic("{failure}")
  }

  bytes.utf8_lossy()
}

pub fn EitherRun.read_file(edit self, path: Str) -> Text { @read_at(path, 0, Size.largest()) }

pub fn EitherRun.size(edit self, path: Str) -> Size {
  match edit self {
    :shared(run) => Bank.size(run, path)
    :local(run) => run.size(path)
  } catch failure {
    panic("{failure}")
  }
}

pub fn EitherRun.shadow_blocks(self) -> Int {
  match self {
    :shared(run) => Bank.shadow_blocks(run) catch failure { panic("{failure}") }
    :local(run) => run.shadow_blocks()
  }
}

pub fn EitherRun.list(edit self, path: Str) -> List<Text> { @entries(path).map(entry => entry.0) }

pub fn EitherRun.entries(edit self, path: Str) -> List<(Text, Kind)> {
  entries = match edit self {
    :shared(run) => Bank.list(run, path)
    :local(run) => run.list(path)
  } catch failure {
    panic("{failure}")
  }

  entries.map(entry => (entry.name, entry.kind))
}

pub type Reading = bytes(List<u8>) | refused(Error)

// Reads a range, which is an offset and a count, or else the whole file.
pub fn EitherRun.try_read(edit self, path: Str, range: (Size, Size)? = none) -> Reading {
  bytes = match edit self {
    :shared(run) if range is some((offset, count)) => Bank.read_at(run, path, offset, count)
    :local(run) if range is some((offset, count)) => run.read_at(path, offset, count)
    :shared(run) => Bank.read_file(run, path)
    :local(run) => run.read_file(path)
  } catch failure {
    Error(error) = failure else panic("{failure}")
    return :refused(error)
  }

  :bytes(bytes)
}

pub type Revised = found(List<(Text, Revision)>) | refused(Error)

pub fn EitherRun.revised_since(edit self, vintage: Str, path: Str) -> Revised {
  found = match edit self {
    :shared(run) => Bank.revised_since(run, vintage, path)
    :local(run) => run.revised_since(Bank, vintage, path)
  } catch failure {
    Error(error) = failure else panic("{failure}")
    return :refused(error)
  }

  :found(found.map(difference => (difference.path, difference.revision)))
}

// The calls below return the reason if they're refused.

pub fn EitherRun.keep(edit self, name: Str) -> Reason? {
  reason_of(() => match edit self {
    :shared(run) => Bank.keep(run, name)
    :local(run) => run.keep(Bank, name)
  })
}

pub fn EitherRun.write_file(edit self, path: Str, text: Str) -> Reason? {
  reason_of(() => match edit self {
    :shared(run) => Bank.write_file(run, path, text)
    :local(run) => run.write_file(Bank, path, text)
  })
}

pub fn EitherRun.write_at(edit self, path: Str, offset: Size, text: Str) -> Reason? {
  reason_of(() => match edit self {
    :shared(run) => Bank.write_at(run, path, offset, text)
    :local(run) => run.write_at(Bank, path, offset, text)
  })
}

pub fn EitherRun.append(edit self, path: Str, text: Str) -> Reason? {
  reason_of(() => match edit self {
    :shared(run) => Bank.append(run, path, text)
    :local(run) => run.append(Bank, path, text)
  })
}

pub fn EitherRun.resize(edit self, path: Str, size: Size) -> Reason? {
  reason_of(() => match edit self {
    :shared(run) => Bank.resize(run, path, size)
    :local(run) => run.resize(Bank, path, size)
  })
}

pub fn EitherRun.make_folder(edit self, path: Str) -> Reason? {
  reason_of(() => match edit self {
    :shared(run) => Bank.make_folder(run, path)
    :local(run) => run.make_folder(path)
  })
}

pub fn EitherRun.remove(edit self, path: Str) -> Reason? {
  reason_of(() => match edit self {
    :shared(run) => Bank.remove(run, path)
    :local(run) => run.remove(Bank, path)
  })
}

pub fn EitherRun.rename(edit self, old_path: Str, new_path: Str) -> Reason? {
  reason_of(() => match edit self {
    :shared(run) => Bank.rename(run, old_path, new_path)
    :local(run) => run.rename(Bank, old_path, new_path)
  })
}

fn reason_of(call: fn() fails Error | txfs.RunEnded) -> Reason? {
  call() catch failure {
    Error(error) = failure else panic("{failure}")
    return error.reason
  }

  none
}

pub fn release(name: Str) {
  Bank.release(name) catch failure { panic("{failure}") }
}

pub fn listing() -> List<(Text, Int, Int)> {
  Bank.vintages().map(vintage => (vintage.name, vintage.version, vintage.blocks))
}

// Commits /cpi as version 1, keeps that as "jan", and returns each kind of run in turn.
pub fn keep_january() -> RunKind {
  kind = each(RunKind.all)
  var run = kind.begin()
  expect run.write_file("/cpi", "AAAABBBBCCCC") is none and run.keep("jan") is none
  expect run.commit() == :committed(1) and Bank.free_blocks() == 17 and Bank.open_runs() == 0
  kind
}
