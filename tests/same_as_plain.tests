// Makes the same calls on the package and on the plain version in plain/. The model leaves some
// things open, such as which conflict is named and when a block comes back, but these have to agree
// on everything.

import random
import txfs { Conflict, Difference, Error, LocalRun, Run, RunEnded, Volume }
import ./model { Answer, Call }
import ./plain/volume as plain

locked port Bank = Volume

type Outcome =
  | answered(Answer)
  | told(List<Difference>)
  | refused(Error)
  | committed(Int)
  | conflicted(Conflict)

type Pair {
  fast: Volume,
  plain: plain.Volume,
  runs: List<(Run, plain.Run)> = [],
  conflicts: Int = 0,
}

// What a trial's calls are like. `reach` is the usual limit on an offset or a size.
type Style { block_size: Int, blocks: Int, reach: Int, names: Int, names_in_ten: Int }

test "random runs get the plain version's answers" (seed: u32) { play(seed, has_vintages: false) }

test "random runs with vintages get the plain version's answers" (seed: u32) {
  play(seed, has_vintages: true)
}

test "random runs that ask what was revised get the plain version's answers" (seed: u32) {
  play(seed, has_vintages: true, has_questions: true)
}

fn play(seed: Int, has_vintages: Bool, has_questions: Bool = false) {
  var rng = random.new(seed)
  block_size = [1, 3, 4, 64, 4096, 6000, 20_000][rng.below(7)]
  style = Style {
    block_size,
    blocks: [12, 100, 1 << 32][rng.below(3)],
    reach: block_size * (if block_size > 64 { [2, 9] } else { [6, 90] })[rng.below(2)],
    names: [2, 3, 150][rng.below(3)],
    names_in_ten: [0, 1, 5][rng.below(3)],
  }

  noise = List
    .filled_by(style.reach.clamp(0, 300), _ => u8(1 + rng.below(255)))
    .repeat(style.reach.ceil_div(150) + 1)

  var pair = Pair.new(style.blocks, block_size)
  setup = pair.begin()
  for folder in ["/d", "/d/e"] { pair.call(setup, :make_folder(folder)) }
  for n in 0..style.names { pair.call(setup, :write_file("/d/{n}", noise[..n % 3])) }
  pair.commit(setup)

  for _ in 0..400 {
    if pair.runs.is_empty() or (pair.runs.size < 6 and rng.below(6) == 0) { _ = pair.begin() }
    at = rng.below(pair.runs.size)
    match rng.below(if has_questions { 44 } else if has_vintages { 38 } else { 32 }) {
      38..=43 => pair.revised_since(at, random_name(edit rng), random_top(edit rng, style))
      32..=34 => pair.keep(at, random_name(edit rng))
      35 => pair.begin_at(random_name(edit rng))
      36 => pair.release(random_name(edit rng))
      37 => pair.compare(random_name(edit rng), [none, some(random_name(edit rng))][rng.below(2)])
      0 => pair.abandon(at)
      1..=4 => pair.commit(at)
      else => pair.call(at, random_call(edit rng, style, noise))
    }
  }

  while not pair.runs.is_empty() { pair.commit(0) }
}

test "local runs get the plain version's answers" (seed: u32) with Bank = Volume.new(30, 4) {
  (has_vintages, has_questions) = each((false, false), (true, false), (true, true))
  var rng = random.new(seed), volume = plain.Volume.new(30, 4)
  var runs = List<(LocalRun, plain.Run)>()
  style = Style { block_size: 4, blocks: 30, reach: 24, names: 3, names_in_ten: 3 }
  noise = List.filled_by(50, _ => u8(1 + rng.below(255)))
  for _ in 0..300 {
    if runs.size < 3 {
      vintages = volume.vintages()
      if vintages.is_empty() or rng.below(2) == 0 {
        runs.push((LocalRun.begin(Bank), volume.begin()))
      } else {
        name = vintages[rng.below(vintages.size)].name
        slow = volume.begin_at(name) catch e { panic("{e}") }
        runs.push((LocalRun.begin_at(Bank, name) catch e { panic("{e}") }, slow))
      }
    }

    var (local, slow) = runs.remove(rng.below(runs.size))
    match rng.below(if has_questions { 34 } else if has_vintages { 28 } else { 24 }) {
      28..=33 => {
        (name, path) = (random_name(edit rng), random_top(edit rng, style))
        outcome = outcome_of(() => :told(local.revised_since(Bank, name, path)))
        expected = outcome_of(() => :told(volume.revised_since(slow, name, path)))
        expect outcome == expected
        runs.push((local, slow))
      }
      24..=26 => {
        name = random_name(edit rng)
        outcome = outcome_of_change(() => local.keep(Bank, name))
        expected = outcome_of_change(() => volume.keep(slow, name))
        expect outcome == expected
        runs.push((local, slow))
      }
      27 => {
        name = random_name(edit rng)
        expect Bank.vintages() == volume.vintages()
        outcome = outcome_of_change(() => Bank.release(name))
        expected = outcome_of_change(() => volume.release(name))
        expect outcome == expected
        runs.push((local, slow))
      }
      0 => {
        local.abandon(Bank)
        volume.abandon(slow)
      }
      1..=4 => {
        outcome = Outcome.committed(local.commit(Bank)) catch c { :conflicted(c) }
        expected = outcome_of(() => :committed(volume.commit(slow)))
        expect outcome == expected
      }
      else => {
        call = if rng.below(20) == 0 {
          Call.make_folder("/d")
        } else {
          random_call(edit rng, style, noise)
        }

        outcome = outcome_of(() => :answered(call_local(edit local, call)))
        expected = outcome_of(() => :answered(call_plain(edit volume, slow, call)))
        expect outcome == expected
        expect local.shadow_blocks() == (volume.shadow_blocks(slow) catch e { panic("{e}") })
        runs.push((local, slow))
      }
    }

    expect Bank.free_blocks() == volume.free_blocks() and Bank.open_runs() == volume.open_runs()
  }

  for (local, slow) in take runs {
    local.abandon(Bank)
    volume.abandon(slow)
  }

  expect Bank.free_blocks() == volume.free_blocks() and Bank.open_runs() == 0
}

fn outcome_of(work: fn() -> Outcome fails Error | Conflict | RunEnded) -> Outcome {
  work() catch failure {
    match failure {
      Error(error) => :refused(error)
      Conflict(conflict) => :conflicted(conflict)
      RunEnded(_) => panic("the test uses only open runs")
    }
  }
}

fn outcome_of_change(change: fn() fails Error | RunEnded) -> Outcome {
  outcome_of(() => {
    change()
    :answered(:done)
  })
}

// This is bench/forecasts.stet, with fewer files and runs.
test "forecasts get the plain version's answers" {
  var rng = random.new(1), pair = Pair.new(1 << 18, 4096)
  noise = List.filled_by(1009, _ => u8(rng.below(256))).repeat(1100)
  sizes = List.filled_by(100, n => if n == 99 { 1 << 20 } else { 2048 + rng.below(63_488) })
  paths = List.filled_by(100, n => "/data{n % 2}/series{n}")
  setup = pair.begin()
  for folder in ["/data0", "/data1", "/models"] { pair.call(setup, :make_folder(folder)) }
  for n, path in paths { pair.call(setup, :write_file(path, noise[n..n + sizes[n]])) }
  pair.commit(setup)

  for number in 0..60 {
    if pair.runs.size == 8 { pair.commit(0) }
    run = pair.begin()
    pair.call(run, :list("/data{number % 2}"))
    for _ in 0..6 {
      pair.call(run, :read_at(paths[rng.below(100)], 0, Size.largest()))
      file = rng.below(100)
      for _ in 0..40 {
        pair.call(run, :read_at(paths[file], 8 * rng.below(sizes[file] / 8), 8))
      }
    }

    for n in 0..6 {
      start = rng.below(1000)
      pair.call(
        run,
        :write_file("/models/{number % 8}-{n}", noise[start..start + sizes[n + number]]),
      )
    }

    log = "/models/{number % 8}-log"
    pair.call(run, :write_file(log, []))
    for line in 0..100 { pair.call(run, :append(log, noise[line..line + 80])) }
    pair.call(run, :read_at(log, 0, Size.largest()))
    if number % 5 == 0 {
      desk = pair.begin()
      for _ in 0..3 {
        pair.call(desk, :write_at(paths[rng.below(100)], 2040, noise[..8]))
      }

      pair.commit(desk)
    }
  }

  while not pair.runs.is_empty() { pair.commit(0) }
  expect pair.conflicts > 0
}

fn random_call(edit rng: random.Rng, style: Style, noise: [u8]) -> Call {
  path = random_path(edit rng, style)
  if rng.below(10) < style.names_in_ten {
    folder = ["/", "/d", "/d/e", path][rng.below(4)]
    return match rng.below(8) {
      0 => :kind(path)
      1 | 2 => :list(folder)
      3 => :make_folder(folder)
      4 | 5 => :remove(path)
      else => :rename(path, random_path(edit rng, style))
    }
  }

  count = rng.below(if rng.below(3) == 0 { style.reach } else { 4 })
  start = rng.below(noise.size - count)
  bytes = noise[start..start + count]
  offset = match rng.below(30) {
    0 => rng.below(style.blocks * style.block_size + 2)
    1..=9 => rng.below(style.reach / style.block_size) * style.block_size
    else => rng.below(style.reach)
  }

  match rng.below(14) {
    0 => :size(path)
    1 => :read_at(path, 0, 3 * style.reach)
    2..=5 => :read_at(path, offset, count)
    6 => :write_file(path, bytes)
    7 | 8 => :append(path, bytes)
    9 => :resize(path, offset)
    else => :write_at(path, offset, bytes)
  }
}

fn random_path(edit rng: random.Rng, style: Style) -> Text {
  name = rng.below(if rng.below(2) == 0 { 2 } else { style.names })
  match rng.below(16) {
    0 => "/d"
    1 => "/d/e"
    2 => "/d/e/{name}"
    3 => "d//{name}"
    4 => ["", "/{name}", "/d/{name}/", "/d/0/{name}", "/d/..", "/x/./y"][rng.below(6)]
    else => "/d/{name}"
  }
}

fn random_top(edit rng: random.Rng, style: Style) -> Text {
  if rng.below(4) == 0 { "/" } else { random_path(edit rng, style) }
}

fn random_name(edit rng: random.Rng) -> Text { "v".repeat(rng.below(7)) }

fn Pair.new(blocks: Int, block_size: Int) -> Pair {
  Pair { fast: Volume.new(blocks, block_size), plain: plain.Volume.new(blocks, block_size) }
}

// Returns the run's position.
fn Pair.begin(edit self) -> Int {
  @runs.push((@fast.begin(), @plain.begin()))
  @runs.size - 1
}

fn Pair.call(edit self, at: Int, call: Call) {
  (fast, slow) = @runs[at]
  outcome = Outcome.answered(call_fast(edit @fast, fast, call)) catch Error(e) { :refused(e) }
  expected = Outcome.answered(call_plain(edit @plain, slow, call)) catch Error(e) { :refused(e) }
  expect outcome == expected
  expect @fast.shadow_blocks(fast) == @plain.shadow_blocks(slow)
  @compare_counts()
}

fn Pair.commit(edit self, at: Int) {
  (fast, slow) = @runs.remove(at)
  outcome = Outcome.committed(@fast.commit(fast)) catch Conflict(c) { :conflicted(c) }
  expected = Outcome.committed(@plain.commit(slow)) catch Conflict(c) { :conflicted(c) }
  expect outcome == expected
  if outcome is :conflicted(_) { @conflicts += 1 }
  @compare_counts()
}

fn Pair.abandon(edit self, at: Int) {
  (fast, slow) = @runs.remove(at)
  @fast.abandon(fast)
  @plain.abandon(slow)
  @compare_counts()
}

fn Pair.keep(edit self, at: Int, name: Str) {
  (fast, slow) = @runs[at]
  outcome = outcome_of_change(() => @fast.keep(fast, name))
  expect outcome == outcome_of_change(() => @plain.keep(slow, name))
}

fn Pair.begin_at(edit self, name: Str) {
  slow = @plain.begin_at(name) catch error {
    expect outcome_of_change(() => _ = @fast.begin_at(name)) == :refused(error)
    return
  }

  @runs.push((@fast.begin_at(name), slow))
}

fn Pair.release(edit self, name: Str) {
  expect @fast.vintages() == @plain.vintages()
  outcome = outcome_of_change(() => @fast.release(name))
  expect outcome == outcome_of_change(() => @plain.release(name))
  @compare_counts()
}

fn Pair.compare(self, first: Str, second: Text?) {
  expected = @plain.compare(first, second) catch error {
    expect outcome_of_change(() => _ = @fast.compare(first, second)) == :refused(error)
    return
  }

  expect @fast.compare(first, second) == expected
}

fn Pair.revised_since(edit self, at: Int, name: Str, path: Str) {
  (fast, slow) = @runs[at]
  outcome = outcome_of(() => :told(@fast.revised_since(fast, name, path)))
  expect outcome == outcome_of(() => :told(@plain.revised_since(slow, name, path)))
  @compare_counts()
}

fn Pair.compare_counts(self) {
  expect @fast.free_blocks() == @plain.free_blocks()
  expect @fast.version() == @plain.version() and @fast.open_runs() == @plain.open_runs()
}

fn call_fast(edit volume: Volume, run: Run, call: Call) -> Answer {
  match call {
    :kind(path) => return :kind(volume.kind(run, path))
    :list(path) => return :entries(volume.list(run, path))
    :size(path) => return :size(volume.size(run, path))
    :read_at(path, offset, count) => return :bytes(volume.read_at(run, path, offset, count))
    :make_folder(path) => volume.make_folder(run, path)
    :remove(path) => volume.remove(run, path)
    :rename(old_path, new_path) => volume.rename(run, old_path, new_path)
    :write_file(path, bytes) => volume.write_file(run, path, bytes)
    :write_at(path, offset, bytes) => volume.write_at(run, path, offset, bytes)
    :append(path, bytes) => volume.append(run, path, bytes)
    :resize(path, size) => volume.resize(run, path, size)
  }

  :done
}

fn call_plain(edit volume: plain.Volume, run: plain.Run, call: Call) -> Answer {
  match call {
    :kind(path) => return :kind(volume.kind(run, path))
    :list(path) => return :entries(volume.list(run, path))
    :size(path) => return :size(volume.size(run, path))
    :read_at(path, offset, count) => return :bytes(volume.read_at(run, path, offset, count))
    :make_folder(path) => volume.make_folder(run, path)
    :remove(path) => volume.remove(run, path)
    :rename(old_path, new_path) => volume.rename(run, old_path, new_path)
    :write_file(path, bytes) => volume.write_file(run, path, bytes)
    :write_at(path, offset, bytes) => volume.write_at(run, path, offset, bytes)
    :append(path, bytes) => volume.append(run, path, bytes)
    :resize(path, size) => volume.resize(run, path, size)
  }

  :done
}

// Half of its reads go into a buffer, to test `read_into` too.
fn call_local(edit run: LocalRun, call: Call) -> Answer {
  match call {
    :kind(path) => return :kind(run.kind(path))
    :list(path) => return :entries(run.list(path))
    :size(path) => return :size(run.size(path))
    :read_at(path, offset, count) => {
      if count % 2 == 1 { return :bytes(run.read_at(path, offset, count)) }
      var buffer = List.filled(count, u8(255))
      buffer.truncate(run.read_into(path, offset, edit buffer))
      return :bytes(buffer)
    }
    :make_folder(path) => run.make_folder(path)
    :remove(path) => run.remove(Bank, path)
    :rename(old_path, new_path) => run.rename(Bank, old_path, new_path)
    :write_file(path, bytes) => run.write_file(Bank, path, bytes)
    :write_at(path, offset, bytes) => run.write_at(Bank, path, offset, bytes)
    :append(path, bytes) => run.append(Bank, path, bytes)
    :resize(path, size) => run.resize(Bank, path, size)
  }

  :done
}
