// Makes the same calls on the package and on the plain version in plain/. The model leaves some
// things open, such as which conflict is named and when a block comes back, but these have to agree
// on everything.

import random
import txfs { Volume }
import ./drawn { Scope, Step, draw_step, make_either_call }
import ./either_run { Bank, EitherRun, Outcome, RunKind, ending_of, outcome_of, outcome_of_change }
import ./model { Answer, Call }
import ./plain/volume as plain

// The plain twin of the Bank's volume, and each open run with its own twin.
type Pair {
  kind: RunKind,
  plain: plain.Volume,
  runs: List<(EitherRun, plain.Run)> = [],
  conflicts: Int = 0,
}

// What a trial's calls are like. `reach` is the usual limit on an offset or a size.
type Style { block_size: Int, blocks: Int, reach: Int, names: Int, names_in_ten: Int }

const weights: List<(Step, Int)> = [
  (:abandon, 2),
  (:commit, 8),
  (:call, 54),
  (:keep, 6),
  (:begin_at, 2),
  (:release, 2),
  (:compare, 1),
  (:compare_to_latest, 1),
  (:ask, 12),
]

const local_weights: List<(Step, Int)> = [
  (:abandon, 1),
  (:commit, 4),
  (:call, 19),
  (:keep, 3),
  (:release, 1),
  (:ask, 6),
]

test "random runs get the plain version's answers" (seed: u32) { play(seed, :files) }

test "random runs with vintages get the plain version's answers" (seed: u32) {
  play(seed, :vintages)
}

test "random runs that ask what was revised get the plain version's answers" (seed: u32) {
  play(seed, :questions)
}

fn play(seed: Int, scope: Scope) {
  var rng = random.new(seed)
  block_size = [1, 3, 4, 64, 4096, 6000, 20_000][rng.below(7)]
  style = Style {
    block_size,
    blocks: [12, 100, 1 << 32][rng.below(3)],
    reach: block_size * (if block_size > 64 { [2, 9] } else { [6, 90] })[rng.below(2)],
    names: [2, 3, 150][rng.below(3)],
    names_in_ten: [0, 1, 5][rng.below(3)],
  }

  noise = List
    .filled_by(style.reach.clamp(0, 300), _ => u8(1 + rng.below(255)))
    .repeat(style.reach.ceil_div(150) + 1)

  with Bank = Volume.new(style.blocks, block_size) {
    var pair = Pair.new(:shared, style.blocks, block_size)
    setup = pair.begin()
    for folder in ["/d", "/d/e"] { pair.call(setup, :make_folder(folder)) }
    for n in 0..style.names { pair.call(setup, :write_file("/d/{n}", noise[..n % 3])) }
    pair.commit(setup)

    for _ in 0..400 {
      if pair.runs.is_empty() or (pair.runs.size < 6 and rng.below(6) == 0) { _ = pair.begin() }
      step = draw_step(edit rng, weights, scope)
      pair.take_step(step, edit rng, style, noise)
    }

    while not pair.runs.is_empty() { pair.commit(0) }
    pair.finish()
  }
}

// Three runs are always open on a small volume, which starts empty.
test "local runs get the plain version's answers" (seed: u32) with Bank = Volume.new(30, 4) {
  scope = each(Scope.all)
  var rng = random.new(seed), pair = Pair.new(:local, 30, 4)
  style = Style { block_size: 4, blocks: 30, reach: 24, names: 3, names_in_ten: 3 }
  noise = List.filled_by(50, _ => u8(1 + rng.below(255)))
  for _ in 0..300 {
    if pair.runs.size < 3 {
      vintages = pair.plain.vintages()
      if vintages.is_empty() or rng.below(2) == 0 {
        _ = pair.begin()
      } else {
        pair.begin_at(vintages[rng.below(vintages.size)].name)
      }
    }

    step = draw_step(edit rng, local_weights, scope)
    if step == :call and rng.below(20) == 0 {
      pair.call(rng.below(pair.runs.size), :make_folder("/d"))
    } else {
      pair.take_step(step, edit rng, style, noise)
    }
  }

  pair.finish()
}

// This is bench/forecasts.stet, with fewer files and runs.
test "forecasts get the plain version's answers" with Bank = Volume.new(1 << 18, 4096) {
  var rng = random.new(1), pair = Pair.new(:shared, 1 << 18, 4096)
  noise = List.filled_by(1009, _ => u8(rng.below(256))).repeat(1100)
  sizes = List.filled_by(100, n => if n == 99 { 1 << 20 } else { 2048 + rng.below(63_488) })
  paths = List.filled_by(100, n => "/data{n % 2}/series{n}")
  setup = pair.begin()
  for folder in ["/data0", "/data1", "/models"] { pair.call(setup, :make_folder(folder)) }
  for n, path in paths { pair.call(setup, :write_file(path, noise[n..n + sizes[n]])) }
  pair.commit(setup)

  for number in 0..60 {
    if pair.runs.size == 8 { pair.commit(0) }
    run = pair.begin()
    pair.call(run, :list("/data{number % 2}"))
    for _ in 0..6 {
      pair.call(run, :read_at(paths[rng.below(100)], 0, Size.largest()))
      file = rng.below(100)
      for _ in 0..40 {
        pair.call(run, :read_at(paths[file], 8 * rng.below(sizes[file] / 8), 8))
      }
    }

    for n in 0..6 {
      start = rng.below(1000)
      pair.call(
        run,
        :write_file("/models/{number % 8}-{n}", noise[start..start + sizes[n + number]]),
      )
    }

    log = "/models/{number % 8}-log"
    pair.call(run, :write_file(log, []))
    for line in 0..100 { pair.call(run, :append(log, noise[line..line + 80])) }
    pair.call(run, :read_at(log, 0, Size.largest()))
    if number % 5 == 0 {
      desk = pair.begin()
      for _ in 0..3 {
        pair.call(desk, :write_at(paths[rng.below(100)], 2040, noise[..8]))
      }

      pair.commit(desk)
    }
  }

  while not pair.runs.is_empty() { pair.commit(0) }
  expect pair.conflicts > 0
  pair.finish()
}

fn random_call(edit rng: random.Rng, style: Style, noise: [u8]) -> Call {
  path = random_path(edit rng, style)
  if rng.below(10) < style.names_in_ten {
    folder = ["/", "/d", "/d/e", path][rng.below(4)]
    return match rng.below(8) {
      0 => :kind(path)
      1 | 2 => :list(folder)
      3 => :make_folder(folder)
      4 | 5 => :remove(path)
      else => :rename(path, random_path(edit rng, style))
    }
  }

  count = rng.below(if rng.below(3) == 0 { style.reach } else { 4 })
  start = rng.below(noise.size - count)
  bytes = noise[start..start + count]
  offset = match rng.below(30) {
    0 => rng.below(style.blocks * style.block_size + 2)
    1..=9 => rng.below(style.reach / style.block_size) * style.block_size
    else => rng.below(style.reach)
  }

  match rng.below(14) {
    0 => :size(path)
    1 => :read_at(path, 0, 3 * style.reach)
    2..=5 => :read_at(path, offset, count)
    6 => :write_file(path, bytes)
    7 | 8 => :append(path, bytes)
    9 => :resize(path, offset)
    else => :write_at(path, offset, bytes)
  }
}

fn random_path(edit rng: random.Rng, style: Style) -> Text {
  name = rng.below(if rng.below(2) == 0 { 2 } else { style.names })
  match rng.below(16) {
    0 => "/d"
    1 => "/d/e"
    2 => "/d/e/{name}"
    3 => "d//{name}"
    4 => ["", "/{name}", "/d/{name}/", "/d/0/{name}", "/d/..", "/x/./y"][rng.below(6)]
    else => "/d/{name}"
  }
}

fn random_top(edit rng: random.Rng, style: Style) -> Text {
  if rng.below(4) == 0 { "/" } else { random_path(edit rng, style) }
}

fn random_name(edit rng: random.Rng) -> Text { "v".repeat(rng.below(7)) }

// The Bank has to be a new volume of this size.
fn Pair.new(kind: RunKind, blocks: Int, block_size: Int) -> Pair {
  Pair { kind, plain: plain.Volume.new(blocks, block_size) }
}

// Abandons the runs that are still open.
fn Pair.finish(take self) {
  while not @runs.is_empty() { @abandon(0) }
  expect Bank.open_runs() == 0

  // None is left, but only a loop can finish a list of runs.
  for (fast, _) in take @runs { fast.abandon() }
}

// Draws the run and the arguments for a step, and takes it on both sides.
fn Pair.take_step(edit self, step: Step, edit rng: random.Rng, style: Style, noise: [u8]) {
  at = rng.below(@runs.size)
  match step {
    :abandon => @abandon(at)
    :commit => @commit(at)
    :call => @call(at, random_call(edit rng, style, noise))
    :keep => @keep(at, random_name(edit rng))
    :begin_at => @begin_at(random_name(edit rng))
    :release => @release(random_name(edit rng))
    :compare => @compare(random_name(edit rng), random_name(edit rng))
    :compare_to_latest => @compare(random_name(edit rng), none)
    :ask => @revised_since(at, random_name(edit rng), random_top(edit rng, style))
  }
}

// Returns the run's position.
fn Pair.begin(edit self) -> Int {
  @runs.push((@kind.begin(), @plain.begin()))
  @runs.size - 1
}

fn Pair.call(edit self, at: Int, call: Call) {
  edit run = @runs[at]
  outcome = outcome_of(() => :answered(make_either_call(edit run.0, call)))
  expect outcome == outcome_of(() => :answered(make_plain_call(edit @plain, run.1, call)))
  expect run.0.shadow_blocks() == (@plain.shadow_blocks(run.1) catch failure { panic("{failure}") })
  @compare_counts()
}

fn Pair.commit(edit self, at: Int) {
  (fast, slow) = @runs.remove(at)
  ending = fast.commit()
  expect ending == ending_of(() => @plain.commit(slow))
  if ending is :refused(_) { @conflicts += 1 }
  @compare_counts()
}

fn Pair.abandon(edit self, at: Int) {
  (fast, slow) = @runs.remove(at)
  fast.abandon()
  @plain.abandon(slow)
  @compare_counts()
}

fn Pair.keep(edit self, at: Int, name: Str) {
  edit run = @runs[at]
  expect run.0.keep(name) == outcome_of_change(() => @plain.keep(run.1, name))
  @compare_counts()
}

fn Pair.begin_at(edit self, name: Str) {
  slow = @plain.begin_at(name) catch error {
    expect outcome_of_change(() => _ = Bank.begin_at(name)) == :refused(error)
    return
  }

  @runs.push((@kind.begin_at(name), slow))
}

fn Pair.release(edit self, name: Str) {
  expect Bank.vintages() == @plain.vintages()
  outcome = outcome_of_change(() => Bank.release(name))
  expect outcome == outcome_of_change(() => @plain.release(name))
  @compare_counts()
}

fn Pair.compare(self, first: Str, second: Str?) {
  outcome = outcome_of(() => Outcome.of_differences(Bank.compare(first, second)))
  expect outcome == outcome_of(() => Outcome.of_differences(@plain.compare(first, second)))
}

fn Pair.revised_since(edit self, at: Int, name: Str, path: Str) {
  edit run = @runs[at]
  expect run.0.revised_since(name, path)
    == outcome_of(() => Outcome.of_differences(@plain.revised_since(run.1, name, path)))
  @compare_counts()
}

fn Pair.compare_counts(self) {
  expect Bank.free_blocks() == @plain.free_blocks()
  expect Bank.version() == @plain.version() and Bank.open_runs() == @plain.open_runs()
}

fn make_plain_call(edit volume: plain.Volume, run: plain.Run, call: Call) -> Answer {
  match call {
    :kind(path) => return :kind(volume.kind(run, path))
    :list(path) => return :entries(volume.list(run, path))
    :size(path) => return :size(volume.size(run, path))
    :read_at(path, offset, count) => return :bytes(volume.read_at(run, path, offset, count))
    :make_folder(path) => volume.make_folder(run, path)
    :remove(path) => volume.remove(run, path)
    :rename(old_path, new_path) => volume.rename(run, old_path, new_path)
    :write_file(path, bytes) => volume.write_file(run, path, bytes)
    :write_at(path, offset, bytes) => volume.write_at(run, path, offset, bytes)
    :append(path, bytes) => volume.append(run, path, bytes)
    :resize(path, size) => volume.resize(run, path, size)
  }

  :done
}
