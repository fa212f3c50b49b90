import random
import txfs { Conflict, Error, Revision, Run, Volume }
import ./drawn { Scope, Step, draw_step, make_call }
import ./either_run { Bank }
import ./model { Answer, Call, Model, ModelRun, volume_bytes }

// The model of the Bank's volume, and each open run with its model.
type Trial {
  model: Model = Model.new(),
  runs: List<(Run, ModelRun)> = [],
  rng: random.Rng,
  outcomes: Set<Text> = Set(),
}

// Large blocks make runs share them, and fill the volume.
test "overlapping runs agree with the model" (seed: u32, size: u8) {
  _ = play(seed, [1, 3, 4, 8, 16][size % 5], :files)
}

test "the random runs reach every way that a commit can end, and a full volume" {
  var outcomes = Set<Text>()
  for seed in 0..12 { outcomes.add_all(play(seed, [4, 16][seed % 2], :files)) }
  expect outcomes
    == Set<Text>.of(["read", "alone", "merged", "name", "listing", "size", "bytes", "full"])
}

test "runs that keep, use and release vintages agree with the model" (seed: u32, size: u8) {
  _ = play(seed, [1, 3, 4, 8, 16][size % 5], :vintages)
}

test "the random runs reach a taken name, a release that frees blocks, and each kind of revision" {
  var outcomes = Set<Text>()
  for seed in 0..12 { outcomes.add_all(play(seed, [4, 16][seed % 2], :vintages)) }

  expect outcomes.has_all(Set<Text>.of(["vintage", "freed", "added", "removed", "changed"]))
}

test "runs that ask what was revised agree with the model" (seed: u32, size: u8) {
  _ = play(seed, [1, 3, 4, 8, 16][size % 5], :questions)
}

test "the random runs are told of each kind of revision, and of none" {
  var outcomes = Set<Text>()
  for seed in 0..12 { outcomes.add_all(play(seed, [4, 16][seed % 2], :questions)) }

  expect ["added", "removed", "changed", "nothing"].all(told => outcomes.has("told {told}"))
}

const vintage_names: List<Text> = ["", "a", "b", "/a", "B"]

const weights: List<(Step, Int)> = [
  (:abandon, 1),
  (:commit, 5),
  (:call, 18),
  (:keep, 3),
  (:begin_at, 2),
  (:release, 1),
  (:compare, 1),
  (:compare_to_latest, 1),
  (:ask, 8),
]

// Returns the outcomes that the trial reached.
fn play(seed: Int, block_size: Int, scope: Scope) -> Set<Text> {
  blocks = volume_bytes / block_size
  with Bank = Volume.new(blocks, block_size) {
    var trial = Trial { rng: random.new(seed) }

    // Some trials leave the names alone, or few of their runs would get as far as comparing bytes.
    names_in_ten = [0, 1, 4, 7][trial.rng.below(4)]
    for number in 1..400 {
      if trial.runs.is_empty() or (trial.runs.size < 5 and trial.rng.below(5) == 0) {
        trial.runs.push((Bank.begin(), trial.model.begin()))
      }

      at = trial.rng.below(trial.runs.size)
      match draw_step(edit trial.rng, weights, scope) {
        :abandon => trial.end(at, is_commit: false)
        :commit => trial.end(at, is_commit: true)
        :call => trial.call(at, number, random_call(edit trial.rng, names_in_ten), block_size)
        :keep => trial.keep(at, trial.random_name())
        :begin_at => trial.begin_at(trial.random_name())
        :release => trial.release(trial.random_name())
        :compare => trial.compare(trial.random_name(), trial.random_name())
        :compare_to_latest => trial.compare(trial.random_name(), none)
        :ask => trial.revised_since(at, trial.random_name())
      }

      expect Bank.vintages().map(each => (each.version, copy each.name)) == trial.model.listing()
    }

    while not trial.runs.is_empty() { trial.end(0, is_commit: true) }
    for name in vintage_names { trial.release(name) }
    trial.runs.push((Bank.begin(), trial.model.begin()))
    trial.check_and_remove_all("", block_size)
    trial.end(0, is_commit: true)
    expect Bank.free_blocks() == blocks and Bank.open_runs() == 0
    trial.outcomes
  }
}

fn random_call(edit rng: random.Rng, names_in_ten: Int) -> Call {
  path = random_path(edit rng)
  if rng.below(10) < names_in_ten {
    return match rng.below(9) {
      0 => :kind(path)
      1..=3 => :list(["", "", "/d", path][rng.below(4)])
      4 | 5 => :make_folder(["/d", "/d", "/d/e", path][rng.below(4)])
      6 => :remove(path)
      else => :rename(path, random_path(edit rng))
    }
  }

  bytes = List.filled_by(rng.below(8), _ => u8(1 + rng.below(255)))
  offset = rng.below(if rng.below(20) == 0 { volume_bytes } else { 14 })
  match rng.below(12) {
    0 => :size(path)
    1 => :read_at(path, 0, Size.largest())
    2..=4 => :read_at(path, offset, rng.below(6))
    5 => :write_file(path, bytes)
    6 => :append(path, bytes)
    7 => :resize(path, offset)
    else => :write_at(path, offset, bytes)
  }
}

fn random_path(edit rng: random.Rng) -> Text {
  paths: List<Text> = ["/a", "/a", "/a", "/a", "/b", "/b", "/d", "/d/a", "/d/e", "/d/e/a", "/b/a"]
  paths[rng.below(paths.size)]
}

fn Trial.call(edit self, at: Int, number: Int, call: Call, block_size: Int) -> ignorable Answer {
  run = @runs[at].0
  free = Bank.free_blocks()
  shadows = Bank.shadow_blocks(run)
  answer = make_call(run, call) catch Error(error) { Answer.refused(error.reason) }
  if answer == :refused(:full) {
    // No call here has more than 7 bytes.
    expect @runs[at].1.call_without_room(call) == :done and free < 6.ceil_div(block_size) + 1
    @outcomes.add("full")
  } else {
    expect answer == @runs[at].1.call(number, call)
  }

  expect Bank.free_blocks() + Bank.shadow_blocks(run) == free + shadows
  if answer is :refused(_) { expect Bank.free_blocks() == free }
  answer
}

fn Trial.end(edit self, at: Int, is_commit: Bool) {
  (run, modeled) = @runs.remove(at)
  free_without_it = Bank.free_blocks() + Bank.shadow_blocks(run)
  is_last_on_old_version = modeled.version < @model.version()
    and not @runs.any(((_, other)) => other.version == modeled.version)
    and not @model.listing().any(((version, _)) => version == modeled.version)

  if not is_commit {
    Bank.abandon(run)
  } else if @model.must_refuse(modeled) {
    conflict = refusal(run)
    expect conflict is some(named) and @model.confirms(modeled, named.path, named.changed)
    @outcomes.add("{conflict?.changed else panic("expected above")}".trim_chars(not_letters))
  } else if @model.first_taken_name(modeled) is some(name) {
    expect refusal(run) == Conflict { path: name, changed: :vintage }
    @outcomes.add("vintage")
  } else if modeled.has_changes() {
    @outcomes.add(if modeled.version == @model.version() { "alone" } else { "merged" })
    expect @model.commit(modeled)
    expect Bank.commit(run) == @model.version()
    @model.keep_vintages(modeled)
    return
  } else {
    @outcomes.add("read")
    expect Bank.commit(run) == modeled.version
    @model.keep_vintages(modeled)
  }

  // The last run on an old version also frees the blocks that were kept for it.
  expect Bank.free_blocks() == free_without_it
    or (is_last_on_old_version and Bank.free_blocks() > free_without_it)

  expect Bank.version() == @model.version()
}

fn Trial.random_name(edit self) -> Text { vintage_names[@rng.below(vintage_names.size)] }

fn Trial.keep(edit self, at: Int, name: Str) {
  expected = @model.ask_to_keep(edit @runs[at].1, name)
  Bank.keep(@runs[at].0, name) catch Error(error) {
    expect expected == :refused(error.reason)
    return
  }

  expect expected == :done
}

fn Trial.begin_at(edit self, name: Str) {
  if @model.begin_at(name) is some(modeled) {
    @runs.push((Bank.begin_at(name), modeled))
  } else {
    expect Bank.begin_at(name) fails Error { reason: :no_vintage, .. }
  }
}

fn Trial.release(edit self, name: Str) {
  free = Bank.free_blocks()
  listed = Bank.vintages().sum(vintage => if vintage.name == name { vintage.blocks } else { 0 })
  if @model.release(name) {
    Bank.release(name)
  } else {
    expect Bank.release(name) fails Error { reason: :no_vintage, .. }
  }

  expect Bank.free_blocks() == free + listed
  if listed > 0 { @outcomes.add("freed") }
}

fn Trial.compare(edit self, first: Str, second: Str?) {
  expected = @model.compare(first, second) else {
    expect Bank.compare(first, second) fails Error { reason: :no_vintage, .. }
    return
  }

  expect Bank.compare(first, second) == expected
  for difference in expected { @outcomes.add(name_of(difference.revision)) }
}

fn Trial.revised_since(edit self, at: Int, name: Str) {
  path: Text = if @rng.below(5) == 0 { "" } else { random_path(edit @rng) }
  (run, free) = (@runs[at].0, Bank.free_blocks())
  expected = @model.revised_since(edit @runs[at].1, name, path) else {
    expect Bank.revised_since(run, name, path) fails Error { reason: :no_vintage, .. }
    return
  }

  expect Bank.revised_since(run, name, path) == expected and Bank.free_blocks() == free
  if expected.is_empty() { @outcomes.add("told nothing") }
  for difference in expected { @outcomes.add("told {name_of(difference.revision)}") }
}

fn name_of(revision: Revision) -> Text { "{revision}".cut('(').0.trim_chars(not_letters) }

const not_letters = ascii_set_where(c => c is not 'a'..='z')

fn refusal(run: Run) -> Conflict? {
  _ = Bank.commit(run) catch Conflict(conflict) { return conflict }
  none
}

fn Trial.check_and_remove_all(edit self, folder: Text, block_size: Int) {
  :entries(entries) = @call(0, -1, :list(folder), block_size) else panic("it's a folder")
  for entry in entries {
    path = "{folder}/{entry.name}"
    match entry.kind {
      :folder => @check_and_remove_all(path, block_size)
      :file => @call(0, -1, :read_at(path, 0, Size.largest()), block_size)
    }

    @call(0, -1, :remove(path), block_size)
  }
}
