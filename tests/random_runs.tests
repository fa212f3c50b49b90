import random
import txfs { Conflict, Error, Revision, Run, Volume }
import ./model { Answer, Call, Model, ModelRun, volume_bytes }

type Trial {
  volume: Volume,
  model: Model = Model.new(),
  runs: List<(Run, ModelRun)> = [],
  rng: random.Rng,
  outcomes: Set<Text> = Set(),
}

// Large blocks make runs share them, and fill the volume.
test "overlapping runs agree with the model" (seed: u32, size: u8) {
  _ = play(seed, [1, 3, 4, 8, 16][size % 5])
}

test "the random runs reach every way that a commit can end, and a full volume" {
  var outcomes = Set<Text>()
  for seed in 0..12 { outcomes.add_all(play(seed, [4, 16][seed % 2])) }
  expect outcomes
    == Set<Text>.of(["read", "alone", "merged", "name", "listing", "size", "bytes", "full"])
}

test "runs that keep, use and release vintages agree with the model" (seed: u32, size: u8) {
  _ = play(seed, [1, 3, 4, 8, 16][size % 5], has_vintages: true)
}

test "the random runs reach a taken name, a release that frees blocks, and each kind of revision" {
  var outcomes = Set<Text>()
  for seed in 0..12 {
    outcomes.add_all(play(seed, [4, 16][seed % 2], has_vintages: true))
  }

  expect outcomes.has_all(Set<Text>.of(["vintage", "freed", "added", "removed", "changed"]))
}

test "runs that ask what was revised agree with the model" (seed: u32, size: u8) {
  _ = play(seed, [1, 3, 4, 8, 16][size % 5], has_vintages: true, has_questions: true)
}

test "the random runs are told of each kind of revision, and of none" {
  var outcomes = Set<Text>()
  for seed in 0..12 {
    outcomes.add_all(play(seed, [4, 16][seed % 2], has_vintages: true, has_questions: true))
  }

  expect ["added", "removed", "changed", "nothing"].all(told => outcomes.has("told {told}"))
}

const vintage_names: List<Text> = ["", "a", "b", "/a", "B"]

fn play(
  seed: Int,
  block_size: Int,
  has_vintages: Bool = false,
  has_questions: Bool = false,
) -> Set<Text> {
  blocks = volume_bytes / block_size
  var trial = Trial { volume: Volume.new(blocks, block_size), rng: random.new(seed) }

  // Some trials leave the names alone, or few of their runs would get as far as comparing bytes.
  names_in_ten = [0, 1, 4, 7][trial.rng.below(4)]
  for number in 1..400 {
    if trial.runs.is_empty() or (trial.runs.size < 5 and trial.rng.below(5) == 0) {
      trial.runs.push((trial.volume.begin(), trial.model.begin()))
    }

    at = trial.rng.below(trial.runs.size)
    match trial.rng.below(if has_questions { 40 } else if has_vintages { 32 } else { 24 }) {
      32..=39 => trial.revised_since(at, trial.random_name())
      24..=26 => trial.keep(at, trial.random_name())
      27 | 28 => trial.begin_at(trial.random_name())
      29 => trial.release(trial.random_name())
      30 => trial.compare(trial.random_name(), trial.random_name())
      31 => trial.compare(trial.random_name(), none)
      0 => trial.end(at, is_commit: false)
      1..=5 => trial.end(at, is_commit: true)
      else => trial.call(at, number, random_call(edit trial.rng, names_in_ten), block_size)
    }

    expect trial.volume.vintages().map(each => (each.version, copy each.name))
      == trial.model.listing()
  }

  while not trial.runs.is_empty() { trial.end(0, is_commit: true) }
  for name in vintage_names { trial.release(name) }
  trial.runs.push((trial.volume.begin(), trial.model.begin()))
  trial.check_and_remove_all("", block_size)
  trial.end(0, is_commit: true)
  expect trial.volume.free_blocks() == blocks and trial.volume.open_runs() == 0
  trial.outcomes
}

fn random_call(edit rng: random.Rng, names_in_ten: Int) -> Call {
  path = random_path(edit rng)
  if rng.below(10) < names_in_ten {
    return match rng.below(9) {
      0 => :kind(path)
      1..=3 => :list(["", "", "/d", path][rng.below(4)])
      4 | 5 => :make_folder(["/d", "/d", "/d/e", path][rng.below(4)])
      6 => :remove(path)
      else => :rename(path, random_path(edit rng))
    }
  }

  bytes = List.filled_by(rng.below(8), _ => u8(1 + rng.below(255)))
  offset = rng.below(if rng.below(20) == 0 { volume_bytes } else { 14 })
  match rng.below(12) {
    0 => :size(path)
    1 => :read_at(path, 0, Size.largest())
    2..=4 => :read_at(path, offset, rng.below(6))
    5 => :write_file(path, bytes)
    6 => :append(path, bytes)
    7 => :resize(path, offset)
    else => :write_at(path, offset, bytes)
  }
}

fn random_path(edit rng: random.Rng) -> Text {
  paths: List<Text> = ["/a", "/a", "/a", "/a", "/b", "/b", "/d", "/d/a", "/d/e", "/d/e/a", "/b/a"]
  paths[rng.below(paths.size)]
}

fn Trial.call(edit self, at: Int, number: Int, call: Call, block_size: Int) -> ignorable Answer {
  run = @runs[at].0
  free = @volume.free_blocks()
  shadows = @volume.shadow_blocks(run)
  answer = make_call(edit @volume, run, call) catch Error(error) { Answer.refused(error.reason) }
  if answer == :refused(:full) {
    // No call here has more than 7 bytes.
    expect @runs[at].1.call_without_room(call) == :done and free < 6.ceil_div(block_size) + 1
    @outcomes.add("full")
  } else {
    expect answer == @runs[at].1.call(number, call)
  }

  expect @volume.free_blocks() + @volume.shadow_blocks(run) == free + shadows
  if answer is :refused(_) { expect @volume.free_blocks() == free }
  answer
}

fn make_call(edit volume: Volume, run: Run, call: Call) -> Answer {
  match call {
    :kind(path) => return :kind(volume.kind(run, path))
    :list(path) => return :entries(volume.list(run, path))
    :size(path) => return :size(volume.size(run, path))
    :read_at(path, offset, count) => return :bytes(volume.read_at(run, path, offset, count))
    :make_folder(path) => volume.make_folder(run, path)
    :remove(path) => volume.remove(run, path)
    :rename(old_path, new_path) => volume.rename(run, old_path, new_path)
    :write_file(path, bytes) => volume.write_file(run, path, bytes)
    :write_at(path, offset, bytes) => volume.write_at(run, path, offset, bytes)
    :append(path, bytes) => volume.append(run, path, bytes)
    :resize(path, size) => volume.resize(run, path, size)
  }

  :done
}

fn Trial.end(edit self, at: Int, is_commit: Bool) {
  (run, modeled) = @runs.remove(at)
  free_without_it = @volume.free_blocks() + @volume.shadow_blocks(run)
  is_last_on_old_version = modeled.version < @model.version()
    and not @runs.any(((_, other)) => other.version == modeled.version)
    and not @model.listing().any(((version, _)) => version == modeled.version)

  if not is_commit {
    @volume.abandon(run)
  } else if @model.must_refuse(modeled) {
    conflict = refusal(edit @volume, run)
    expect conflict is some(named) and @model.confirms(modeled, named.path, named.changed)
    @outcomes.add("{conflict?.changed else panic("expected above")}".trim_chars(not_letters))
  } else if @model.first_taken_name(modeled) is some(name) {
    expect refusal(edit @volume, run) == Conflict { path: name, changed: :vintage }
    @outcomes.add("vintage")
  } else if modeled.has_changes() {
    @outcomes.add(if modeled.version == @model.version() { "alone" } else { "merged" })
    expect @model.commit(modeled)
    expect @volume.commit(run) == @model.version()
    @model.keep_vintages(modeled)
    return
  } else {
    @outcomes.add("read")
    expect @volume.commit(run) == modeled.version
    @model.keep_vintages(modeled)
  }

  // The last run on an old version also frees the blocks that were kept for it.
  expect @volume.free_blocks() == free_without_it
    or (is_last_on_old_version and @volume.free_blocks() > free_without_it)

  expect @volume.version() == @model.version()
}

fn Trial.random_name(edit self) -> Text { vintage_names[@rng.below(vintage_names.size)] }

fn Trial.keep(edit self, at: Int, name: Str) {
  expected = @model.ask_to_keep(edit @runs[at].1, name)
  @volume.keep(@runs[at].0, name) catch Error(error) {
    expect expected == :refused(error.reason)
    return
  }

  expect expected == :done
}

fn Trial.begin_at(edit self, name: Str) {
  if @model.begin_at(name) is some(modeled) {
    @runs.push((@volume.begin_at(name), modeled))
  } else {
    expect @volume.begin_at(name) fails Error { reason: :no_vintage, .. }
  }
}

fn Trial.release(edit self, name: Str) {
  free = @volume.free_blocks()
  listed = @volume.vintages().sum(vintage => if vintage.name == name { vintage.blocks } else { 0 })
  if @model.release(name) {
    @volume.release(name)
  } else {
    expect @volume.release(name) fails Error { reason: :no_vintage, .. }
  }

  expect @volume.free_blocks() == free + listed
  if listed > 0 { @outcomes.add("freed") }
}

fn Trial.compare(edit self, first: Str, second: Str?) {
  expected = @model.compare(first, second) else {
    expect @volume.compare(first, second) fails Error { reason: :no_vintage, .. }
    return
  }

  expect @volume.compare(first, second) == expected
  for difference in expected { @outcomes.add(name_of(difference.revision)) }
}

fn Trial.revised_since(edit self, at: Int, name: Str) {
  path: Text = if @rng.below(5) == 0 { "" } else { random_path(edit @rng) }
  (run, free) = (@runs[at].0, @volume.free_blocks())
  expected = @model.revised_since(edit @runs[at].1, name, path) else {
    expect @volume.revised_since(run, name, path) fails Error { reason: :no_vintage, .. }
    return
  }

  expect @volume.revised_since(run, name, path) == expected and @volume.free_blocks() == free
  if expected.is_empty() { @outcomes.add("told nothing") }
  for difference in expected { @outcomes.add("told {name_of(difference.revision)}") }
}

fn name_of(revision: Revision) -> Text { "{revision}".cut('(').0.trim_chars(not_letters) }

const not_letters = ascii_set_where(c => c is not 'a'..='z')

fn refusal(edit volume: Volume, run: Run) -> Conflict? {
  _ = volume.commit(run) catch Conflict(conflict) { return conflict }
  none
}

fn Trial.check_and_remove_all(edit self, folder: Text, block_size: Int) {
  :entries(entries) = @call(0, -1, :list(folder), block_size) else panic("it's a folder")
  for entry in entries {
    path = "{folder}/{entry.name}"
    match entry.kind {
      :folder => @check_and_remove_all(path, block_size)
      :file => @call(0, -1, :read_at(path, 0, Size.largest()), block_size)
    }

    @call(0, -1, :remove(path), block_size)
  }
}
