// A plain model of the volume, which calls none of its code. A run copies the whole tree, notes
// each byte and name that it reads, and is played again on the latest tree when it commits.

import txfs { Changed, Difference, Entry, Kind, Reason }

// The size of the modeled volume, and so of its largest file.
pub const volume_bytes = 96

pub type Call =
  | kind(Text)
  | list(Text)
  | make_folder(Text)
  | remove(Text)
  | rename(Text, Text)
  | size(Text)
  | read_at(Text, Size, Size)
  | write_file(Text, List<u8>)
  | write_at(Text, Size, List<u8>)
  | append(Text, List<u8>)
  | resize(Text, Size)

pub type Answer =
  | done
  | kind(Kind?)
  | entries(List<Entry>)
  | size(Int)
  | bytes(List<u8>)
  | refused(Reason)

// Each call has a number, which marks the bytes that it writes and is the id of anything it makes.
type Byte { value: u8, call: Int }
type Item { kind: Kind, names: Map<Text, Int> = Map(), bytes: List<Byte> = [] }
type Items = Map<Int, Item>

// What a run did, and what it was told. A question has the vintage's tree, since that may be gone
// by the time that the run is played again.
type Step = call(Int, Call, Answer) | question(Items, Text, List<Difference>)

type Fact = name(Int, Text) | listing(Int) | size(Int) | byte(Int, Int)

pub type Model {
  items: Items = Map.of_pairs([(0, Item { kind: :folder })]),

  // The bytes and listings that each commit changed.
  commits: List<Set<Fact>> = [],

  // A vintage is a run that began on its version, and has been idle since.
  vintages: Map<Text, ModelRun> = Map(),
}

pub type ModelRun {
  pub readonly version: Int,
  snapshot: Items,
  items: Items,
  steps: List<Step> = [],
  facts_read: Set<Fact> = Set(),

  // The facts that the run has set for itself, and so can't learn from anyone else.
  own: Set<Fact> = Set(),
  vintage_names: List<Text> = [],
}

pub fn Model.new() -> Model { Model {} }

pub fn Model.version(self) -> Int { @commits.size }

pub fn Model.begin(self) -> ModelRun {
  ModelRun { version: @commits.size, snapshot: @items, items: @items }
}

pub fn ModelRun.call(edit self, number: Int, call: Call) -> Answer {
  answer = @answer(number, call) catch reason { Answer.refused(reason) }
  @steps.push(:call(number, call, answer))
  answer
}

// A call that found no room has read what it would have read, and has changed nothing.
pub fn ModelRun.call_without_room(edit self, call: Call) -> Answer {
  var trial = copy self
  answer = trial.call(-1, call)
  @facts_read = trial.facts_read
  answer
}

fn ModelRun.answer(edit self, number: Int, call: Call) -> Answer fails Reason {
  match call {
    :kind(path) => return :kind(@items[@find(path) catch _ { return :kind(none) }].kind)
    :list(path) => {
      folder = @find(path)
      if @items[folder].kind == :file { fail :not_a_folder }
      @note(:listing(folder))
      entries = @items[folder].names.map((name, id) => Entry { name, kind: @items[id].kind })
      return :entries(entries.sorted_by(entry => entry.name[..]))
    }
    :make_folder(path) => {
      (folder, name, found) = @locate(path)
      if found is not none { fail :exists }
      @items[number] = Item { kind: :folder }
      @items[folder].names[name] = number
    }
    :remove(path) => {
      (folder, name, found) = @locate(path)
      id = found else fail :missing
      if @items[id].kind == :folder { @note(:listing(id)) }
      if not @items[id].names.is_empty() { fail :not_empty }
      @items[folder].names.swap_remove(name)
      @items.swap_remove(id)
    }
    :rename(old_path, new_path) => {
      (old_folder, old_name, found) = @locate(old_path)
      id = found else fail :missing
      (new_folder, new_name, target) = @locate(new_path)
      if old_path == new_path { return :done }
      if new_path.starts_with("{old_path}/") { fail :inside_itself }
      if target is some(replaced) {
        if @items[id].kind == :folder or @items[replaced].kind == :folder { fail :exists }
        @items.swap_remove(replaced)
      }

      @items[old_folder].names.swap_remove(old_name)
      @items[new_folder].names[new_name] = id
    }
    :size(path) => return :size(@read_size(@find_file(path)))
    :read_at(path, offset, count) => {
      file = @find_file(path)
      var bytes = List<u8>()
      for at in offset..min(offset + count, volume_bytes) {
        @note(:byte(file, at))
        if @items[file].bytes.get(at) is some(byte) { bytes.push(byte.value) }
      }

      return :bytes(bytes)
    }
    :write_file(path, bytes) => {
      (folder, name, found) = @locate(path)
      if found is none {
        @items[number] = Item { kind: :file }
        @items[folder].names[name] = number
      }

      file = @find_file(path)
      @resize(number, file, 0)
      @write(number, file, 0, bytes)
    }
    :write_at(path, offset, bytes) => @write(number, @find_file(path), offset, bytes)
    :append(path, bytes) => {
      file = @find_file(path)
      @write(number, file, @read_size(file), bytes)
    }
    :resize(path, size) => @resize(number, @find_file(path), size)
  }

  :done
}

fn ModelRun.note(edit self, fact: Fact) {
  if not @own.has(fact) { @facts_read.add(fact) }
}

// Returns the folder of a path's last name, that name, and what has it.
fn ModelRun.locate(edit self, path: Str) -> (Int, Text, Int?) fails Reason {
  (parent, last) = path.cut_last('/')
  name: Text = last else panic("a path begins with a /")
  folder = @find(parent)
  if @items[folder].kind == :file { fail :not_a_folder }
  @note(:name(folder, name))
  (folder, name, @items[folder].names.get(name))
}

fn ModelRun.find(edit self, path: Str) -> Int fails Reason {
  if path == "" { 0 } else { @locate(path).2 else fail :missing }
}

fn ModelRun.find_file(edit self, path: Str) -> Int fails Reason {
  id = @find(path)
  if @items[id].kind == :folder { fail :not_a_file }
  id
}

fn ModelRun.read_size(edit self, file: Int) -> Int {
  @note(:size(file))
  @items[file].bytes.size
}

fn ModelRun.write(edit self, call: Int, file: Int, offset: Int, bytes: [u8]) fails Reason {
  if not bytes.is_empty() and offset + bytes.size > volume_bytes { fail :too_large }
  for at, value in bytes {
    @items[file].bytes.grow_to(offset + at + 1, Byte { value: 0, call })
    @items[file].bytes[offset + at] = Byte { value, call }
    @own.add(:byte(file, offset + at))
  }
}

fn ModelRun.resize(edit self, call: Int, file: Int, size: Int) {
  @items[file].bytes.truncate(size)
  @items[file].bytes.grow_to(size, Byte { value: 0, call })
  @own.add(:size(file))
  for at in size..volume_bytes { @own.add(:byte(file, at)) }
}

pub fn ModelRun.has_changes(self) -> Bool {
  @items != @snapshot or @own.keys().any(fact => fact is :byte(file, _) and @items.has(file))
}

fn Model.is_stale(self, run: ModelRun, fact: Fact) -> Bool {
  match fact {
    :name(folder, name) => lookup(run.snapshot, folder, name) != lookup(@items, folder, name)
    :size(file) => run.snapshot.get(file)?.bytes.size != @items.get(file)?.bytes.size
    :listing(_) | :byte(_, _) => @commits[run.version..].any(changed => changed.has(fact))
  }
}

fn lookup(items: Items, folder: Int, name: Str) -> Int? { (try items.get(folder)).names.get(name) }

pub fn Model.must_refuse(self, run: ModelRun) -> Bool {
  run.has_changes() and run.facts_read.any(fact => @is_stale(run, fact))
}

// Whether the run really read what a conflict names, and all of it has really changed.
pub fn Model.confirms(self, run: ModelRun, path: Str, changed: Changed) -> Bool {
  var start = ModelRun { version: 0, snapshot: run.snapshot, items: run.snapshot }
  facts: List<Fact> = match changed {
    :name => {
      (folder, name, _) = start.locate(path)
      [:name(folder, name)]
    }
    :listing => [:listing(start.find(path.trim_suffix("/")))]
    :size => [:size(start.find(path))]
    :bytes(low, high) => List.filled_by(high - low, n => Fact.byte(start.find(path), low + n))
    :vintage => []
  }

  not facts.is_empty() and facts.all(fact => run.facts_read.has(fact) and @is_stale(run, fact))
}

// Plays the run alone on the latest tree, and returns whether it got the same answers as it did
// among the others. That's the point of validating, and it's checked here without the rules above.
pub fn Model.commit(edit self, run: ModelRun) -> Bool {
  var alone = @begin()
  for step in run.steps {
    is_same = match step {
      :call(number, call, answer) => alone.call(number, call) == answer
      :question(vintage, path, answer) => alone.ask(vintage, path) == answer
    }

    if not is_same { return false }
  }

  var changed = Set<Fact>()
  for id, before in @items {
    after = alone.items.get(id) else continue
    if before.names != after.names { changed.add(:listing(id)) }
    for at in 0..max(before.bytes.size, after.bytes.size) {
      if before.bytes.get(at) != after.bytes.get(at) { changed.add(:byte(id, at)) }
    }
  }

  @items = alone.items
  @commits.push(changed)
  true
}

// Vintages

pub fn Model.ask_to_keep(self, edit run: ModelRun, name: Str) -> Answer {
  if name == "" { return :refused(:empty_name) }
  if @vintages.has(name) { return :refused(:name_in_use) }
  run.vintage_names.push(name)
  :done
}

pub fn Model.first_taken_name(self, run: ModelRun) -> Text? {
  run.vintage_names.first_where(name => @vintages.has(name))
}

// Call this once the run has committed.
pub fn Model.keep_vintages(edit self, run: ModelRun) {
  idle = if run.has_changes() {
    @begin()
  } else {
    ModelRun { version: run.version, snapshot: run.snapshot, items: run.snapshot }
  }

  for name in run.vintage_names { @vintages[name] = idle }
}

pub fn Model.begin_at(self, name: Str) -> ModelRun? { @vintages.get(name) }

pub fn Model.release(edit self, name: Str) -> Bool { @vintages.swap_remove(name) is not none }

// Returns each vintage's version and name.
pub fn Model.listing(self) -> List<(Int, Text)> {
  @vintages.map((name, idle) => (idle.version, copy name)).sorted()
}

pub fn Model.compare(self, first: Str, second: Str?) -> List<Difference>? {
  before = (try @vintages.get(first)).items
  differences(before, if second is some(name) { (try @vintages.get(name)).items } else { @items })
}

pub fn Model.revised_since(self, edit run: ModelRun, name: Str, path: Str) -> List<Difference>? {
  run.ask((try @vintages.get(name)).items, path)
}

fn ModelRun.ask(edit self, vintage: Items, path: Str) -> List<Difference> {
  answer = differences(vintage, @items).filter(each => is_within(each.path, path))
  @steps.push(:question(vintage, path, answer))

  _ = @find(path) catch _ { return answer }
  before = paths_in(vintage, 0, "")
  for seen in (paths_in(@items, 0, "").keys() + [""]).filter(each => is_within(each, path)) {
    id = @find(seen) catch _ { panic("it was just listed") }
    if @items[id].kind == :folder {
      @note(:listing(id))
    } else if before.get(seen)?.kind == :file {
      for at in 0..volume_bytes {
        @note(:byte(id, at))
        if answer.has(Difference { path: seen, revision: :changed(at) }) { break }
      }
    }
  }

  answer
}

fn is_within(path: Str, top: Str) -> Bool { path == top or path.starts_with("{top}/") }

fn differences(first: Items, second: Items) -> List<Difference> {
  (before, after) = (paths_in(first, 0, ""), paths_in(second, 0, ""))
  var found = List<Difference>()
  for path in Set.of(before.keys() + after.keys()).keys().sorted() {
    if before.get(path) is some(was) and after.get(path) is some(now) and was.kind == now.kind {
      for at in 0..volume_bytes {
        if was.bytes.get(at)?.value == now.bytes.get(at)?.value { continue }
        found.push(Difference { path, revision: :changed(at) })
        break
      }
    } else {
      if before.get(path) is some(was) {
        found.push(Difference { path, revision: :removed(was.kind) })
      }

      if after.get(path) is some(now) {
        found.push(Difference { path, revision: :added(now.kind) })
      }
    }
  }

  found
}

fn paths_in(items: Items, folder: Int, folder_path: Str) -> Map<Text, Item> {
  var found = Map<Text, Item>()
  for name, id in items[folder].names {
    found["{folder_path}/{name}"] = items[id]
    for path, item in paths_in(items, id, "{folder_path}/{name}") { found[path] = item }
  }

  found
}
