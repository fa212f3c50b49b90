// A run's private view: a snapshot of the tree, what the run has read of it, and the run's changes.

part commit, files, listing, proofs/staleness

import ./changes { Changes }
import ./contents { Contents, Version }
import ./draft { Draft, could_be_held }
import ./failures { Changed, Conflict, Error, RunEnded }
import ./lookups { Lookups }
import ./names { Id, Name, Names, Node }
import ./reads { Read, Reads }
import ./space { Retired }
import ./store { Store }
import ./tree { Tree, keeps_marks, root }

// The folders and the files that the run makes are numbered -1, -2 and so on, until it commits.
pub type View {
  pub readonly snapshot: Frozen<Tree>,

  // Every name that the run has looked up, by folder, including those that weren't there. A name is
  // always looked up before it's changed.
  names: Lookups<Binding> = Lookups.new(),
  folders: Map<Id, FolderDraft> = Map(),
  files: Map<Id, Draft> = Map(),

  // These know each file by its position in `files`. `paths` is a cache, with every key in group 0.
  reads: Reads = Reads.new(),
  paths: Lookups<Int> = Lookups.new(),
  last_path: Int = 0,
  new_folders: Size = 0,
  new_files: Size = 0,
  pub readonly shadow_blocks: Int = 0,

  // The vintages that a commit is to keep, in the order in which they were first asked for.
  pub readonly vintage_names: Set<Text> = Set(),
}
  // The count is of the blocks that the run's files really have.
  claim @shadow_blocks == @files.values().sum(draft => draft.shadow_count())
  claim every file, draft in @files {
    draft.file == file <= @snapshot.last_file and draft.is_valid(@snapshot.layout)
  }

  // What the run has noted of a name is what the snapshot says.
  claim every at in 0..@names.count() {
    @folders.has(@names.group_at(at))
      and @names.value_at(at).before
        == @snapshot.node_named(@names.group_at(at), @names.spelling_at(at))
  }

  // No call changes the version that a run sees, or forgets anything that it has read.
  claim every method { identical(@snapshot, old @snapshot) and @remembers(old self) }

// One folder as one run has it.
type FolderDraft {
  // What the run has read, besides the names that it has looked up.
  is_listed: Bool = false,

  // What the run has changed. `bound` has the position in `names` of each name that the run has set
  // here, even if it set it back.
  bound: List<Int> = [],
  is_removed: Bool = false,

  // This only saves time.
  listing: Listing = Listing {},
}

// What a name means in the snapshot, and what it means to the run now.
type Binding {
  before: Node?,
  now: Node?,

  // Whether it's in its folder's `bound`.
  is_bound: Bool = false,

  // This is the Listing's own mark, for a name that it has found gone and that hasn't been set
  // since.
  is_dropped: Bool = false,
}

// The last name of a path: its position in `names`, and what it means to the run now.
type Location { at: Int, node: Node? }

pub type Kind = file | folder
pub data Entry { name: Text, kind: Kind }

// What the run has read, and so depends on

pub spec fn View.has_looked_up(self, folder: Id, name: Str) -> Bool {
  any at in 0..@names.count() { @names.has_key_at(at, folder, name) }
}

pub spec fn View.has_listed(self, folder: Id) -> Bool {
  @folders.get(folder) is some(draft) and draft.is_listed
}

pub spec fn View.has_read_size(self, file: Id) -> Bool {
  @files.get(file) is some(draft) and draft.is_size_read
}

pub spec fn View.has_read_byte(self, file: Id, offset: Int) -> Bool {
  @files.position(file) is some(at) and @reads.has(at, offset)
}

spec fn View.remembers(self, was: View) -> Bool {
  (every at in 0..was.names.count() {
    @names.has_key_at(at, was.names.group_at(at), was.names.spelling_at(at))
  })
    and (every folder: Id { @has_listed(folder) or not was.has_listed(folder) })
    and (every file: Id { @has_read_size(file) or not was.has_read_size(file) })
    and (every file: Id {
      not was.files.has(file) or @files.position(file) == was.files.position(file)
    })
    and every at: Int {
      every offset: Int { @reads.has(at, offset) or not was.reads.has(at, offset) }
    }
}

// Whether a commit will take the file away. One that only lost its name would keep its blocks for
// good.
spec fn View.has_removed(self, file: Id) -> Bool {
  @files.get(file) is some(draft) and draft.is_removed
}

// Calls

// The snapshot is the latest version or a vintage.
pub fn View.open(edit store: Store, take snapshot: Frozen<Tree>) -> View {
  store.space.add_hold(snapshot.version)
  View { snapshot }
}

pub fn View.keep(edit self, name: Str) { @vintage_names.add(name) }

pub fn View.kind(edit self, path: Str) -> Kind? { kind_of(try @node_at(path)) }

pub fn View.node_at(edit self, path: Str) -> Node? {
  node = @find(path) catch Error { reason: :missing | :not_a_folder, .. } { return none }
  node
}

pub fn View.list(edit self, path: Str) -> List<Entry> {
  claim if succeeds {
    last View.find returned found and found is :folder(id) and @has_listed(id)
  }

  :folder(folder) = @find(path) else fail Error { path, reason: :not_a_folder }
  @entries_in(folder)
}

// Lists a folder that the run has reached, and looks up each of its names, in order. A conflict
// further down needs those lookups to find its path.
pub fn View.children(edit self, folder: Id) -> List<(Text, Node)> {
  claim @has_listed(folder) and every child in result { @has_looked_up(folder, child.0) }

  var found = List<(Text, Node)>()
  for entry in take @entries_in(folder) {
    node = @look_up(folder, entry.name).node else panic("it was just listed")
    found.push((entry.name, node))
  }

  found
}

fn View.entries_in(edit self, folder: Id) -> List<Entry> {
  claim @has_listed(folder)

  edit draft = @folders.get_or_insert(folder, FolderDraft {})
  draft.is_listed = true
  draft.listing.catch_up(@snapshot.names(folder), draft.bound, edit @names)
  draft.listing.entries(@snapshot.names(folder), @names)
}

pub fn View.make_folder(edit self, path: Str) {
  location = @locate(path) else fail Error { path, reason: :exists }
  if location.node is not none { fail Error { path, reason: :exists } }
  @new_folders += 1
  @bind(location, :folder(-@new_folders))
}

pub fn View.remove(edit self, path: Str, charge: fn(Int) -> Bool fails RunEnded) {
  claim if succeeds and last View.locate returned some(found) and found.node is some(:folder(id)) {
    @has_listed(id)
  }

  claim if succeeds and last View.locate returned some(found) and found.node is some(:file(id)) {
    @has_removed(id)
  }

  location = @locate(path) else fail Error { path, reason: :is_root }
  match location.node else fail Error { path, reason: :missing } {
    :file(file) => @remove_file(file, charge)
    :folder(folder) => {
      if not @is_empty(folder) { fail Error { path, reason: :not_empty } }
      @folders[folder].is_removed = true
    }
  }

  @bind(location, none)
}

pub fn View.rename(
  edit self,
  old_path: Str,
  new_path: Str,
  charge: fn(Int) -> Bool fails RunEnded,
) {
  // The file at the new path is either the one that's moved, or is removed.
  claim if succeeds and last View.locate returned some(found) and found.node is some(:file(id)) {
    View.bind never called or @has_removed(id)
  }

  source = @locate(old_path) else fail Error { path: old_path, reason: :is_root }
  node = source.node else fail Error { path: old_path, reason: :missing }
  target = @locate(new_path) else fail Error { path: new_path, reason: :exists }
  if target.node == node { return }

  // The run has read every name on the new path, so no other run can move it inside the old one.
  if is_inside(new_path, old_path) { fail Error { path: new_path, reason: :inside_itself } }
  match (node, target.node) {
    (_, none) => {}
    (:file(_), some(:file(replaced))) => @remove_file(replaced, charge)
    else => fail Error { path: new_path, reason: :exists }
  }

  @bind(source, none)
  @bind(target, node)
}

// This counts as listing the folder, or a run could remove it from under another's new file.
fn View.is_empty(edit self, folder: Id) -> Bool {
  claim @has_listed(folder)

  edit draft = @folders.get_or_insert(folder, FolderDraft {})
  draft.is_listed = true
  draft.listing.is_empty(@snapshot.names(folder))
}

pub fn kind_of(node: Node) -> Kind {
  match node {
    :file(_) => :file
    :folder(_) => :folder
  }
}

// Paths

fn is_inside(path: Str, folder: Str) -> Bool {
  inner = path.split('/').filter(name => not name.is_empty())
  outer = folder.split('/').filter(name => not name.is_empty())
  inner.size > outer.size and inner[..outer.size] == outer
}

fn View.find(edit self, path: Str) -> Node {
  location = @locate(path) else return :folder(root)
  location.node else fail Error { path, reason: :missing }
}

// Follows a path to its last name, which needn't exist. Returns none for the root.
fn View.locate(edit self, path: Str) -> Location? {
  if path.split('/').any(name => name == "." or name == "..") {
    fail Error { path, reason: :bad_path }
  }

  var location: Location? = none
  for name in path.split('/') {
    if name.is_empty() { continue }

    var folder = root
    if location is some(parent) {
      node = parent.node else fail Error { path, reason: :missing }
      :folder(id) = node else fail Error { path, reason: :not_a_folder }
      folder = id
    }

    location = @look_up(folder, name)
  }

  location
}

fn View.look_up(edit self, folder: Id, text: Str) -> Location {
  claim @names.has_key_at(result.at, folder, text) and result.node == @names.value_at(result.at).now

  name = Name.new(text)
  if @names.position(folder, name) is some(at) {
    return Location { at, node: @names.value_at(at).now }
  }

  _ = @folders.position_or_insert(folder, FolderDraft {})
  node = @snapshot.node_at(folder, name)
  Location { at: @names.add(folder, name, Binding { before: node, now: node }), node }
}

// Sets what a name means to the run.
fn View.bind(edit self, location: Location, node: Node?) {
  // Only a name that meant something can be on a cached path.
  if location.node is not none { @paths = Lookups.new() }

  edit draft = @folders[@names.group_at(location.at)]
  edit binding = @names.value_at(location.at)
  draft.listing.note_change(location.at, edit binding, node)
  if not binding.is_bound { draft.bound.push(location.at) }
  binding.is_bound = true
  binding.now = node
}
