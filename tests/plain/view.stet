// A run's private view: a snapshot of the tree, what the run has read of it, and the run's changes.

part commit, files

import txfs { Entry, Kind }
import ./draft { Draft }
import ../../core/failures { Changed, Conflict, Error }
import ./tree { Id, Node, Tree, root }
import ./versions { Version }

pub type View {
  pub readonly snapshot: Version,
  pub vintage_names: List<Text> = [],
  folders: Map<Id, FolderDraft> = Map(),
  files: Map<Id, Draft> = Map(),
}

// `names` has every name that the run has looked up, including those that weren't there. A name is
// always looked up before it's changed.
type FolderDraft {
  names: Map<Text, Binding> = Map(),
  is_listed: Bool = false,
  is_removed: Bool = false,
}

// What a name means in the snapshot, and what it means to the run now.
type Binding { before: Node?, now: Node? }

// The last name of a path, the folder that it's in, and what it means to the run now.
type Location { folder: Id, name: Str, node: Node? }

pub fn View.open(edit tree: Tree, snapshot: Version) -> View {
  tree.open_snapshot(snapshot)
  View { snapshot }
}

pub fn View.kind(edit self, tree: Tree, path: Str) -> Kind? {
  node = @find(tree, path) catch Error { reason: :missing | :not_a_folder, .. } { return none }
  kind_of(node)
}

pub fn View.list(edit self, tree: Tree, path: Str) -> List<Entry> {
  :folder(folder) = @find(tree, path) else fail Error { path, reason: :not_a_folder }
  edit draft = @folders.get_or_insert(folder, FolderDraft {})
  draft.is_listed = true

  var entries = List<Entry>()
  tree.each_name(folder, @snapshot, (name, node) => {
    if not draft.names.has(name) { entries.push(Entry { name, kind: kind_of(node) }) }
  })

  for name, binding in draft.names {
    if binding.now is some(node) { entries.push(Entry { name, kind: kind_of(node) }) }
  }

  entries.sort_by(entry => entry.name[..])
  entries
}

pub fn View.make_folder(edit self, edit tree: Tree, path: Str) {
  location = @locate(tree, path) else fail Error { path, reason: :exists }
  if location.node is not none { fail Error { path, reason: :exists } }
  @bind(location, :folder(tree.new_id()))
}

pub fn View.remove(edit self, edit tree: Tree, path: Str) {
  location = @locate(tree, path) else fail Error { path, reason: :is_root }
  match location.node else fail Error { path, reason: :missing } {
    :file(file) => @draft(tree, file).remove(edit tree)
    :folder(folder) => {
      if not @is_empty(tree, folder) { fail Error { path, reason: :not_empty } }
      @folders[folder].is_removed = true
    }
  }

  @bind(location, none)
}

pub fn View.rename(edit self, edit tree: Tree, old_path: Str, new_path: Str) {
  source = @locate(tree, old_path) else fail Error { path: old_path, reason: :is_root }
  node = source.node else fail Error { path: old_path, reason: :missing }
  target = @locate(tree, new_path) else fail Error { path: new_path, reason: :exists }
  if target.node == node { return }

  // The run has read every name on the new path, so no other run can move it inside the old one.
  if is_inside(new_path, old_path) { fail Error { path: new_path, reason: :inside_itself } }
  match (node, target.node) {
    (_, none) => {}
    (:file(_), some(:file(replaced))) => @draft(tree, replaced).remove(edit tree)
    else => fail Error { path: new_path, reason: :exists }
  }

  @bind(source, none)
  @bind(target, node)
}

// This counts as listing the folder, or a run could remove it from under another's new file.
fn View.is_empty(edit self, tree: Tree, folder: Id) -> Bool {
  edit draft = @folders.get_or_insert(folder, FolderDraft {})
  draft.is_listed = true
  draft.names.all((_, binding) => binding.now is none)
    and not tree.any_name(folder, @snapshot, name => not draft.names.has(name))
}

pub fn kind_of(node: Node) -> Kind {
  match node {
    :file(_) => :file
    :folder(_) => :folder
  }
}

// Paths

fn is_inside(path: Str, folder: Str) -> Bool {
  inner = path.split('/').filter(name => not name.is_empty())
  outer = folder.split('/').filter(name => not name.is_empty())
  inner.size > outer.size and inner[..outer.size] == outer
}

fn View.find(edit self, tree: Tree, path: Str) -> Node {
  location = @locate(tree, path) else return :folder(root)
  location.node else fail Error { path, reason: :missing }
}

// Follows a path to its last name, which needn't exist. Returns none for the root.
fn View.locate(edit self, tree: Tree, path: Str) -> Location? {
  from path

  if path.split('/').any(name => name == "." or name == "..") {
    fail Error { path, reason: :bad_path }
  }

  var location: Location? = none
  for name in path.split('/') {
    if name.is_empty() { continue }

    var folder = root
    if location is some(parent) {
      node = parent.node else fail Error { path, reason: :missing }
      :folder(id) = node else fail Error { path, reason: :not_a_folder }
      folder = id
    }

    location = Location { folder, name, node: @look_up(tree, folder, name) }
  }

  location
}

fn View.look_up(edit self, tree: Tree, folder: Id, name: Str) -> Node? {
  edit draft = @folders.get_or_insert(folder, FolderDraft {})
  if draft.names.get(name) is some(binding) { return binding.now }

  key: Text = name
  node = tree.node_at(folder, key, @snapshot)
  draft.names.put(key, Binding { before: node, now: node })
  node
}

fn View.bind(edit self, location: Location, node: Node?) {
  @folders[location.folder].names[location.name].now = node
}
