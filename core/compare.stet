// Lists the paths that differ between two versions of the tree, or between one and a run's view.

import ./names { Id, Name, Names, Node }
import ./tree { Tree, root }
import ./view { Kind, View, kind_of }

pub data Difference { path: Text, revision: Revision }

// `changed` has the first offset at which a file's contents differ, or that only one version has.
pub type Revision = removed(Kind) | added(Kind) | changed(Int)

// A name that's still to be compared, what it means on each side, and the size of its folder's
// path.
type Pending { name: Text, before: Node?, after: Node?, folder_end: Size }

// A tree can be deeper than the stack, and too deep to give each folder a copy of its path.
type Walk { found: List<Difference> = [], pending: List<Pending> = [], path: Text = "" }

pub fn differences(first: Tree, second: Tree) -> List<Difference> {
  var side = Committed { tree: second }
  Walk {}.finish(first, edit side, :folder(root), :folder(root))
}

// The same, from a vintage to the tree as a run sees it, at and beneath one path. The run's side is
// reached only by calls that note what it has read.
pub fn revisions(vintage: Tree, edit view: View, path: Str) -> List<Difference> {
  claim before names_in(tree, _) { identical(tree, vintage) }
  claim view.shadow_blocks == old view.shadow_blocks and identical(view.snapshot, old view.snapshot)

  seen = view.node_at(path)
  steps = path.split('/').filter(name => not name.is_empty())
  var walk = Walk {}
  for name in steps { walk.enter(name) }
  walk.finish(vintage, edit view, follow(vintage, steps), seen)
}

// The two things that a version can be compared with

trait Side {
  // Calls `visit` with each name in a folder. The walk takes up the last of them first.
  each_name(edit self, folder: Id, visit: fn(Str, Node))

  // Returns the first offset at which one of its files differs from one of the first version's.
  first_difference(edit self, file: Id, first: Tree, before: Id) -> Int?
}

type Committed { tree: read Tree }

Committed is Side {
  fn each_name(edit self, folder: Id, visit: fn(Str, Node)) {
    if names_in(@tree, folder) is some(names) { names.each(visit) }
  }

  fn first_difference(edit self, file: Id, first: Tree, before: Id) -> Int? {
    if is_untouched(first, before, @tree, file) { return none }
    first.contents(before).first_difference(@tree.contents(file), first.layout)
  }
}

View is Side {
  // The run's names are taken up in order, so that which conflict is named doesn't depend on their
  // hashes.
  fn each_name(edit self, folder: Id, visit: fn(Str, Node)) {
    for (name, node) in reverse @children(folder) { visit(name, node) }
  }

  fn first_difference(edit self, file: Id, first: Tree, before: Id) -> Int? {
    is_in_snapshot = is_untouched(first, before, @snapshot, file)
    @first_difference(file, first.contents(before), is_in_snapshot)
  }
}

// The walk

// Lists the differences at and beneath the walk's path, where the two sides have these nodes.
fn Walk.finish(
  take self,
  first: Tree,
  edit second: any Side,
  before: Node?,
  after: Node?,
) -> List<Difference> {
  @visit(first, edit second, before, after)
  while @pending.pop() is some(next) {
    @path.truncate(next.folder_end)
    @enter(next.name)
    @visit(first, edit second, next.before, next.after)
  }

  // The order is by the bytes of the whole path. The sort is stable, so a removal stays ahead of an
  // addition there.
  @found.sort_by(difference => difference.path[..])
  @found
}

fn Walk.enter(edit self, name: Str) { @path.add("/{name}") }

// Notes how the two sides differ at the walk's path, and adds the names beneath it.
fn Walk.visit(edit self, first: Tree, edit second: any Side, before: Node?, after: Node?) {
  match (before, after) {
    (some(:folder(_)), some(:folder(_))) => {}
    (some(:file(old_file)), some(:file(new_file))) => {
      if second.first_difference(new_file, first, old_file) is some(at) { @note(:changed(at)) }
    }
    else => {
      if before is some(node) { @note(:removed(kind_of(node))) }
      if after is some(node) { @note(:added(kind_of(node))) }
    }
  }

  @add_names(names_in(first, folder_of(before)), edit second, folder_of(after))
}

fn Walk.note(edit self, revision: Revision) { @found.push(Difference { path: @path, revision }) }

// Adds each name that either side has in its folder at this path, if it has a folder here.
fn Walk.add_names(edit self, old_names: read Names?, edit second: any Side, new_folder: Id?) {
  (folder_end, first_added) = (@path.size, @pending.size)
  if new_folder is some(folder) {
    second.each_name(folder, (name, node) => {
      @pending.push(Pending { name, before: meaning(old_names, name), after: node, folder_end })
    })
  }

  // The old names that weren't paired are gone. A node has only one name, so it can stand for that.
  names = old_names else return
  paired_nodes = @pending[first_added..].filter_map(pair => pair.before)
  if paired_nodes.size == names.count { return }

  paired = Set.of(paired_nodes)
  names.each((name, node) => if not paired.has(node) {
    @pending.push(Pending { name, before: node, after: none, folder_end })
  })
}

fn follow(tree: Tree, steps: [Str]) -> Node? {
  var node = Node.folder(root)
  for name in steps { node = try meaning(names_in(tree, folder_of(node)), name) }
  node
}

fn names_in(tree: Tree, folder: Id?) -> read Names? { tree.names(try folder) }

fn meaning(names: read Names?, name: Str) -> Node? { (try names).get(Name.new(name)) }

fn folder_of(node: Node?) -> Id? {
  if node is some(:folder(id)) { id } else { none }
}

// Whether these are one file, which no commit between the two versions has touched.
fn is_untouched(first: Tree, before: Id, second: Tree, after: Id) -> Bool {
  before == after and first.contents(before).touched_in() == second.contents(after).touched_in()
}
