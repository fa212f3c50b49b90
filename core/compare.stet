// Lists the paths that differ between two versions of the tree, or between one and a run's view.

import ./names { Id, Name, Names, Node }
import ./tree { Tree, root }
import ./view { Kind, View, kind_of }

pub data Difference { path: Text, revision: Revision }

// `changed` has the first offset at which a file's contents differ, or that only one version has.
pub type Revision = removed(Kind) | added(Kind) | changed(Int)

// A name that's still to be compared, what it means in each version, and the size of its folder's
// path.
type Pending { name: Text, before: Node?, after: Node?, folder_end: Size }

// A tree can be deeper than the stack, and too deep to give each folder a copy of its path.
type Walk { found: List<Difference> = [], pending: List<Pending> = [], path: Text = "" }

pub fn differences(first: Tree, second: Tree) -> List<Difference> {
  var walk = Walk {}
  walk.add_names(first, root, second, root)
  while walk.pending.pop() is some(next) {
    walk.visit(next, (before, after) => {
      if is_untouched(first, before, second, after) { return none }
      first.contents(before).first_difference(second.contents(after), first.layout)
    })

    walk.add_names(first, folder_of(next.before), second, folder_of(next.after))
  }

  walk.finish()
}

// The same, from a vintage to the tree as a run sees it, at and beneath one path. The run's side is
// reached only by calls that note what it has read.
pub fn revisions(vintage: Tree, edit view: View, path: Str) -> List<Difference> {
  claim before names_in(tree, _) { identical(tree, vintage) }
  claim view.shadow_blocks == old view.shadow_blocks and identical(view.snapshot, old view.snapshot)

  seen = view.node_at(path)
  steps = path.split('/').filter(name => not name.is_empty())
  var walk = Walk {}
  if steps.is_empty() {
    walk.add_seen_names(vintage, root, edit view, root)
  } else {
    walk.pending.push(Pending {
      name: steps.join("/"),
      before: follow(vintage, steps),
      after: seen,
      folder_end: 0,
    })
  }

  while walk.pending.pop() is some(next) {
    walk.visit(next, (before, after) => {
      is_in_snapshot = is_untouched(vintage, before, view.snapshot, after)
      view.first_difference(after, vintage.contents(before), is_in_snapshot)
    })

    walk.add_seen_names(vintage, folder_of(next.before), edit view, folder_of(next.after))
  }

  walk.finish()
}

// Moves to a name, and notes how it differs.
fn Walk.visit(edit self, next: Pending, first_difference: fn(Id, Id) -> Int?) {
  @path.truncate(next.folder_end)
  @path.add("/{next.name}")
  match (next.before, next.after) {
    (some(:folder(_)), some(:folder(_))) => {}
    (some(:file(before)), some(:file(after))) => {
      if first_difference(before, after) is some(offset) { @note(:changed(offset)) }
    }
    (before, after) => {
      if before is some(node) { @note(:removed(kind_of(node))) }
      if after is some(node) { @note(:added(kind_of(node))) }
    }
  }
}

fn Walk.note(edit self, revision: Revision) { @found.push(Difference { path: @path, revision }) }

// The order is by the bytes of the whole path. The sort is stable, so a removal stays ahead of an
// addition there.
fn Walk.finish(take self) -> List<Difference> {
  @found.sort_by(difference => difference.path[..])
  @found
}

// Adds each name that either version has in its folder at this path, if it has a folder here.
fn Walk.add_names(edit self, first: Tree, before: Id?, second: Tree, after: Id?) {
  (old_names, new_names) = (names_in(first, before), names_in(second, after))
  folder_end = @path.size
  if old_names is some(names) {
    names.each((name, node) => {
      @pending.push(Pending { name, before: node, after: meaning(new_names, name), folder_end })
    })
  }

  if new_names is some(names) {
    names.each((name, node) => if meaning(old_names, name) is none {
      @pending.push(Pending { name, before: none, after: node, folder_end })
    })
  }
}

// The same, for a vintage and a run. The run's names will be visited in order, so that which
// conflict is named doesn't depend on their hashes.
fn Walk.add_seen_names(edit self, vintage: Tree, before: Id?, edit view: View, after: Id?) {
  old_names = names_in(vintage, before)
  seen: List<(Text, Node)> = if after is some(folder) { view.children(folder) } else { [] }
  folder_end = @path.size
  if old_names is some(names) {
    new_names = Set.of(seen.map(child => child.0))
    names.each((name, node) => if not new_names.has(name) {
      @pending.push(Pending { name, before: node, after: none, folder_end })
    })
  }

  for (name, node) in reverse seen {
    @pending.push(Pending { name, before: meaning(old_names, name), after: node, folder_end })
  }
}

fn follow(tree: Tree, steps: [Str]) -> Node? {
  var node = Node.folder(root)
  for name in steps { node = try meaning(names_in(tree, folder_of(node)), name) }
  node
}

fn names_in(tree: Tree, folder: Id?) -> read Names? { tree.names(try folder) }

fn meaning(names: read Names?, name: Str) -> Node? { (try names).get(Name.new(name)) }

fn folder_of(node: Node?) -> Id? {
  if node is some(:folder(id)) { id } else { none }
}

// Whether these are one file, which no commit between the two versions has touched.
fn is_untouched(first: Tree, before: Id, second: Tree, after: Id) -> Bool {
  before == after and first.contents(before).touched_in() == second.contents(after).touched_in()
}
