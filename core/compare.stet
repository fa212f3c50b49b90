// Lists the paths that differ between two versions of the tree.

import ./names { Id, Name, Names, Node }
import ./tree { Tree, root }
import ./view { Kind, kind_of }

pub data Difference { path: Text, revision: Revision }

// `changed` has the first offset at which a file's contents differ, or that only one version has.
pub type Revision = removed(Kind) | added(Kind) | changed(Int)

// A name that's still to be compared, what it means in each version, and the size of its folder's
// path.
type Pending { name: Text, before: Node?, after: Node?, folder_end: Size }

// The order is by the bytes of the whole path, and a removal comes before an addition there.
pub fn differences(first: Tree, second: Tree) -> List<Difference> {
  // A tree can be deeper than the stack, and too deep to give each folder a copy of its path.
  var found = List<Difference>(), pending = List<Pending>(), path = ""
  add_names(edit pending, path.size, first, root, second, root)
  while pending.pop() is some(next) {
    path.truncate(next.folder_end)
    path.add("/{next.name}")
    match (next.before, next.after) {
      (some(:folder(_)), some(:folder(_))) => {}
      (some(:file(before)), some(:file(after))) => {
        if first_difference(first, before, second, after) is some(offset) {
          found.push(Difference { path, revision: :changed(offset) })
        }
      }
      (before, after) => {
        if before is some(node) {
          found.push(Difference { path, revision: :removed(kind_of(node)) })
        }

        if after is some(node) {
          found.push(Difference { path, revision: :added(kind_of(node)) })
        }
      }
    }

    add_names(edit pending, path.size, first, folder_of(next.before), second, folder_of(next.after))
  }

  // The sort is stable, so each removal stays ahead.
  found.sort_by(difference => difference.path[..])
  found
}

// Adds each name that either version has in its folder at one path, if it has a folder there.
fn add_names(
  edit pending: List<Pending>,
  folder_end: Size,
  first: Tree,
  before: Id?,
  second: Tree,
  after: Id?,
) {
  (old_names, new_names) = (names_in(first, before), names_in(second, after))
  if old_names is some(names) {
    names.each((name, node) => {
      pending.push(Pending { name, before: node, after: meaning(new_names, name), folder_end })
    })
  }

  if new_names is some(names) {
    names.each((name, node) => if meaning(old_names, name) is none {
      pending.push(Pending { name, before: none, after: node, folder_end })
    })
  }
}

fn names_in(tree: Tree, folder: Id?) -> read Names? { tree.names(try folder) }

fn meaning(names: read Names?, name: Str) -> Node? { (try names).get(Name.new(name)) }

fn folder_of(node: Node?) -> Id? {
  if node is some(:folder(id)) { id } else { none }
}

fn first_difference(first: Tree, before: Id, second: Tree, after: Id) -> Int? {
  (ours, theirs) = (first.contents(before), second.contents(after))
  if before == after and ours.touched_in() == theirs.touched_in() { return none }
  ours.first_difference(theirs, first.layout)
}
