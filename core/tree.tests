import ./space { Space }
import ./spans { Span }

fn Tree.commit_name(edit self, folder: Id, name: Str, node: Node?) {
  @next_version(0, 0)
  @set_name(folder, Name.new(name), node)
}

test "snapshots keep their own names" {
  var tree = Tree.new(Layout.new(1), 0), snapshots = List<Tree>()
  tree.commit_name(root, "steady", :file(9))
  for id in 1..=3 {
    tree.commit_name(root, "latest", :file(id))
    snapshots.push(tree)
  }

  tree.commit_name(root, "latest", none)
  tree.commit_name(root, "steady", none)
  expect tree.names(root)?.count == 0
  for snapshot in snapshots {
    expect snapshot.node_at(root, Name.new("latest")) == :file(snapshot.version - 1)
    expect snapshot.node_at(root, Name.new("steady")) == :file(9)
    expect tree.is_listing_changed(root, snapshot.version)
  }
}

test "only a snapshot can see into a removed folder" {
  var tree = Tree.new(Layout.new(1), 0)
  tree.commit_name(1, "a", :file(2))
  snapshot = tree
  tree.commit_name(1, "a", none)
  tree.remove_folder(1)
  expect snapshot.node_at(1, Name.new("a")) == :file(2) and tree.folders.next_key(0) is none
}

// Adds a block to file 1, past its end.
fn Tree.commit_block(edit self, edit space: Space, index: Int) {
  var shadows = Contents.new(), written = Spans.new(), retired = Retired.new()
  expect space.charge(1)
  shadows.write(@layout, 4 * index, "abcd")
  written.add(Span { start: 4 * index, end: 4 * index + 4 })
  @next_version(0, 0)
  size = @contents(1).size
  @patch_file(1, size, max(size, shadows.size), shadows, written, edit retired)
  space.retire(retired)
}

test "a removed file's blocks come back as its versions are let go, and then nothing is left of it" {
  var tree = Tree.new(Layout.new(4), Size.largest()), space = Space.new(10), retired = Retired.new()
  tree.next_version(0, 1)
  _ = tree.set_file(1, Contents.new(), edit retired)
  tree.commit_block(edit space, 0)
  early = tree
  space.add_hold(2)
  tree.commit_block(edit space, each(1, 1_000_000_000_000))
  space.add_hold(3)
  tree.commit_block(edit space, 2)
  tree.next_version(0, 0)
  _ = tree.set_file(1, none, edit retired)
  space.retire(retired)
  expect space.free == 8 and early.contents(1).size == 4

  space.drop_hold(3)
  expect space.free == 9 and early.contents(1).block_count == 1
  space.drop_hold(2)
  expect space.free == 10 and tree.files.next_key(0) is none
}
