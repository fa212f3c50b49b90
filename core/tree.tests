fn Tree.commit_name(edit self, folder: Id, name: Text, node: Node?) {
  @next_version()
  @set_name(folder, name, node)
}

fn Tree.kept_count(self) -> Int { @snapshots.values().sum(snapshot => snapshot.kept.size) }

test "snapshots keep their own names, whichever closes first" {
  var tree = Tree.new(Pool.new(0, 1))
  tree.commit_name(root, "steady", :file(9))
  var open = List<Version>()
  for id in 1..=3 {
    tree.commit_name(root, "latest", :file(id))
    open.push(tree.open_snapshot())
  }

  tree.commit_name(root, "latest", none)
  tree.commit_name(root, "steady", none)
  for left in reverse 1..=3 {
    expect tree.kept_count() == left + 1
    for snapshot in open {
      expect tree.node_at(root, "latest", snapshot) == :file(snapshot - 1)
      expect tree.node_at(root, "steady", snapshot) == :file(9)
    }

    tree.close_snapshot(open.remove(each(0..left)))
  }

  expect tree.snapshots.is_empty() and tree.folders[root].names.key_count() == 0
}

test "a slow run doesn't keep the versions that came after it" {
  var tree = Tree.new(Pool.new(0, 1))
  tree.commit_name(root, "a", :file(1))
  slow = tree.open_snapshot()
  for id in 2..100 {
    quick = tree.open_snapshot()
    tree.commit_name(root, "a", :file(id))
    tree.close_snapshot(quick)
  }

  expect tree.kept_count() == 1 and tree.node_at(root, "a", slow) == :file(1)
}

test "a removed folder lasts as long as a snapshot can see into it" {
  var tree = Tree.new(Pool.new(0, 1))
  tree.commit_name(1, "a", :file(2))
  snapshot = tree.open_snapshot()
  tree.commit_name(1, "a", none)
  tree.remove_folder(1)
  expect tree.node_at(1, "a", snapshot) == :file(2) and tree.is_listing_changed(1, snapshot)
  tree.close_snapshot(snapshot)
  expect tree.folders.is_empty()
}
