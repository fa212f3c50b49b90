fn Tree.commit_name(edit self, folder: Id, name: Text, node: Node?) {
  @next_version()
  @set_name(folder, name, node)
}

fn Tree.kept_count(self) -> Int { @snapshots.values().sum(snapshot => snapshot.kept.size) }

test "snapshots keep their own names, whichever closes first" {
  var tree = Tree.new(Pool.new(0, 1))
  tree.commit_name(root, "steady", :file(9))
  var open = List<Version>()
  for id in 1..=3 {
    tree.commit_name(root, "latest", :file(id))
    open.push(tree.open_snapshot())
  }

  tree.commit_name(root, "latest", none)
  tree.commit_name(root, "steady", none)
  for left in reverse 1..=3 {
    expect tree.kept_count() == left + 1
    for snapshot in open {
      expect tree.node_at(root, "latest", snapshot) == :file(snapshot - 1)
      expect tree.node_at(root, "steady", snapshot) == :file(9)
    }

    tree.close_snapshot(open.remove(each(0..left)))
  }

  expect tree.snapshots.is_empty() and tree.folders[root].names.key_count() == 0
}

test "a slow run doesn't keep the versions that came after it" {
  var tree = Tree.new(Pool.new(0, 1))
  tree.commit_name(root, "a", :file(1))
  slow = tree.open_snapshot()
  for id in 2..100 {
    quick = tree.open_snapshot()
    tree.commit_name(root, "a", :file(id))
    tree.close_snapshot(quick)
  }

  expect tree.kept_count() == 1 and tree.node_at(root, "a", slow) == :file(1)
}

test "a removed folder lasts as long as a snapshot can see into it" {
  var tree = Tree.new(Pool.new(0, 1))
  tree.commit_name(1, "a", :file(2))
  snapshot = tree.open_snapshot()
  tree.commit_name(1, "a", none)
  tree.remove_folder(1)
  expect tree.node_at(1, "a", snapshot) == :file(2) and tree.is_listing_changed(1, snapshot)
  tree.close_snapshot(snapshot)
  expect tree.folders.is_empty()
}

fn Tree.commit_block(edit self, file: Id, index: Int) {
  @next_version()
  block = @pool.allocate()
  @set_block(file, index, block)
  @set_size(file, max(@size_at(file, @version), (index + 1) * @pool.block_size))
}

fn bytes(start: Int, end: Int) -> Spans {
  var spans = Spans.new()
  spans.add(Span { start, end })
  spans
}

test "a removed file's blocks come back as its snapshots close, and then nothing is left of it" {
  var tree = Tree.new(Pool.new(10, 4))
  tree.commit_block(1, 0)
  early = tree.open_snapshot()
  tree.commit_block(1, each(1, 1_000_000_000_000))
  late = tree.open_snapshot()
  tree.commit_block(1, 2)
  tree.next_version()
  tree.remove_file(1)
  expect tree.pool.free_blocks() == 8 and tree.size_at(1, early) == 4

  tree.close_snapshot(late)
  expect tree.pool.free_blocks() == 9 and tree.block_at(1, 0, early) == 0
  tree.close_snapshot(early)
  expect tree.pool.free_blocks() == 10 and tree.files.is_empty() and tree.sizes.key_count() == 0
}

test "a snapshot is told only of the changes after it" {
  var tree = Tree.new(Pool.new(0, 4))
  early = tree.open_snapshot()
  tree.next_version()
  tree.record_changes(1, bytes(0, 10))
  late = tree.open_snapshot()
  tree.next_version()
  tree.record_changes(1, bytes(6, 8))
  expect tree.first_change(1, bytes(2, 99), early) == Span { start: 2, end: 6, tag: 1 }
  expect tree.first_change(1, bytes(2, 99), late) == Span { start: 6, end: 8, tag: 2 }
  expect tree.first_change(1, bytes(0, 6), late) is none
}

test "the record of a busy file's changes stays small, though some run is always open" {
  var tree = Tree.new(Pool.new(0, 4))
  var older = tree.open_snapshot(), newer = tree.open_snapshot()
  for at in 0..1000 {
    tree.next_version()
    tree.record_changes(1, bytes(at, at + 1))
    expect tree.first_change(1, bytes(0, 1000), older)?.start == max(at - 1, 0)
    tree.close_snapshot(older)
    (older, newer) = (newer, tree.open_snapshot())
    expect tree.files[1].changes.count <= 4
  }
}
