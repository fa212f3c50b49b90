fn Space.retire_one(edit self, since: Version, blocks: Int) {
  var retired = Retired.new()
  retired.add(since, blocks)
  @retire(retired)
}

test "blocks are taken all together or not at all" {
  var space = Space.new(3)
  expect space.charge(2) and not space.charge(2) and space.free == 1
  expect space.charge(-2) and space.free == 3
}

test "snapshots keep their own blocks, whichever closes first" {
  var space = Space.new(100), open: List<Version> = [1, 2, 3]

  // One block is replaced in every version, and ten last through all three.
  expect space.charge(10)
  for version in open {
    expect space.charge(1)
    space.open_snapshot(version)
    space.retire_one(version, 1)
  }

  space.retire_one(1, 10)
  for left in reverse 1..=3 {
    expect space.free == 90 - left
    space.close_snapshot(open.remove(each(0..left)))
  }

  expect space.snapshots.is_empty() and space.free == 100
}

test "a slow run doesn't keep the versions that came after it" {
  var space = Space.new(3)
  expect space.charge(1)
  space.open_snapshot(1)
  for version in 1..100 {
    space.open_snapshot(version)
    expect space.charge(1)
    space.retire_one(version, 1)
    space.close_snapshot(version)
  }

  expect space.free == 1
}

test "a block that no snapshot can see is free at once" {
  var space = Space.new(3)
  if each(true, false) { space.open_snapshot(1) }
  expect space.charge(2)
  space.retire_one(2, 2)
  expect space.free == 3
}
