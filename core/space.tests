fn Space.retire_one(edit self, since: Version, blocks: Int) {
  var retired = Retired.new()
  retired.add(since, blocks)
  @retire(retired)
}

test "blocks are taken all together or not at all" {
  var space = Space.new(3)
  expect space.charge(2) and not space.charge(2) and space.free == 1
  expect space.charge(-2) and space.free == 3
}

test "held versions keep their own blocks, whichever is let go first" {
  var space = Space.new(100), held: List<Version> = [1, 2, 3]

  // One block is replaced in every version, and ten last through all three.
  expect space.charge(10)
  for version in held {
    expect space.charge(1)
    space.add_hold(version)
    space.retire_one(version, 1)
  }

  space.retire_one(1, 10)
  for left in reverse 1..=3 {
    expect space.free == 90 - left
    space.drop_hold(held.remove(each(0..left)))
  }

  expect space.held_versions.is_empty() and space.free == 100
}

test "a slow run doesn't keep the versions that came after it" {
  var space = Space.new(3)
  expect space.charge(1)
  space.add_hold(1)
  for version in 1..100 {
    space.add_hold(version)
    expect space.charge(1)
    space.retire_one(version, 1)
    space.drop_hold(version)
  }

  expect space.free == 1
}

test "a block that no held version has is free at once" {
  var space = Space.new(3)
  if each(true, false) { space.add_hold(1) }
  expect space.charge(2)
  space.retire_one(2, 2)
  expect space.free == 3
}
