import random

test "lookups agree with a map" (seed: u32) {
  var rng = random.new(seed), lookups = Lookups<Int>.new(), map = Map<(Int, Text), Int>()
  for step in 0..400 {
    group = rng.below(5) - 2
    text = "é".repeat(rng.below(6)) + ["", "{rng.below(20)}"][rng.below(2)]
    expect lookups.position(group, Name.new(text)) == map.position((group, text))
    if not map.has((group, text)) {
      expect lookups.add(group, Name.new(text), step) == map.size
      map[(group, text)] = step
    }
  }

  expect lookups.count() == map.size and not lookups.has_name_at(map.size, "")
  for at in 0..map.size {
    (group, text) = map.key_at(at)
    expect lookups.group_at(at) == group and lookups.name_at(at) == text
    expect lookups.value_at(at) == map.value_at(at)
  }
}
