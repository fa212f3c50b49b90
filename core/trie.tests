import random

fn Trie.keys_from(self, first: Int) -> List<Int> {
  var keys = List<Int>()
  @each_from(first, (key, _) => keys.push(key))
  keys
}

test "a trie and each of its copies agree with a map" (seed: u32) {
  var rng = random.new(seed), trie = Trie<Int>.new(), map = Map<Int, Int>()
  var copies = List<(Trie<Int>, Map<Int, Int>)>()
  reach = [10, 300, 1 << 32, Int.max_value()][rng.below(4)]
  for step in 0..300 {
    key = rng.below(if rng.below(2) == 0 { 40 } else { reach })
    if rng.below(3) == 0 {
      expect trie.remove(key).map(value => value.value) == map.swap_remove(key)
    } else {
      trie.set(key, step)
      map[key] = step
    }

    if step % 30 == 0 { copies.push((trie, map)) }
  }

  for (kept, expected) in copies {
    first = rng.below(reach)
    expect kept.keys_from(first) == expected.keys().filter(key => key >= first).sorted()
    expect kept.keys_from(0).size == expected.size and kept.get(-1) is none
    for key, value in expected { expect kept.get(key) == value }
    for key in 0..40 { expect kept.get(key) == expected.get(key) }
  }

  for key, _ in map { trie.remove(key) }
  expect trie.root.is_empty()
}
