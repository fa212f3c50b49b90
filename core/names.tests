import random

test "names and each of their copies agree with a map" (seed: u32) {
  var rng = random.new(seed), names = Names.new(), map = Map<Text, Node>()
  var copies = List<(Names, Map<Text, Node>)>()
  choices = List.filled_by([5, 90, 600][rng.below(3)], n => "{"é".repeat(n % 11)}{n}")
  for step in 1..=900 {
    text = choices[rng.below(choices.size)]
    node: Node? = if rng.below(4) == 0 { none } else { :file(step) }
    names.set(Name.new(text), node)
    if node is some(meaning) { map[text] = meaning } else { map.swap_remove(text) }
    if step % 300 == 0 { copies.push((names, map)) }
  }

  for (kept, expected) in copies {
    var listed = List<(Text, Node)>()
    kept.each((text, node) => listed.push((text, node)))
    expect Map.of_pairs(listed) == expected and listed.size == kept.count == expected.size
    expect not kept.is_sorted() or listed.is_sorted_by(entry => entry.0[..])
    for text in choices { expect kept.get(Name.new(text)) == expected.get(text) }
  }

  for text in choices { names.set(Name.new(text), none) }
  expect names.count == 0 and names.buckets.next_key(0) is none
}

test "similar names are spread over the buckets" {
  var names = Names.new()
  for n in 0..10_000 { names.set(Name.new("forecast-{n}.dat"), :file(n)) }
  names.buckets.each_from(0, (_, bucket) => { expect bucket.slots.size <= 3 * names_per_bucket })
}

test "a bucket of any size finds names whose hashes are all the same" {
  count = each(3, most_to_scan, most_to_scan + 1, 2 * most_to_scan)
  var bucket = Bucket {}
  for n in 0..count {
    expect bucket.set(Name { text: "{2 * n + 1}", hash: 0 }, :file(n)) == 1
  }

  for text in List.filled_by(2 * count + 1, n => "{n}") + ["", "~"] {
    is_there = text.to_int() is some(n) and n % 2 == 1
    found = bucket.find(Name { text, hash: 0 })
    expect if found is some(at) { is_there and bucket.name_at(at) == text } else { not is_there }
  }
}
