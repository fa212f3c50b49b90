// What a trie's nodes mean, for the proofs of its claims.

part of trie

// Whether the node has the right number of levels below it for its digit to start at bit `shift`.
spec fn Node.is_level(self, shift: Int) -> Bool {
  match self {
    :leaf(_) => shift == 0
    :branch(children) => shift >= bits and every slot in children {
      if slot is some(child) { child.value.is_level(shift - bits) }
    }
  }
}

spec fn Node.at(self, key: Int, shift: Int) -> T? {
  if not 0 <= shift < 64 { return none }

  match self {
    :leaf(values) => thawed(values[key & (width - 1)])
    :branch(children) => (try children[(key >> shift) & (width - 1)]).value.at(key, shift - bits)
  }
}

// Whether two keys lead to the same node at this level.
spec fn is_in_node(other: Int, key: Int, shift: Int) -> Bool {
  0 <= shift < 64 and (other >> shift) >> bits == (key >> shift) >> bits
}

pub spec fn thawed<T: Owned + Copy>(value: Frozen<T>?) -> T? { (try value).value }

// Two keys of a node go to the same child just if they have the same digit.
proof fn digits_pick_children(key: Int, shift: Int) {
  require 0 <= key <= Int.max_value(), 0 <= shift < 64, shift % bits == 0
  claim every other: Int {
    (is_in_node(other, key, shift)
        and (other >> shift) & (width - 1) == (key >> shift) & (width - 1))
      == if shift == 0 { other == key } else { is_in_node(other, key, shift - bits) }
  }
}

// The keys that go to one child are a range, which ends at `last`.
proof fn child_ends_at(key: Int, shift: Int, last: Int) {
  require 0 <= key <= Int.max_value(), 0 <= shift < 64, shift % bits == 0
  require last == (((key >> shift) + 1) << shift) - 1
  claim key <= last <= Int.max_value()
  claim every other in key..=last { other >> shift == key >> shift }
  claim (last + 1) >> shift == (key >> shift) + 1
  claim every other: Int { other <= last or other >> shift > key >> shift }
}

// Keys that have no value add nothing to a total.
pub proof fn total_skips<T: Owned + Copy>(
  trie: Trie<T>,
  first: Int,
  next: Int,
  weight: fn(T) -> Int,
) {
  require first <= next <= Int.max_value() + 1, every key in first..next { trie.at(key) is none }
  decreases next - first
  claim trie.total_from(first, weight) == trie.total_from(next, weight)

  if first < next { total_skips(trie, first + 1, next, weight) }
}

pub proof fn total_of_none<T: Owned + Copy>(trie: Trie<T>, first: Int, weight: fn(T) -> Int) {
  require every key: Int { key < first or trie.at(key) is none }
  require first >= 0
  claim trie.total_from(first, weight) == 0
}

// A change to one key's value changes a total by as much as that value's weight.
pub proof fn total_after_change<T: Owned + Copy>(
  was: Trie<T>,
  now: Trie<T>,
  key: Int,
  first: Int,
  weight: fn(T) -> Int,
) {
  require first >= 0, key <= Int.max_value()
  require every other: Int { other == key or identical(now.at(other), was.at(other)) }
  decreases Int.max_value() + 1 - first
  claim now.total_from(first, weight) - was.total_from(first, weight)
    == if key >= first {
      weight_of(now.at(key), weight) - weight_of(was.at(key), weight)
    } else {
      0
    }

  if first <= Int.max_value() { total_after_change(was, now, key, first + 1, weight) }
}
