// A map from numbers to values that's cheap to copy. Copies share their nodes and values, and a
// change copies only the shared nodes on the way to its key. That's how a run keeps a snapshot.

part proofs/trie

const bits = 4
const width = 1 << bits

// A key's digits pick a slot at each level, and the root's digit starts at bit `shift`. No node but
// the root is empty.
pub type Trie<T: Owned + Copy> { shift: Shift = 0, root: Node<T> = :leaf([none; width]) }
  claim @shift % bits == 0 and @root.is_level(@shift)

type Shift = Int where 0 <= it < 64
type Node<T: Owned + Copy> = leaf([Frozen<T>?; width]) | branch([Frozen<Node<T>>?; width])

// The key's value, which the claims below are in terms of.
pub spec fn Trie.at(self, key: Int) -> T? {
  opaque

  if 0 <= key <= Int.max_value() and is_in_node(key, 0, @shift) {
    @root.at(key, @shift)
  } else {
    none
  }
}

// Adds up a weight for each value whose key is at least `first`.
pub spec fn Trie.total_from(self, first: Int, weight: fn(T) -> Int) -> Int {
  decreases Int.max_value() + 1 - first

  if first > Int.max_value() {
    0
  } else {
    weight_of(@at(first), weight) + @total_from(first + 1, weight)
  }
}

pub spec fn weight_of<T: Owned + Copy>(value: T?, weight: fn(T) -> Int) -> Int {
  if value is some(found) { weight(found) } else { 0 }
}

pub fn Trie.new() -> Trie<T> {
  claim every key: Int { result.at(key) is none }

  Trie {}
}

pub inline fn Trie.get(self, key: Int) -> read T? {
  claim identical(result, @at(key))

  if not @has_room_for(key) { return none }

  var node: read Node<T> = @root, shift = Int(@shift)
  loop {
    invariant 0 <= shift < 64 and shift % bits == 0 and node.is_level(shift)
    invariant identical(node.at(key, shift), @at(key))

    match node {
      :leaf(values) => return (try values[digit(key, 0)]).value
      :branch(children) => node = (try children[digit(key, shift)]).value
    }

    shift -= bits
  }
}

// Returns the value that the key had.
pub fn Trie.put(edit self, key: Int, take value: Frozen<T>?) -> ignorable Frozen<T>? {
  require key >= 0
  claim identical(thawed(result), (old self).at(key))
  claim identical(@at(key), thawed(value))
  claim every other: Int { other == key or identical(@at(other), (old self).at(other)) }

  while not @has_room_for(key) { @add_level() }

  @root.swap(key, @shift, edit value)
  value
}

pub fn Trie.set(edit self, key: Int, take value: T) {
  claim identical(@at(key), some(value)) and key >= 0
  claim every other: Int { other == key or identical(@at(other), (old self).at(other)) }

  @put(key, Frozen.of(value))
}

pub fn Trie.remove(edit self, key: Int) -> ignorable Frozen<T>? {
  claim identical(thawed(result), (old self).at(key)) and @at(key) is none
  claim every other: Int { other == key or identical(@at(other), (old self).at(other)) }

  if @get(key) is none { none } else { @put(key, none) }
}

// Edits the key's value, which starts as `blank` if there is none.
pub inline fn Trie.update(
  edit self,
  key: Int,
  blank: nonblocking fn() -> T,
  change: nonblocking fn(edit T),
) {
  var value = if @remove(key) is some(frozen) { frozen.into_owned() } else { blank() }
  change(edit value)
  @set(key, value)
}

// Returns the lowest key from `first` on.
pub fn Trie.next_key(self, first: Int) -> Int? {
  require first >= 0
  claim if result is some(key) { key >= first and @at(key) is not none }
  claim every key: Int {
    if key >= first and @at(key) is not none { result is some(found) and found <= key }
  }

  if @has_room_for(first) { @root.next_key(first, @shift) } else { none }
}

// Calls `visit` with each key from `first` on, in order.
pub inline fn Trie.each_from(self, first: Int, visit: fn(Int, T)) {
  var next = @next_key(first)
  while next is some(key) {
    visit(key, @get(key) else panic("it was just found"))
    next = if key == Int.max_value() { none } else { @next_key(key + 1) }
  }
}

fn Trie.has_room_for(self, key: Int) -> Bool { (key >> @shift) >> bits == 0 }

fn Trie.add_level(edit self) {
  proved require @shift < 60
  claim every key: Int { identical(@at(key), (old self).at(key)) }

  var children: [Frozen<Node<T>>?; width] = [none; width]
  below = replace(edit @root, :leaf([none; width]))
  if not below.is_empty() { children[0] = Frozen.of(below) }
  @root = :branch(children)
  @shift += bits
}

fn digit(key: Int, shift: Int) -> Int { (key >> shift) & (width - 1) }

// Swaps the key's value with `value`, and returns whether that has left the node empty.
// allow(may-not-terminate): each level uses up one of the key's 16 digits
fn Node.swap(edit self, key: Int, shift: Int, edit value: Frozen<T>?) -> ignorable Bool {
  proved require key >= 0, 0 <= shift < 64, shift % bits == 0, @is_level(shift)
  claim @is_level(shift)
  claim identical(thawed(value), (old self).at(key, shift))
  claim identical(@at(key, shift), thawed(old value))
  claim every other: Int {
    if other != key and is_in_node(other, key, shift) {
      identical(@at(other, shift), (old self).at(other, shift))
    }
  }

  claim if result {
    every other: Int { @at(other, shift) is none }
  }

  proof digits_pick_children(key, shift)
  at = digit(key, shift)
  match edit self {
    :leaf(values) => {
      swap(edit values[at], edit value)
      if values[at] is not none { return false }
    }
    :branch(children) => {
      if children[at] is none { children[at] = Frozen.of(Node<T>.empty(shift - bits)) }
      edit child = children[at] else panic("it was just made")
      if not child.edit_value(node => node.swap(key, shift - bits, edit value)) { return false }
      children[at] = none
    }
  }

  @is_empty()
}

fn Node.empty(shift: Int) -> Node<T> {
  if shift == 0 { :leaf([none; width]) } else { :branch([none; width]) }
}

fn Node.is_empty(self) -> Bool {
  match self {
    :leaf(values) => values.all(value => value is none)
    :branch(children) => children.all(child => child is none)
  }
}

// Returns the node's lowest key from `first` on, where `first` is one that it could hold.
fn Node.next_key(self, first: Int, shift: Int) -> Int? {
  proved require first >= 0, 0 <= shift < 64, shift % bits == 0, @is_level(shift)
  claim if result is some(found) {
    found >= first and is_in_node(found, first, shift) and @at(found, shift) is not none
  }

  claim every other: Int {
    if other >= first and is_in_node(other, first, shift) and @at(other, shift) is not none {
      result is some(found) and found <= other
    }
  }

  var key = first
  loop {
    invariant key >= first and is_in_node(key, first, shift)
    invariant every other in first..key { @at(other, shift) is none }

    at = digit(key, shift)
    last = ((key >> shift) << shift) + ((1 << shift) - 1)
    proof {
      digits_pick_children(key, shift)
      child_ends_at(key, shift, last)
    }

    match self {
      :leaf(values) => if values[at] is not none { return key }
      :branch(children) => if children[at] is some(child) {
        if child.next_key(key, shift - bits) is some(found) { return found }
      }
    }

    if at == width - 1 or last == Int.max_value() { return none }
    key = last + 1
  }
}
