// A map from numbers to values that's cheap to copy. Copies share their nodes and values, and a
// change copies only the shared nodes on the way to its key. That's how a run keeps a snapshot.

const bits = 4
const width = 1 << bits

// A key's digits pick a slot at each level, and the root's digit starts at bit `shift`. No node but
// the root is empty.
pub type Trie<T: Owned + Copy> { shift: Shift = 0, root: Node<T> = :leaf([none; width]) }

type Shift = Int where 0 <= it < 64
type Node<T: Owned + Copy> = leaf([Frozen<T>?; width]) | branch([Frozen<Node<T>>?; width])

pub fn Trie.new() -> Trie<T> { Trie {} }

pub inline fn Trie.get(self, key: Int) -> read T? {
  if not @has_room_for(key) { return none }

  var node: read Node<T> = @root, shift = Int(@shift)
  loop {
    match node {
      :leaf(values) => return (try values[digit(key, 0)]).value
      :branch(children) => node = (try children[digit(key, shift)]).value
    }

    shift -= bits
  }
}

// Returns the value that the key had.
pub fn Trie.put(edit self, key: Int, take value: Frozen<T>?) -> ignorable Frozen<T>? {
  @update_slot(key, (edit slot) => swap(edit slot, edit value))
  value
}

pub fn Trie.set(edit self, key: Int, take value: T) { @put(key, Frozen.of(value)) }

pub fn Trie.remove(edit self, key: Int) -> ignorable Frozen<T>? {
  if @get(key) is none { none } else { @put(key, none) }
}

// Edits the key's value, which starts as `blank` if there is none.
pub inline fn Trie.update(
  edit self,
  key: Int,
  blank: nonblocking fn() -> T,
  change: nonblocking fn(edit T),
) {
  @update_slot(key, (edit slot) => {
    var value = if slot.take() is some(frozen) { frozen.into_owned() } else { blank() }
    change(edit value)
    slot = Frozen.of(value)
  })
}

inline fn Trie.update_slot(edit self, key: Int, change: nonblocking fn(edit Frozen<T>?)) {
  require key >= 0

  while not @has_room_for(key) { @add_level() }
  if edit @root is :leaf(values) {
    change(edit values[digit(key, 0)])
  } else {
    @root.update(key, @shift, change)
  }
}

// Calls `visit` with each key from `first` on, in order.
pub fn Trie.each_from(self, first: Int, visit: fn(Int, T)) {
  @root.each_from(0, @shift, first, visit)
}

pub fn Trie.keys_from(self, first: Int) -> List<Int> {
  var keys = List<Int>()
  @each_from(first, (key, _) => keys.push(key))
  keys
}

fn Trie.has_room_for(self, key: Int) -> Bool { (key >> @shift) >> bits == 0 }

fn Trie.add_level(edit self) {
  var children: [Frozen<Node<T>>?; width] = [none; width]
  below = replace(edit @root, :leaf([none; width]))
  if not below.is_empty() { children[0] = Frozen.of(below) }
  @root = :branch(children)
  @shift += bits
}

fn digit(key: Int, shift: Int) -> Int { (key >> shift) & (width - 1) }

// Returns whether that has left the node empty.
// allow(may-not-terminate): each level uses up one of the key's 16 digits
fn Node.update(
  edit self,
  key: Int,
  shift: Int,
  change: nonblocking fn(edit Frozen<T>?),
) -> ignorable Bool {
  at = digit(key, shift)
  match edit self {
    :leaf(values) => {
      change(edit values[at])
      if values[at] is not none { return false }
    }
    :branch(children) => {
      if children[at] is none { children[at] = Frozen.of(Node<T>.empty(shift - bits)) }
      edit child = children[at] else panic("it was just made")
      if not child.edit_value(node => node.update(key, shift - bits, change)) { return false }
      children[at] = none
    }
  }

  @is_empty()
}

fn Node.empty(shift: Int) -> Node<T> {
  if shift == 0 { :leaf([none; width]) } else { :branch([none; width]) }
}

fn Node.is_empty(self) -> Bool {
  match self {
    :leaf(values) => values.all(value => value is none)
    :branch(children) => children.all(child => child is none)
  }
}

// `base` is the lowest key that the node could hold.
fn Node.each_from(self, base: Int, shift: Int, first: Int, visit: fn(Int, T)) {
  for at in (max(first - base, 0) >> shift)..width {
    match self {
      :leaf(values) => if values[at] is some(value) { visit(base + at, value.value) }
      :branch(children) => if children[at] is some(child) {
        child.each_from(base + (at << shift), shift - bits, first, visit)
      }
    }
  }
}
