// The names in a folder. Copies share their buckets, and a change copies only one of those.

import ./trie { Trie }

// Ids are never used again, so a name that has the same node as before has the same file or folder.
pub type Id = Int
pub type Node = file(Id) | folder(Id)

// A name with its hash, so that a name that's looked up in several tables is hashed once.
pub type Name { pub readonly text: Str, pub readonly hash: u64 }

// This is linear hashing: whenever the buckets average more than `names_per_bucket`, the next one
// in turn is split. So no commit has to rebuild a large folder. An empty bucket isn't stored.
pub type Names {
  pub readonly count: Int = 0,
  bucket_count: Int = 1,
  buckets: Trie<Bucket> = Trie.new(),
}

const names_per_bucket = 64

// Only names that were chosen for their hashes fill a bucket past this, and their tags can be the
// same too. Such a bucket is searched by spelling.
const most_to_scan = 4 * names_per_bucket

// The names are sorted and packed end to end in `spelling`. `tags` has a byte of each one's hash.
type Bucket { tags: List<u8> = [], slots: List<Slot> = [], spelling: Text = "" }
type Slot { end: Int, node: Node }

pub inline fn Name.new(text: Str) -> Name {
  var hash = u64(text.size), rest = text.bytes
  while rest.size > 8 {
    hash = mix(hash ^ rest.load_le64(0))
    rest = rest[8..]
  }

  Name { text, hash: mix(mix(hash ^ rest.load_le64_padded())) }
}

// Spreads every bit of a number over all the bits of the result.
pub fn mix(number: u64) -> u64 {
  (left, right) = (number ^ 0x243f_6a88_85a3_08d3, u64(0x9e37_79b9_7f4a_7c15))
  (left *% right) ^ left.mul_high(right)
}

fn Name.tag(self) -> u8 { u8(@hash >> 56) }

pub fn Names.new() -> Names { Names {} }

pub fn Names.get(self, name: Name) -> Node? {
  bucket = try @buckets.get(@bucket_of(name))
  bucket.slots[try bucket.find(name)].node
}

// Whether `each` goes through the names in order.
pub fn Names.is_sorted(self) -> Bool { @bucket_count == 1 }

pub fn Names.each(self, visit: fn(Str, Node)) {
  @buckets.each_from(0, (_, bucket) => {
    for at, slot in bucket.slots { visit(bucket.name_at(at), slot.node) }
  })
}

pub fn Names.set(edit self, name: Name, node: Node?) {
  key = @bucket_of(name)
  var is_emptied = false
  @buckets.update(
    key,
    () => Bucket {},
    (edit bucket) => {
      @count += bucket.set(name, node)
      is_emptied = bucket.slots.is_empty()
    },
  )

  if is_emptied { @buckets.remove(key) }
  if @count > names_per_bucket * @bucket_count { @split_next_bucket() }
}

fn Names.bucket_of(self, name: Name) -> Int {
  span = 1 << (@bucket_count - 1).bit_width()
  at = Int(name.hash & u64(span - 1))
  if at < @bucket_count { at } else { at - span / 2 }
}

fn Names.split_next_bucket(edit self) {
  added = @bucket_count
  split = added - (1 << (added.bit_width() - 1))
  @bucket_count += 1

  whole = @buckets.remove(split) else return
  for key in [split, added] {
    var half = Bucket {}
    for at, slot in whole.slots {
      name = Name.new(whole.name_at(at))
      if @bucket_of(name) == key { half.insert(half.slots.size, name, slot.node) }
    }

    if not half.slots.is_empty() { @buckets.set(key, half) }
  }
}

fn Bucket.start_of(self, at: Int) -> Int {
  if at == 0 { 0 } else { @slots[at - 1].end }
}

fn Bucket.name_at(self, at: Int) -> Str { @spelling[@start_of(at)..@slots[at].end] }

fn Bucket.find(self, name: Name) -> Int? {
  if @slots.size > most_to_scan { return @search(name.text) }

  var at = 0
  loop {
    at += try @tags[at..].find(name.tag())
    if @spelling.bytes[@start_of(at)..@slots[at].end] == name.text.bytes { return at }
    at += 1
  }
}

fn Bucket.search(self, text: Str) -> Int? {
  at = @count_before(text)
  if at < @slots.size and @name_at(at) == text { at } else { none }
}

// Returns the change in the number of names.
fn Bucket.set(edit self, name: Name, node: Node?) -> Int {
  match (@find(name), node) {
    (some(at), some(meaning)) => @slots[at].node = meaning
    (some(at), none) => {
      @remove(at)
      return -1
    }
    (none, some(meaning)) => {
      @insert(@count_before(name.text), name, meaning)
      return 1
    }
    (none, none) => {}
  }

  0
}

fn Bucket.count_before(self, text: Str) -> Int {
  var low = 0, high = @slots.size
  while low < high {
    middle = (low + high) / 2
    if @name_at(middle) < text { low = middle + 1 } else { high = middle }
  }

  low
}

fn Bucket.insert(edit self, at: Int, name: Name, node: Node) {
  start = @start_of(at)
  @spelling.insert(start, name.text)
  @tags.insert(at, name.tag())
  @slots.insert(at, Slot { end: start, node })
  for edit slot in @slots[at..] { slot.end += name.text.size }
}

fn Bucket.remove(edit self, at: Int) {
  start = @start_of(at)
  end = @slots.remove(at).end
  @tags.remove(at)
  @spelling = @spelling[..start] + @spelling[end..]
  for edit slot in @slots[at..] { slot.end -= end - start }
}
