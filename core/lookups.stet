// A table whose key is a number and a name, for what a run has looked up. Entries are only added,
// and are known by their positions. It's three lists however many names it has, so it's quick to
// fill and to drop, which a Map with Text keys isn't.

import ./names { Name, mix }

// `index` is an open-addressed hash table of positions, which is never more than half full.
pub type Lookups<T: Plain> {
  entries: List<Entry<T>> = [],
  spelling: Text = "",
  index: List<Int> = [],
}
  claim every entry in @entries {
    0 <= entry.start <= entry.end <= @spelling.size
      and is_utf8(@spelling.bytes[entry.start..entry.end])
  }

type Entry<T: Plain> { hash: u64, group: Int, start: Int, end: Int, value: T }

const vacant = -1
const first_index_size = 32

// Whether the entry at this position has this key.
pub spec fn Lookups.has_key_at(self, at: Int, group: Int, name: Str) -> Bool {
  0 <= at < @count() and @group_at(at) == group and @spelling_at(at) == name
}

pub spec fn Lookups.spelling_at(self, at: Int) -> Str {
  opaque

  entry = @entries.get(at) else return ""
  @spelling.bytes[entry.start..entry.end]
}

pub fn Lookups.new() -> Lookups<T> { Lookups {} }

pub fn Lookups.count(self) -> Size { @entries.size }

pub fn Lookups.group_at(self, at: Int) -> Int { @entries[at].group }

pub inline fn Lookups.name_at(self, at: Int) -> Str {
  claim result == @spelling_at(at)

  @spelling[@entries[at].start..@entries[at].end]
}

pub fn Lookups.value_at(self, at: Int) -> edit T { @entries[at].value }

pub inline fn Lookups.has_name_at(self, at: Int, name: Str) -> Bool {
  @entries.get(at) is some(entry) and @spelling.bytes[entry.start..entry.end] == name.bytes
}

pub fn Lookups.position(self, group: Int, name: Name) -> Int? {
  claim if result is some(at) { @has_key_at(at, group, name.text) }

  if @index.is_empty() { return none }

  hash = hash_of(group, name)
  var slot = @first_slot(hash)
  while @index[slot] != vacant {
    at = @index[slot]
    entry = @entries[at]
    if entry.hash == hash and entry.group == group and @has_name_at(at, name.text) { return at }
    slot = (slot + 1) & (@index.size - 1)
  }

  none
}

// Adds a key that isn't there yet, and returns its position.
pub fn Lookups.add(edit self, group: Int, name: Name, value: T) -> Int {
  claim result == (old self).count() and @count() == result + 1
  claim @has_key_at(result, group, name.text) and identical(@value_at(result), value)
  claim every at in 0..result {
    @has_key_at(at, (old self).group_at(at), (old self).spelling_at(at))
      and identical(@value_at(at), (old self).value_at(at))
  }

  if 2 * @entries.size == @index.size { @grow() }

  start = @spelling.size
  @spelling.add(name.text)
  @entries.push(Entry { hash: hash_of(group, name), group, start, end: @spelling.size, value })
  @add_to_index(@entries.size - 1)
  @entries.size - 1
}

fn Lookups.grow(edit self) {
  @index = List.filled(max(first_index_size, 2 * @index.size), vacant)
  @entries.reserve_exact(@index.size / 2 - @entries.size)
  for at in 0..@entries.size { @add_to_index(at) }
}

fn Lookups.add_to_index(edit self, at: Int) {
  var slot = @first_slot(@entries[at].hash)
  while @index[slot] != vacant { slot = (slot + 1) & (@index.size - 1) }
  @index[slot] = at
}

fn Lookups.first_slot(self, hash: u64) -> Int { Int(hash & u64(@index.size - 1)) }

fn hash_of(group: Int, name: Name) -> u64 { name.hash ^ mix(u64.wrap(group)) }
