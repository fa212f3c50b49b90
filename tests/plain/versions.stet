// A map that remembers what it held in earlier versions, for as long as a snapshot can see them.
// Folders keep their names in one, and files their sizes and blocks.

// The number of commits that have changed the volume.
pub type Version = Int

pub type Versions<K: Key + Copy + Owned, T: Plain> { histories: Map<K, History<T>> }

// `past` has the earlier values that snapshots can see, oldest first. Before the first of them, the
// key had no value.
type History<T: Plain> { latest: Value<T>, past: List<Value<T>> }
type Value<T: Plain> { value: T?, since: Version }

// What became of a key's old value. One that's kept has to be passed to `forget` later, and is
// known by the version in which it was set.
pub type Replaced<T: Plain> = nothing | dropped(T) | kept(Version)

pub fn Versions.new() -> Versions<K, T> { Versions { histories: Map() } }

// Counts the keys that have a value now, or in any snapshot.
pub fn Versions.key_count(self) -> Size { @histories.size }

pub fn Versions.remembers(self, key: read K) -> Bool { @histories.has(key) }

pub fn Versions.latest(self, key: read K) -> T? { (try @histories.get(key)).latest.value }

// Whether the key has a value, and got it before `version`.
pub fn Versions.was_set_before(self, key: read K, version: Version) -> Bool {
  @histories.get(key) is some(history)
    and history.latest.value is not none
    and history.latest.since < version
}

pub fn Versions.at(self, key: read K, snapshot: Version) -> T? {
  (try @histories.get(key)).at(snapshot)
}

// Returns whether any entry in the snapshot passes the test, and stops at the first that does.
pub fn Versions.any_at(self, snapshot: Version, matches: fn(K, T) -> Bool) -> Bool {
  @histories.any((key, history) => history.at(snapshot) is some(value) and matches(key, value))
}

pub fn Versions.each_at(self, snapshot: Version, visit: fn(K, T)) {
  for key, history in @histories {
    if history.at(snapshot) is some(value) { visit(key, value) }
  }
}

// Sets or removes a key as of `version`. `newest` is the newest open snapshot, and if that can't
// see the old value, no other can.
pub fn Versions.set(
  edit self,
  key: read K,
  value: T?,
  version: Version,
  newest: Version?,
) -> Replaced<T> {
  edit history = @histories.get(key) else {
    if value is not none {
      @histories.set(key, History { latest: Value { value, since: version }, past: [] })
    }

    return :nothing
  }

  before = replace(edit history.latest, Value { value, since: version })
  if newest is some(snapshot) and snapshot >= before.since {
    history.past.push(before)
    return :kept(before.since)
  }

  if history.is_blank() { @histories.swap_remove(key) }
  if before.value is some(dropped) { :dropped(dropped) } else { :nothing }
}

// Removes and returns a value that `set` kept, once no snapshot can see it.
pub fn Versions.forget(edit self, key: read K, since: Version) -> T? {
  edit history = @histories.get(key) else panic("a key with a kept value has a history")
  at = history.past.partition_point(earlier => earlier.since < since)
  forgotten = history.past.remove(at)
  if forgotten.since != since { panic("a kept value is forgotten only once") }
  if history.is_blank() {
    @histories.swap_remove(key)
  } else if history.past.is_empty() {
    history.past = []  // This frees its memory, which every block of a large file would keep.
  }

  forgotten.value
}

fn History.at(self, snapshot: Version) -> T? {
  if @latest.since <= snapshot { return @latest.value }
  (try @past.get(@past.partition_point(earlier => earlier.since <= snapshot) - 1)).value
}

fn History.is_blank(self) -> Bool { @latest.value is none and @past.is_empty() }
