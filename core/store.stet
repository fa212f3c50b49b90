// What all of a volume's runs share. A run needs it only to begin, to take blocks and to end.

import ./changes { Changes }
import ./contents { BlockSize, Layout, Version }
import ./failures { Error }
import ./space { BlockCount, Space }
import ./tree { Tree }

// A vintage holds its version just as an idle run would. So its blocks are kept, and so is
// the record of what has changed since.
pub data Store {
  latest: Frozen<Tree>,
  space: Space,
  changes: Changes = Changes.new(),
  vintages: Map<Text, Frozen<Tree>> = Map(),
}

// `blocks` is how many would be freed by releasing just this vintage now.
pub data Vintage { name: Text, version: Int, blocks: Int }

// The number of blocks that open runs have: all that aren't free, in a file or kept for a version.
pub spec fn Store.lent(self) -> Int {
  @space.capacity - @space.free - @latest.blocks() - @space.kept()
}

// The number of holds on this version that aren't a vintage's.
pub spec fn Store.runs_on(self, version: Version) -> Int {
  @space.holds_on(version) - @vintages.values().count(vintage => vintage.version == version)
}

// Whether each of these names was unused and is now the snapshot's, and every other is as it was.
pub spec fn Store.has_kept(self, was: Store, names: Set<Text>, snapshot: Frozen<Tree>) -> Bool {
  every name: Text {
    if names.has(name) {
      not was.vintages.has(name) and identical(@vintages.get(name), some(snapshot))
    } else {
      identical(@vintages.get(name), was.vintages.get(name))
    }
  }
}

pub proof fn vintages_are_held(store: Store) {
  claim every version: Version { store.space.holds_on(version) >= store.runs_on(version) }
  claim every _, vintage in store.vintages {
    store.space.holds_on(vintage.version) > store.runs_on(vintage.version)
  }
}

// Nothing is on a version that's still to come, and no block of the latest one is old.
pub spec fn Store.is_in_order(self) -> Bool {
  not @space.keeps_any_from(@latest.version)
    and every version: Version { version <= @latest.version or @space.holds_on(version) == 0 }
}

// Whether it has a record of everything that has changed since this snapshot.
pub spec fn Store.accounts_for(self, snapshot: Tree) -> Bool {
  opaque

  (snapshot.version < @latest.version or identical(snapshot, @latest.value))
    and snapshot.layout == @latest.layout
    and snapshot.last_file <= @latest.last_file
    and @latest.has_marked_since(snapshot)
    and @changes.has_all_between(snapshot, @latest)
}

pub fn Store.new(blocks: BlockCount, block_size: BlockSize) -> Store {
  Store {
    latest: Frozen.of(Tree.new(Layout.new(block_size), blocks * block_size)),
    space: Space.new(blocks),
  }
}

// Vintages

pub fn Store.vintage(self, name: Str) -> Frozen<Tree> fails Error {
  @vintages.get(name) else fail Error { path: name, reason: :no_vintage }
}

pub fn Store.vintage_or_latest(self, name: Str?) -> Frozen<Tree> fails Error {
  if name is some(given) { @vintage(given) } else { @latest }
}

pub fn Store.check_new_name(self, name: Str) fails Error {
  if name.is_empty() { fail Error { path: name, reason: :empty_name } }
  if @vintages.has(name) { fail Error { path: name, reason: :name_in_use } }
}

// Gives each of these unused names to a snapshot, which is the latest or is still held.
pub fn Store.keep(edit self, names: Set<Text>, snapshot: Frozen<Tree>) {
  proved require every name in names { not @vintages.has(name) }
  claim @has_kept(old self, names, snapshot)
  claim @space.is_as_full_as(old @space) and every version: Version {
    @runs_on(version) == (old self).runs_on(version)
      and @space.holds_on(version)
        == (old @space).holds_on(version) + if version == snapshot.version { names.size } else { 0 }
  }

  for name in names {
    @space.add_hold(snapshot.version)
    @vintages[name] = snapshot
  }
}

pub fn Store.release(edit self, name: Str) fails Error {
  released = @vintages.swap_remove(name) else fail Error { path: name, reason: :no_vintage }
  @space.drop_hold(released.version)
}

pub fn Store.list_vintages(self) -> List<Vintage> {
  claim every name, _ in @vintages {
    any vintage in result { vintage.name == name }
  }

  claim result.size == @vintages.size and every vintage in result {
    @vintages.get(vintage.name)?.version == vintage.version
      and vintage.blocks == @space.kept_just_for(vintage.version)
  }

  var listed = @vintages.map((name, snapshot) => {
    Vintage { name, version: snapshot.version, blocks: @space.freed_by_dropping(snapshot.version) }
  })

  listed.sort_by(vintage => (vintage.version, vintage.name[..]))
  listed
}
