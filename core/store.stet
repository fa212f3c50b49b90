// What all of a volume's runs share. A run needs it only to begin, to take blocks and to end.

import ./changes { Changes }
import ./contents { BlockSize, Layout, Version }
import ./space { BlockCount, Space }
import ./tree { Tree }

pub data Store { latest: Frozen<Tree>, space: Space, changes: Changes = Changes.new() }

// The number of blocks that open runs have: all that aren't free, in a file or kept for a snapshot.
pub spec fn Store.lent(self) -> Int {
  @space.capacity - @space.free - @latest.blocks() - @space.kept()
}

// No run is on a version that's still to come, and no block of the latest one is old.
pub spec fn Store.is_in_order(self) -> Bool {
  not @space.keeps_any_from(@latest.version)
    and every version: Version { version <= @latest.version or @space.holds_on(version) == 0 }
}

// Whether it has a record of everything that has changed since this snapshot.
pub spec fn Store.accounts_for(self, snapshot: Tree) -> Bool {
  opaque

  (snapshot.version < @latest.version or identical(snapshot, @latest.value))
    and snapshot.layout == @latest.layout
    and snapshot.last_file <= @latest.last_file
    and @latest.has_marked_since(snapshot)
    and @changes.has_all_between(snapshot, @latest)
}

pub fn Store.new(blocks: BlockCount, block_size: BlockSize) -> Store {
  Store {
    latest: Frozen.of(Tree.new(Layout.new(block_size), blocks * block_size)),
    space: Space.new(blocks),
  }
}
