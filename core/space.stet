// Counts a volume's free blocks, and the old ones that are kept for open snapshots.
//
// An old block that a snapshot can see is left in the care of the newest snapshot. When that
// closes, the block passes to the one before if that can see it too, and is otherwise free. So a
// slow run holds on to its own version of the tree, and to none of those that came and went after
// it.

import sorted { SortedMap }
import ./contents { Version }

pub type BlockCount = Int where 0 <= it <= 1 << 32

pub type Space {
  pub readonly capacity: BlockCount,
  pub readonly free: BlockCount,
  snapshots: SortedMap<Version, Snapshot> = SortedMap.new(),
} where free <= capacity

type Snapshot { runs: Int = 0, kept: Heap<Kept> = Heap() }
pub data Kept { since: Version, blocks: Int }

pub fn Space.new(capacity: BlockCount) -> Space { Space { capacity, free: capacity } }

// Takes this many blocks, or returns them if it's negative. If too few are free, it takes none and
// returns false.
pub fn Space.charge(edit self, blocks: Int) -> Bool {
  claim result == (blocks <= old @free)
  claim @free == old @free - (if result { blocks } else { 0 })

  if blocks > @free { return false }
  @free -= blocks
  true
}

pub fn Space.release(edit self, blocks: Int) {
  claim @free == old @free + blocks

  @free += blocks
}

pub fn Space.oldest_snapshot(self) -> Version? { @snapshots.first()?.key }

pub fn Space.open_snapshot(edit self, version: Version) {
  @snapshots.get_or_insert(version, Snapshot {}).runs += 1
}

pub fn Space.close_snapshot(edit self, version: Version) {
  edit snapshot = @snapshots.get(version) else panic("a run's snapshot is open")
  snapshot.runs -= 1
  if snapshot.runs > 0 { return }

  var kept = replace(edit snapshot.kept, Heap())
  _ = @snapshots.remove(version)
  previous = @snapshots.iter().less_than(version).descending().first()?.key else {
    @release(kept.unordered().sum(old_blocks => old_blocks.blocks))
    return
  }

  while kept.peek() is some(newest) and newest.since > previous {
    @release(newest.blocks)
    kept.pop(is_newer)
  }

  // Moving the smaller heap into the larger keeps a value from being moved once for each snapshot.
  edit heir = @snapshots.get(previous) else panic("it was just found")
  if heir.kept.size < kept.size { swap(edit heir.kept, edit kept) }
  for value in kept.unordered() { heir.kept.push(value, is_newer) }
}

// The blocks that one commit has replaced or removed, counted by the version that they date from.
pub type Retired { pub readonly groups: List<Kept> = [] }

pub spec fn Retired.blocks(self) -> Int { @groups.sum(group => group.blocks) }

pub fn Retired.new() -> Retired { Retired {} }

pub fn Retired.add(edit self, since: Version, blocks: Int) {
  claim @blocks() == (old self).blocks() + blocks

  if edit @groups.last() is some(last) and last.since == since {
    last.blocks += blocks
  } else {
    @groups.push(Kept { since, blocks })
  }
}

// If the newest snapshot can't see a block, no other can.
pub fn Space.retire(edit self, retired: Retired) {
  newest = @snapshots.last()?.key
  for group in retired.groups {
    if newest is some(version) and version >= group.since {
      edit snapshot = @snapshots.get(version) else panic("it was just found")
      snapshot.kept.push(group, is_newer)
    } else {
      @release(group.blocks)
    }
  }
}

fn is_newer(a: Kept, b: Kept) -> Bool { a.since > b.since }
