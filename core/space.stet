// Counts a volume's free blocks, and the old ones that are kept for the versions that are held.
// Each open run has a hold on the version that it sees, and each vintage has one on its own.
//
// An old block that a held version has is left in the care of the newest held version. When that
// loses its last hold, the block passes to the one before if that has it too, and is otherwise
// free. So a slow run holds on to its own version of the tree, and to none of those that came and
// went after it.

import sorted { SortedMap }
import ./contents { Version }

pub type BlockCount = Int where 0 <= it <= 1 << 32

pub type Space {
  pub readonly capacity: BlockCount,
  pub readonly free: BlockCount,
  held_versions: SortedMap<Version, Held> = SortedMap.new(),
} where free <= capacity
  claim @held_versions.is_valid()
  claim every entry in @held_versions.entries() { entry.value.holds > 0 }

// A version's count of holds, and the old blocks that are in its care.
type Held { holds: Int = 0, kept: Heap<Kept> = Heap() }
  claim is_heap(@kept.items(), is_newer)

pub data Kept { since: Version, blocks: Int }

// How many runs and vintages hold this version.
pub spec fn Space.holds_on(self, version: Version) -> Int {
  claim result >= 0

  @held_versions.get(version)?.holds else 0
}

// The number of old blocks that are kept.
pub spec fn Space.kept(self) -> Int {
  @held_versions.entries().sum(entry => entry.value.kept.items().sum(group => group.blocks))
}

// The number of those that this version had: they date from no later, and were still there.
pub spec fn Space.kept_for(self, version: Version) -> Int {
  @held_versions.entries()
    .sum(entry => if entry.key >= version { seen_by(entry.value.kept.items(), version) } else { 0 })
}

// Whether anything is kept for this version or a later one.
pub spec fn Space.keeps_any_from(self, version: Version) -> Bool {
  any entry in @held_versions.entries() { entry.key >= version and entry.value.kept.size > 0 }
}

// The number of those that only one hold on this version needs.
pub spec fn Space.kept_just_for(self, version: Version) -> Int {
  held = @held_versions.get(version) else return 0
  if held.holds > 1 { return 0 }

  groups = held.kept.items()
  groups.sum(group => group.blocks)
    - if @held_before(version) is some(previous) { seen_by(groups, previous) } else { 0 }
}

// Whether it has the same blocks free, and keeps the same ones for each version.
pub spec fn Space.is_as_full_as(self, was: Space) -> Bool {
  @capacity == was.capacity
    and @free == was.free
    and @kept() == was.kept()
    and every version: Version {
      @kept_for(version) == was.kept_for(version)
        and (was.keeps_any_from(version) or not @keeps_any_from(version))
    }
}

pub spec fn seen_by(groups: [Kept], version: Version) -> Int {
  groups.sum(group => if group.since <= version { group.blocks } else { 0 })
}

pub proof fn nothing_is_kept_without_holds(space: Space) {
  require every version: Version { space.holds_on(version) == 0 }
  claim space.kept() == 0

  if space.held_versions.entries().first() is some(entry) { prove space.holds_on(entry.key) > 0 }
}

pub fn Space.new(capacity: BlockCount) -> Space {
  claim result.capacity == capacity and result.free == capacity and result.kept() == 0
  claim every version: Version {
    result.holds_on(version) == 0 and not result.keeps_any_from(version)
  }

  Space { capacity, free: capacity }
}

// Takes this many blocks, or returns them if it's negative. If too few are free, it takes none and
// returns false.
pub fn Space.charge(edit self, blocks: Int) -> Bool {
  claim result == (blocks <= old @free)
  claim @free == old @free - (if result { blocks } else { 0 })

  if blocks > @free { return false }
  @free -= blocks
  true
}

pub fn Space.release(edit self, blocks: Int) {
  claim @free == old @free + blocks

  @free += blocks
}

pub fn Space.oldest_held(self) -> Version? {
  claim every version: Version {
    if @holds_on(version) > 0 { result is some(oldest) and oldest <= version }
  }

  @held_versions.first()?.key
}

pub fn Space.add_hold(edit self, version: Version) {
  claim @free == old @free and @kept() == (old self).kept()
  claim every other: Version {
    @holds_on(other) == (old self).holds_on(other) + Int(other == version)
  }

  claim every other: Version { @kept_for(other) == (old self).kept_for(other) }
  claim every other: Version {
    (old self).keeps_any_from(other) or not @keeps_any_from(other)
  }

  @held_versions.get_or_insert(version, Held {}).holds += 1
}

pub fn Space.drop_hold(edit self, version: Version) {
  claim @free == old @free + (old self).kept_just_for(version)
  claim @free + @kept() == old @free + (old self).kept()
  claim if (old self).holds_on(version) > 1 or not (old self).keeps_any_from(version) {
    @free == old @free
  }

  claim every other: Version {
    other < version or (old self).keeps_any_from(other) or not @keeps_any_from(other)
  }

  claim (old self).holds_on(version) > 0
  claim every other: Version {
    @holds_on(other) == (old self).holds_on(other) - Int(other == version)
  }

  // No block is freed while a version that has it is held.
  claim every other: Version {
    if @holds_on(other) > 0 { @kept_for(other) == (old self).kept_for(other) }
  }

  edit held = @held_versions.get(version) else panic("only a held version can lose a hold")
  if held.holds > 1 {
    held.holds -= 1
    return
  }

  var kept = (@held_versions.remove(version) else panic("it was just found")).kept
  previous = @held_before(version) else {
    @release(kept.unordered().sum(group => group.blocks))
    return
  }

  @release(remove_after(edit kept, previous))

  // What's left in `kept` is all that the earlier versions could see of it.
  prove every other: Version {
    if @holds_on(other) > 0 {
      (other <= previous or other > version)
        and (old self).kept_for(other)
          == @kept_for(other) + if other <= previous { seen_by(kept.items(), other) } else { 0 }
    }
  }

  edit heir = @held_versions.get(previous) else panic("it was just found")
  merge(edit heir.kept, kept)
}

// Counts the blocks that `drop_hold` would free.
pub fn Space.freed_by_dropping(self, version: Version) -> Int {
  claim result == @kept_just_for(version)

  held = @held_versions.get(version) else panic("only a held version can lose a hold")
  if held.holds > 1 { return 0 }

  kept = held.kept.unordered()
  previous = @held_before(version) else return kept.sum(group => group.blocks)
  kept.sum(group => if group.since > previous { group.blocks } else { 0 })
}

fn Space.held_before(self, version: Version) -> Version? {
  claim if result is some(previous) { previous < version and @holds_on(previous) > 0 }
  claim every other: Version {
    if other < version and @holds_on(other) > 0 { result is some(previous) and other <= previous }
  }

  @held_versions.iter().less_than(version).descending().first()?.key
}

// Removes the blocks that are too new for this version, and returns how many there were.
fn remove_after(edit kept: Heap<Kept>, version: Version) -> Int {
  proved require is_heap(kept.items(), is_newer)
  claim is_heap(kept.items(), is_newer)
  claim kept.items().sum(group => group.blocks) == seen_by(kept.items(), version)
  claim kept.items().sum(group => group.blocks) + result
    == (old kept).items().sum(group => group.blocks)
  claim every other: Version {
    other > version or seen_by(kept.items(), other) == seen_by((old kept).items(), other)
  }

  claim (old kept).size > 0 or result == 0

  var blocks = 0
  while kept.peek() is some(newest) and newest.since > version {
    blocks += newest.blocks
    kept.pop(is_newer)
  }

  blocks
}

// Moving the smaller heap into the larger keeps a value from being moved once for each version.
fn merge(edit kept: Heap<Kept>, take more: Heap<Kept>) {
  spec both = (old kept).items() + (old more).items()
  proved require is_heap(kept.items(), is_newer) and is_heap(more.items(), is_newer)
  claim is_heap(kept.items(), is_newer)
  claim kept.items().sum(group => group.blocks) == both.sum(group => group.blocks)
  claim every version: Version { seen_by(kept.items(), version) == seen_by(both, version) }

  if kept.size < more.size { swap(edit kept, edit more) }
  for done, group in more.unordered() {
    invariant (kept.items() + more.items()[done..]).sum(each => each.blocks)
      == both.sum(each => each.blocks)
    invariant every version: Version {
      seen_by(kept.items(), version) + seen_by(more.items()[done..], version)
        == seen_by(both, version)
    }

    kept.push(group, is_newer)
  }
}

// The blocks that one commit has replaced or removed, counted by the version that they date from.
pub type Retired { pub readonly groups: List<Kept> = [] }

pub spec fn Retired.blocks(self) -> Int { @groups.sum(group => group.blocks) }

pub fn Retired.new() -> Retired { Retired {} }

pub fn Retired.add(edit self, since: Version, blocks: Int) {
  claim @blocks() == (old self).blocks() + blocks

  if edit @groups.last() is some(last) and last.since == since {
    last.blocks += blocks
  } else {
    @groups.push(Kept { since, blocks })
  }
}

// If the newest held version doesn't have a block, no other does.
pub fn Space.retire(edit self, retired: Retired) {
  claim @free + @kept() == old @free + (old self).kept() + retired.blocks()
  claim every version: Version { @holds_on(version) == (old self).holds_on(version) }

  claim every version: Version {
    (old self).keeps_any_from(version)
      or not @keeps_any_from(version)
      or any held: Version { held >= version and @holds_on(held) > 0 }
  }

  // Every block of a version that's held is kept.
  claim every version: Version {
    if @holds_on(version) > 0 {
      @kept_for(version) == (old self).kept_for(version) + seen_by(retired.groups, version)
    }
  }

  newest = @held_versions.last()?.key
  prove every version: Version {
    if @holds_on(version) > 0 { newest is some(last) and version <= last }
  }

  for done, group in retired.groups {
    invariant @free + @kept()
      == old @free + (old self).kept() + retired.groups[..done].sum(each => each.blocks)
    invariant every version: Version { @holds_on(version) == (old self).holds_on(version) }
    invariant every version: Version {
      (old self).keeps_any_from(version)
        or not @keeps_any_from(version)
        or (newest is some(last) and last >= version and @holds_on(last) > 0)
    }

    invariant every version: Version {
      if @holds_on(version) > 0 {
        @kept_for(version)
          == (old self).kept_for(version) + seen_by(retired.groups[..done], version)
      }
    }

    if newest is some(version) and version >= group.since {
      @leave_with(version, group)
    } else {
      @release(group.blocks)
    }
  }
}

fn Space.leave_with(edit self, keeper: Version, group: Kept) {
  claim @free == old @free and @kept() == (old self).kept() + group.blocks
  claim every version: Version { @holds_on(version) == (old self).holds_on(version) }
  claim every version: Version {
    version <= keeper or (old self).keeps_any_from(version) or not @keeps_any_from(version)
  }

  claim every version: Version {
    @kept_for(version)
      == (old self).kept_for(version)
        + if group.since <= version <= keeper { group.blocks } else { 0 }
  }

  edit held = @held_versions.get(keeper) else panic("it was just found")
  held.kept.push(group, is_newer)
}

fn is_newer(a: Kept, b: Kept) -> Bool { a.since > b.since }
