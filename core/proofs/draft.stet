// What a draft means, for the claims on it.

part of draft

// The byte that the run has put at this offset, or none if it has left that to the committed file.
// What the run has cut off is its own too, and is 0.
pub spec fn Draft.own_byte(self, layout: Layout, offset: Int) -> u8? {
  edits = try @edits
  if edits.tail.get(offset - edits.shadows.size) is some(byte) { return byte }
  is_own = edits.written.covers(offset) or (edits.cut is some(cut) and offset >= cut)
  if is_own { edits.shadows.byte(layout, offset) } else { none }
}

// The file's bytes and size, with the run's changes laid over a version in which it has this id.
pub spec fn Draft.byte_over(self, tree: Tree, file: Id, offset: Int) -> u8 {
  @own_byte(tree.layout, offset) else (tree.byte(file, offset) else 0)
}

pub spec fn Draft.size_over(self, tree: Tree, file: Id) -> Int {
  committed = tree.file(file)?.size else 0
  edits = @edits else return committed
  own = edits.shadows.size + edits.tail.size
  if edits.cut is none { max(committed, own) } else { own }
}

// Whether `found` is the first offset at which the run's file differs from another, or that only
// one of them has, and is none only if they're the same.
pub spec fn Draft.first_differs_at(self, tree: Tree, other: Contents, found: Int?) -> Bool {
  size = @size_over(tree, @file)
  shorter = min(size, other.size)
  is_same_before = every offset in 0..(found else size) {
    @byte_over(tree, @file, offset) == other.byte(tree.layout, offset)
  }

  is_same_before and match found {
    some(offset) if 0 <= offset < shorter =>
      @byte_over(tree, @file, offset) != other.byte(tree.layout, offset)
    some(offset) => offset == shorter and size != other.size
    none => size == other.size
  }
}

// Whether the run has given the file a size, and so doesn't depend on the one it had.
pub spec fn Draft.has_own_size(self) -> Bool { @edits?.cut is not none }

// Whether the run has cut the file to nothing, as making or rewriting it also does.
spec fn Edits.owns_every_byte(self) -> Bool { @cut == 0 }

pub spec fn Draft.is_valid(self, layout: Layout) -> Bool {
  edits = @edits else return true
  @is_tail_in_block(layout)
    and (edits.tail_room == 0 or @has_own_size() or @is_size_read)
    and edits.shadows.is_clean(layout)
    and 0 <= (edits.cut else 0) <= edits.shadows.size
    and (edits.owns_every_byte() or edits.shadows.holds_only(layout, edits.written))
    and every offset: Size {
      offset < edits.shadows.size or not edits.written.covers(offset)
    }
}

// Whether the appends that are waiting, and any more that there's room for, need no further block.
spec fn Draft.is_tail_in_block(self, layout: Layout) -> Bool {
  edits = @edits else return true
  size = edits.shadows.size
  @is_flushed()
    or (edits.tail_room >= 0
      and size > 0
      and edits.shadows.has_block(layout, size - 1)
      and size + edits.tail.size + edits.tail_room <= size.round_up(layout.block_size))
}

// The appended bytes that haven't been flushed.
pub spec fn Draft.waiting(self) -> [u8] { @edits?.tail else [] }

pub spec fn Draft.is_flushed(self) -> Bool {
  edits = @edits else return true
  edits.tail.size == 0 and edits.tail_room == 0
}

// The number of blocks that a write would take, and that resizing would take or return.
pub spec fn Draft.write_cost(self, layout: Layout, offset: Size, count: Size) -> Int {
  if count == 0 { return 0 }
  edits =
    @edits else return (offset + count).ceil_div(layout.block_size) - offset / layout.block_size
  edits.shadows.missing(layout, offset, offset + count)
}

pub spec fn Draft.resize_cost(self, layout: Layout, size: Size) -> Int {
  Int(@is_cut_bare(layout, size))
    - if @edits is some(edits) { edits.shadows.past(layout, size) } else { 0 }
}

spec fn Draft.is_cut_bare(self, layout: Layout, size: Size) -> Bool {
  size % layout.block_size != 0
    and not (@edits is some(edits)
      and (edits.shadows.has_block(layout, size - 1) or (edits.cut is some(cut) and cut <= size)))
}

pub spec fn Draft.ends_in_block(self, layout: Layout) -> Bool {
  @edits is some(edits)
    and edits.shadows.size > 0
    and edits.shadows.has_block(layout, edits.shadows.size - 1)
}

// Whether the file that has this id is now just what the run's changes make of what it was.
pub spec fn Draft.is_published(self, was: Tree, now: Tree, file: Id) -> Bool {
  if @is_removed { return now.file(file) is none }
  if @edits is none { return identical(now.file(file), was.file(file)) }

  size = @size_over(was, file)
  now.file(file)?.size == size
    and every offset in 0..size { now.byte(file, offset) == @byte_over(was, file, offset) }
}

// Whether the run has written or appended in the block that this offset is in. Once it owns every
// byte, it keeps no list of what it wrote, so every block counts.
pub spec fn Draft.has_written_in_block(self, layout: Layout, offset: Int) -> Bool {
  edits = @edits else return false
  start = offset / layout.block_size * layout.block_size
  size = edits.shadows.size
  edits.owns_every_byte()
    or layout.is_block_written(edits.written, offset)
    or max(start, size) < min(start + layout.block_size, size + edits.tail.size)
}

// Whether a run or a vintage could still hold this earlier version, while `tree` is being
// committed.
pub spec fn could_be_held(earlier: Tree, tree: Tree, oldest_held: Version?) -> Bool {
  oldest_held is some(oldest)
    and oldest <= earlier.version < tree.version
    and earlier.layout == tree.layout
}

// Whether the held versions have learned of just the bytes in `spans` that come before `end`.
spec fn has_recorded(
  was: Changes,
  now: Changes,
  file: Id,
  spans: Spans,
  end: Int,
  version: Version,
  oldest_held: Version?,
) -> Bool {
  oldest = oldest_held else return true
  every id: Id {
    every at: Size {
      every since in oldest..version {
        now.has_changed(id, at, since)
          == (was.has_changed(id, at, since) or (id == file and at < end and spans.covers(at)))
      }
    }
  }
}
