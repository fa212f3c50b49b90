// One file as one run has it, with the run's changes in shadow blocks.
//
// A shadow block holds only the bytes that the run wrote. The rest is filled in at commit, from the
// latest version and not from the snapshot, so runs can change different bytes of the same block.
// That needs no further block, so a commit never runs out of space.

part proofs/draft

import ./changes { Changes }
import ./contents { Contents, Layout, Part, Version }
import ./history { Change }
import ./names { Id }
import ./space { Retired }
import ./spans { Span, Spans }
import ./tree { Tree }

pub type Draft {
  pub readonly file: Id,
  pub readonly is_size_read: Bool = false,
  pub readonly is_removed: Bool = false,
  edits: Box<Edits>? = none,

  // How far `read_ahead` has got.
  fetched: Int = 0,
}

type Edits {
  // The smallest size that the run has given the file. No committed byte from there on survives.
  cut: Int? = none,

  // Their size is the file's if it has been cut, and otherwise the end of the furthest write.
  shadows: Contents = Contents.new(),

  // This stays empty once the shadows are the whole file, since every byte is then the run's own.
  written: Spans = Spans.new(),

  // Appends that fit in the file's last shadow block wait here until `flush`, which has to come
  // before any other use of the file. `tail_room` is how many more bytes fit, if the last call
  // appended.
  tail: List<u8> = [],
  tail_room: Int = 0,
}

// This is about as much as memory can deliver while the processor waits for one small read. A file
// of many more steps would seldom be fetched in time to help.
const read_ahead_step = 2 << 10
const most_read_ahead = 64 * read_ahead_step

pub fn Draft.new(file: Id) -> Draft { Draft { file } }

pub fn Draft.shadow_count(self) -> Int { @edits?.shadows.block_count else 0 }

pub fn Draft.has_changes(self) -> Bool { @edits is not none and not @is_removed }

// Whether the run has made the file, rewritten it or cut it to nothing. No committed byte survives
// that, so the shadows are the whole file.
fn Edits.is_whole_file(self) -> Bool { @cut == 0 }

// The file's size, with the run's changes laid over a version that has `committed_size` bytes.
fn Edits.size_over(self, committed_size: Int) -> Int {
  if @cut is none { max(committed_size, @shadows.size) } else { @shadows.size }
}

// How many of the first `committed_size` bytes are left by the run's cut.
fn Edits.surviving(self, committed_size: Int) -> Int {
  if @cut is some(cut) { min(cut, committed_size) } else { committed_size }
}

// Reading

pub inline fn Draft.size(self, tree: Tree) -> Int {
  claim if @is_flushed() { result == @size_over(tree, @file) }

  edits = @edits else return tree.contents(@file).size
  if edits.cut is none { edits.size_over(tree.contents(@file).size) } else { edits.shadows.size }
}

pub fn Draft.read_size(edit self, tree: Tree) -> Int {
  claim if @is_flushed() { result == @size_over(tree, @file) }
  claim @is_size_read == (old @is_size_read or not @has_own_size())

  if @edits?.cut is none { @is_size_read = true }
  @size(tree)
}

// Returns the first stretch between `start` and `end` that the run hasn't decided for itself. That
// goes past the end of the file too, since finding nothing there is an answer.
pub inline fn Draft.first_dependency(self, start: Int, end: Int) -> Span? {
  proved require @is_flushed()
  claim every layout: Layout {
    every offset in start..(result?.end else end) {
      (@own_byte(layout, offset) is none) == (result is some(span) and offset >= span.start)
    }
  }

  claim if result is some(span) { start <= span.start < span.end <= end }

  if start >= end { return none }
  edits = @edits else return Span { start, end }
  edits.written.first_gap(start, edits.surviving(end))
}

// A small read spends nearly all of its time waiting for memory. So each one also fetches the next
// part of a small file, and after a few of them the rest don't wait. This changes no answer.
pub inline fn Draft.read_ahead(edit self, tree: Tree, offset: Int, count: Int) {
  if @edits is not none { return }

  contents = tree.contents(@file)
  if count > read_ahead_step {
    contents.prefetch_pages(tree.layout, offset, offset + min(count, most_read_ahead))
  } else if @fetched < contents.size <= most_read_ahead {
    if @fetched == 0 { contents.prefetch_pages(tree.layout, 0, contents.size) }
    contents.prefetch(tree.layout, @fetched, @fetched + read_ahead_step)
    @fetched += read_ahead_step
  }
}

// Like `Contents.first_part`, for the file as the run sees it.
pub inline fn Draft.first_part(self, tree: Tree, start: Size, end: Size) -> Part? {
  proved require @is_flushed() and @is_valid(tree.layout)
  claim every offset in start..(result?.start else end) { @byte_over(tree, @file, offset) == 0 }
  claim if result is some(part) {
    start <= part.start < part.start + part.bytes.size <= end
      and every at, byte in part.bytes { byte == @byte_over(tree, @file, part.start + at) }
  }

  edits = @edits else return tree.contents(@file).first_part(tree.layout, start, end)
  if edits.is_whole_file() { return edits.shadows.first_part(tree.layout, start, end) }

  var at = start
  while at < end {
    invariant at >= start and every offset in start..at { @byte_over(tree, @file, offset) == 0 }

    own = edits.written.first_in(at, end) else Span { start: end, end }
    found = tree.contents(@file).first_part(tree.layout, at, edits.surviving(own.start))
      else edits.shadows.first_part(tree.layout, own.start, own.end)

    if found is not none { return found }
    at = own.end
  }

  none
}

// Like `Contents.first_difference`, for the file as the run sees it. If `other` is the very file
// that the run started from, only the run's own bytes have to be looked at.
pub fn Draft.first_difference(self, tree: Tree, other: Contents, started_from_it: Bool) -> Int? {
  spec is_sound = not started_from_it or identical(tree.file(@file), some(other))
  proved require @is_flushed() and @is_valid(tree.layout)
  claim if is_sound { @first_differs_at(tree, other, result) }
  claim if result is some(offset) { 0 <= offset <= other.size }

  (layout, size) = (tree.layout, @size(tree))
  end = min(size, other.size)
  var at = 0
  while at < end {
    invariant 0 <= at <= end
      and if is_sound {
        every offset in 0..at {
          @byte_over(tree, @file, offset) == other.byte(layout, offset)
        }
      }

    committed = @first_dependency(at, end) else Span { start: end, end }
    if @edits is some(edits) {
      own = edits.shadows.first_difference_between(other, layout, at, committed.start)
      if own is not none { return own }
    }

    if committed.start < end and not started_from_it {
      found =
        tree.contents(@file).first_difference_between(other, layout, committed.start, committed.end)
      if found is not none { return found }
    }

    at = committed.end
  }

  if size == other.size { none } else { end }
}

// Changing. The caller first takes the blocks that a change needs.

fn Draft.edits_to_change(edit self) -> edit Edits {
  if @edits is none { @edits = Box.of(Edits {}) }
  (@edits else panic("it was just made")).value
}

pub fn Draft.blocks_to_write(self, layout: Layout, offset: Size, count: Size) -> Int {
  claim count == 0 or result == @write_cost(layout, offset, count)

  if @edits is some(edits) {
    return edits.shadows.missing_blocks(layout, offset, offset + count)
  }

  (offset + count).ceil_div(layout.block_size) - offset / layout.block_size
}

pub fn Draft.write(edit self, layout: Layout, offset: Size, bytes: [u8]) {
  proved require @is_flushed() and @is_valid(layout)
  claim @is_valid(layout)
  claim every at: Size {
    @own_byte(layout, at) == (bytes.get(at - offset) else (old self).own_byte(layout, at))
  }

  claim bytes.is_empty() or every tree: Tree {
    @size_over(tree, @file) == max((old self).size_over(tree, @file), offset + bytes.size)
  }

  claim @shadow_count()
    == (old self).shadow_count() + (old self).write_cost(layout, offset, bytes.size)
  claim @is_flushed() and @has_own_size() == (old self).has_own_size()
  claim if not bytes.is_empty() and offset >= (old @edits?.shadows.size else 0) {
    @ends_in_block(layout)
  }

  edit edits = @edits_to_change()
  proof if old @edits is none and not bytes.is_empty() {
    contents.blank_misses_all(edits.shadows, layout, offset, offset + bytes.size)
  }

  edits.write(layout, offset, bytes)
}

fn Edits.write(edit self, layout: Layout, offset: Size, bytes: [u8]) {
  @shadows.write(layout, offset, bytes)
  if not @is_whole_file() {
    @written.add(Span { start: offset, end: offset + bytes.size })
  }
}

// Call this after writing at the file's end, so that the next appends can use the rest of that
// block.
pub fn Draft.open_tail(edit self, layout: Layout) {
  proved require @is_flushed() and @is_valid(layout) and @ends_in_block(layout)
  proved require @has_own_size() or @is_size_read
  claim @is_valid(layout) and @shadow_count() == (old self).shadow_count()
  claim @has_own_size() == (old self).has_own_size()

  edit edits = @edits_to_change()
  edits.tail_room = edits.shadows.size.round_up(layout.block_size) - edits.shadows.size
}

// Returns false, and does nothing, if the bytes don't fit in the tail.
pub inline fn Draft.append_to_tail(edit self, bytes: [u8]) -> Bool {
  claim result or identical(self, old self)
  claim if result { @waiting() == (old self).waiting() + bytes }

  edit edits = @edits else return false
  if not (0 < bytes.size <= edits.tail_room) { return false }
  edits.tail.extend(bytes)
  edits.tail_room -= bytes.size
  true
}

pub inline fn Draft.flush(edit self, layout: Layout) {
  proved require @is_valid(layout)
  claim @is_flushed() and @is_valid(layout) and @shadow_count() == (old self).shadow_count()
  claim (@edits is none) == (old @edits is none)
  claim every offset: Size {
    @own_byte(layout, offset) == (old self).own_byte(layout, offset)
  }

  claim every tree: Tree {
    every file: Id { @size_over(tree, file) == (old self).size_over(tree, file) }
  }

  claim every offset: Size {
    if @has_written_in_block(layout, offset) { (old self).has_written_in_block(layout, offset) }
  }

  edit edits = @edits else return
  edits.tail_room = 0
  if edits.tail.is_empty() { return }

  spec size = edits.shadows.size
  proof contents.misses_one_at_most(edits.shadows, layout, size - 1, size, size + edits.tail.size)
  edits.write_tail(layout)
}

fn Edits.write_tail(edit self, layout: Layout) {
  tail = @tail.take()
  @write(layout, @shadows.size, tail)
}

// A cut inside a block needs a shadow of it, in which the commit zeroes what was cut off. The run
// can't tell whether there will be anything there by then. If there isn't, the commit frees it.
fn Draft.needs_shadow_to_cut(self, layout: Layout, size: Size) -> Bool {
  claim result == @is_cut_bare(layout, size)

  if size % layout.block_size == 0 { return false }
  edits = @edits else return true
  proof contents.misses_one_at_most(edits.shadows, layout, size - 1, size, size + 1)
  not (edits.cut is some(cut) and cut <= size)
    and edits.shadows.missing_blocks(layout, size, size + 1) == 1
}

// This is negative if resizing would leave the run with fewer blocks.
pub fn Draft.blocks_to_resize(self, layout: Layout, size: Size) -> Int {
  claim result == @resize_cost(layout, size)

  freed = if @edits is some(edits) { edits.shadows.blocks_past(layout, size) } else { 0 }
  Int(@needs_shadow_to_cut(layout, size)) - freed
}

pub fn Draft.resize(edit self, layout: Layout, size: Size) {
  proved require @is_flushed() and @is_valid(layout)
  claim @is_valid(layout)
  claim every offset: Size {
    @own_byte(layout, offset) == if offset < size { (old self).own_byte(layout, offset) } else { 0 }
  }

  claim every tree: Tree { @size_over(tree, @file) == size }
  claim @shadow_count() == (old self).shadow_count() + (old self).resize_cost(layout, size)
  claim @is_flushed() == (old self).is_flushed()

  // It isn't a write, so it gives the commit no reason to add a block.
  claim size == 0 or every offset: Size {
    if @has_written_in_block(layout, offset) { (old self).has_written_in_block(layout, offset) }
  }

  needs_shadow = @needs_shadow_to_cut(layout, size)
  edit edits = @edits_to_change()
  edits.shadows.resize(layout, size)
  if needs_shadow { edits.shadows.take_block(layout, size - 1) }
  edits.written.remove_from(size)
  edits.cut = edits.surviving(size)
}

// Replaces the file's contents, and drops its shadow blocks. What the run has read still counts.
pub fn Draft.rewrite(edit self, layout: Layout, bytes: [u8]) {
  claim @shadow_count() == bytes.size.ceil_div(layout.block_size) and @is_flushed()
  claim @is_valid(layout)
  claim every offset: Size { @own_byte(layout, offset) == (bytes.get(offset) else 0) }
  claim every tree: Tree { @size_over(tree, @file) == bytes.size }

  var shadows = Contents.new()
  proof if not bytes.is_empty() { contents.blank_misses_all(shadows, layout, 0, bytes.size) }
  shadows.write(layout, 0, bytes)
  @edits = Box.of(Edits { cut: 0, shadows })
}

pub fn Draft.remove(edit self) {
  @edits = none
  @is_removed = true
}

// Committing

// Lays the run's changes over the latest version, and hands its shadow blocks to the tree. `file`
// is the id that the file has there.
pub fn Draft.publish(
  take self,
  file: Id,
  edit tree: Tree,
  edit changes: Changes,
  edit retired: Retired,
  oldest_held: Version?,
) {
  proved require @is_valid(tree.layout)
  claim every earlier: Tree {
    if could_be_held(earlier, old tree, oldest_held)
        and (@file >= 0 or earlier.file(file) is none)
        and (old changes).has_all_between(earlier, old tree) {
      changes.has_all_between(earlier, tree)
    }
  }

  claim tree.has_same_files(old tree, file) and @is_published(old tree, tree, file)
  claim tree.blocks() + retired.blocks()
    == (old tree).blocks() + (old retired).blocks() + @shadow_count()

  // The file gains a block only where the run wrote, so a gap stays a gap however it's resized.
  claim every offset: Size {
    if tree.has_block(file, offset) and not (old tree).has_block(file, offset) {
      @has_written_in_block(tree.layout, offset)
    }
  }

  if @is_removed {
    _ = tree.set_file(file, none, edit retired)
    changes.forget(file)
    if @edits is not none { panic("a removed file can't be changed") }
    return
  }

  @flush(tree.layout)
  var edits = @edits.take() else return
  version = tree.version
  if edits.is_whole_file() {
    if @file >= 0 and not tree.has_file(file) { panic("a run's names were validated") }
    size = edits.shadows.size
    size_before = tree.set_file(file, take edits.shadows, edit retired)
    changes.record(file, Change { start: 0, end: max(size_before, size), version }, oldest_held)
    return
  }

  size_before = tree.contents(file).size
  surviving = edits.surviving(size_before)
  size = edits.size_over(size_before)
  tree.patch_file(file, surviving, size, take edits.shadows, edits.written, edit retired)

  // A byte that comes or goes has changed too, even if it's only a zero in a gap.
  edits.written.add(Span { start: surviving, end: max(size_before, size) })
  record_all(edit changes, file, edits.written, version, oldest_held)
}

fn record_all(
  edit changes: Changes,
  file: Id,
  spans: Spans,
  version: Version,
  oldest_held: Version?,
) {
  claim has_recorded(old changes, changes, file, spans, Size.largest(), version, oldest_held)

  var at = 0
  while spans.first_in(at, Size.largest()) is some(span) {
    invariant 0 <= at <= Size.largest()
      and has_recorded(old changes, changes, file, spans, at, version, oldest_held)

    changes.record(file, Change { start: span.start, end: span.end, version }, oldest_held)
    at = span.end
  }
}
