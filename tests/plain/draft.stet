// One file as one run has it: what the run has read of it, and its changes in shadow blocks.
//
// A shadow block holds only the bytes that the run wrote. The rest is filled in at commit, from the
// latest version and not from the snapshot, so runs can change different bytes of the same block.
// That needs no further block, so a commit never runs out of space.

import ../../core/failures { Changed }
import ./pool { Block }
import ./spans { Span, Spans }
import ./tree { Id, Tree }
import ./versions { Version }

pub type Draft {
  file: Id,
  snapshot: Version,
  snapshot_size: Int,

  // The smallest size that the run has given the file. No committed byte from there on survives.
  cut: Int? = none,

  // The file's size if it has been cut, and otherwise the end of the furthest write.
  own_size: Int = 0,

  // The blocks that the run has taken, by position in the file. They cover `written`.
  shadows: Map<Int, Block> = Map(),
  written: Spans = Spans.new(),

  // What the run's answers have depended on. A read counts past the end of the file too, since
  // finding nothing there is an answer.
  bytes_read: Spans = Spans.new(),
  is_size_read: Bool = false,
  is_removed: Bool = false,
}

pub fn Draft.open(tree: Tree, file: Id, snapshot: Version) -> Draft {
  Draft { file, snapshot, snapshot_size: tree.size_at(file, snapshot) }
}

pub fn Draft.shadow_count(self) -> Size { @shadows.size }

pub fn Draft.has_changes(self) -> Bool { not @is_removed and (@cut is not none or @own_size > 0) }

// The file's size, with the run's changes laid over a version that has `committed_size` bytes.
fn Draft.size_over(self, committed_size: Int) -> Int {
  if @cut is none { max(committed_size, @own_size) } else { @own_size }
}

// How many of the first `committed_size` bytes are left by the run's cut.
fn Draft.surviving(self, committed_size: Int) -> Int {
  if @cut is some(cut) { min(cut, committed_size) } else { committed_size }
}

// Reading

pub fn Draft.read_size(edit self) -> Int {
  if @cut is none { @is_size_read = true }
  @size_over(@snapshot_size)
}

// Notes a read of `count` bytes, and returns how many of them the file has.
pub fn Draft.note_read(edit self, offset: Size, count: Size) -> Size {
  @written.each_gap(offset, @surviving(offset + count), (start, end) => {
    @bytes_read.add(Span { start, end })
  })

  (@size_over(@snapshot_size) - offset).clamp(0, count)
}

// Fills `out` with bytes that `note_read` has said are there.
pub fn Draft.copy_out(self, tree: Tree, offset: Int, edit out: [u8]) {
  end = offset + out.size
  var at = offset
  while @written.first_in(at, end) is some(own) {
    @copy_committed(tree, at, edit out[at - offset..own.start - offset])
    each_piece(own.start, own.end, tree.pool.block_size, piece => {
      out[piece.start - offset..piece.end - offset].copy_from(
        tree.pool.load(@shadows[piece.index], piece.at, piece.size())
      )
    })

    at = own.end
  }

  @copy_committed(tree, at, edit out[at - offset..])
}

// Returns the positions at which the file may have a block, in no order.
pub fn Draft.indexes(self, tree: Tree) -> List<Int> {
  tree.indexes_at(@file, @snapshot) + @shadows.keys()
}

pub fn Draft.size(self) -> Int { @size_over(@snapshot_size) }

fn Draft.copy_committed(self, tree: Tree, offset: Int, edit out: [u8]) {
  end = @surviving(@snapshot_size).clamp(offset, offset + out.size)
  each_piece(offset, end, tree.pool.block_size, piece => {
    edit part = out[piece.start - offset..piece.end - offset]
    if tree.block_at(@file, piece.index, @snapshot) is some(block) {
      part.copy_from(tree.pool.load(block, piece.at, piece.size()))
    } else {
      part.fill(0)
    }
  })

  out[end - offset..].fill(0)
}

// Changing. The caller checks first that there are enough free blocks.

pub fn Draft.blocks_to_write(self, tree: Tree, offset: Size, count: Size) -> Int {
  var needed = 0
  each_piece(offset, offset + count, tree.pool.block_size, piece => {
    if not @shadows.has(piece.index) { needed += 1 }
  })

  needed
}

pub fn Draft.write(edit self, edit tree: Tree, offset: Size, bytes: [u8]) {
  if bytes.is_empty() { return }

  end = offset + bytes.size
  block_size = tree.pool.block_size
  each_piece(offset, end, block_size, piece => {
    shadow: Block = @shadows.get_or_insert_by(piece.index, () => tree.pool.allocate())
    tree.pool.store(shadow, piece.at, bytes[piece.start - offset..piece.end - offset])
  })

  @written.add(Span { start: offset, end })
  @own_size = max(@own_size, end)
}

// A cut inside a block needs a shadow of it, in which the commit zeroes what was cut off. The run
// can't tell whether there will be anything there by then. If there isn't, the commit frees it.
fn Draft.needs_shadow_to_cut(self, size: Size, block_size: Int) -> Bool {
  size % block_size != 0
    and not (@cut is some(cut) and cut <= size)
    and not @shadows.has(size / block_size)
}

// Returns 1 if resizing would leave the run with more blocks, and otherwise 0.
pub fn Draft.blocks_to_resize(self, tree: Tree, size: Size) -> Int {
  block_size = tree.pool.block_size
  Int(@needs_shadow_to_cut(size, block_size) and @shadows_past(size, block_size).is_empty())
}

pub fn Draft.resize(edit self, edit tree: Tree, size: Size) {
  block_size = tree.pool.block_size
  for index in @shadows_past(size, block_size) {
    tree.pool.release(@shadows.swap_remove(index) else panic("it was just found"))
  }

  if @needs_shadow_to_cut(size, block_size) { @shadows[size / block_size] = tree.pool.allocate() }
  @written.remove_from(size)
  @cut = @surviving(size)
  @own_size = size
}

// Returns the positions of the shadow blocks that lie wholly past `offset`.
fn Draft.shadows_past(self, offset: Size, block_size: Int) -> List<Int> {
  first = offset.ceil_div(block_size)
  end = @own_size.ceil_div(block_size)

  // Whichever is shorter is searched, the positions or the blocks.
  if end - first > @shadows.size { return @shadows.keys().filter(index => index >= first) }
  List.filled_by(max(end - first, 0), n => first + n).filter(index => @shadows.has(index))
}

// Empties the file, and returns its shadow blocks. What the run has read still counts.
pub fn Draft.clear(edit self, edit tree: Tree) {
  for _, shadow in @shadows { tree.pool.release(shadow) }
  @shadows = Map()
  @written = Spans.new()
  @cut = 0
  @own_size = 0
}

pub fn Draft.remove(edit self, edit tree: Tree) {
  @clear(edit tree)
  @is_removed = true
}

// Committing

pub fn Draft.find_conflict(self, tree: Tree) -> Changed? {
  if tree.first_change(@file, @bytes_read, @snapshot) is some(change) {
    return :bytes(change.start, change.end)
  }

  if @is_size_read and tree.size_at(@file, tree.version) != @snapshot_size { :size } else { none }
}

// Lays the run's changes over the latest version, and hands its shadow blocks to the tree.
pub fn Draft.publish(take self, edit tree: Tree) {
  if @is_removed { tree.remove_file(@file) }
  if not @has_changes() { return }

  size_before = tree.size_at(@file, tree.version)
  surviving = @surviving(size_before)
  size = @size_over(size_before)
  for index, shadow in @shadows {
    if @is_spare(tree, index, surviving) {
      tree.pool.release(shadow)
    } else {
      @fill_gaps(edit tree, index, shadow, surviving)
      tree.set_block(@file, index, shadow)
    }
  }

  if surviving < size_before { tree.remove_blocks_past(@file, surviving) }
  tree.set_size(@file, size)

  // A byte that comes or goes has changed too, even if it's only a zero in a gap.
  @written.add(Span { start: surviving, end: max(size_before, size) })
  tree.record_changes(@file, @written)
}

// Whether a shadow block would get no bytes from the run or from the latest version. A file that
// was cut to nothing gets all of its shadow blocks, each of which was once written in.
fn Draft.is_spare(self, tree: Tree, index: Int, surviving: Int) -> Bool {
  base = index * tree.pool.block_size
  @cut != 0
    and @written.first_in(base, base + tree.pool.block_size) is none
    and (base >= surviving or tree.block_at(@file, index, tree.version) is none)
}

// Completes a shadow block with the latest version's first `surviving` bytes, and then zeros.
fn Draft.fill_gaps(self, edit tree: Tree, index: Int, shadow: Block, surviving: Int) {
  block_size = tree.pool.block_size
  base = index * block_size
  @written.each_gap(base, base + block_size, (start, end) => {
    var zeros_start = start
    if start < surviving and tree.block_at(@file, index, tree.version) is some(latest) {
      zeros_start = min(end, surviving)
      tree.pool.copy_part(latest, shadow, start - base, zeros_start - start)
    }

    tree.pool.zero(shadow, zeros_start - base, end - zeros_start)
  })
}

// The bytes of a file from `start` to `end`, which begin `at` bytes into its block at `index`.
type Piece { start: Int, end: Int, index: Int, at: Int }

fn Piece.size(self) -> Int { @end - @start }

// Splits a range of a file's bytes where it crosses from one block to the next.
fn each_piece(start: Int, end: Int, block_size: Int, visit: fn(Piece)) {
  if start >= end { return }

  var piece = Piece { start, end: start, index: start / block_size, at: start % block_size }
  while piece.start < end {
    piece.end = min(end, piece.start + block_size - piece.at)
    visit(piece)
    piece = Piece { start: piece.end, end: piece.end, index: piece.index + 1, at: 0 }
  }
}
