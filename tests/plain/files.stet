// A run's calls on files. Each checks everything first, so that a refusal changes nothing.

part of view

pub fn View.shadow_blocks(self) -> Int {
  var count = 0
  for _, draft in @files { count += draft.shadow_count() }
  count
}

pub fn View.size(edit self, tree: Tree, path: Str) -> Size { @open_file(tree, path).read_size() }

pub fn View.read_at(edit self, tree: Tree, path: Str, offset: Size, count: Size) -> List<u8> {
  edit draft = @open_file(tree, path)
  if min(draft.size() - offset, count) > 1 << 30 {
    _ = draft.read_size()
    fail Error { path, reason: :read_too_large }
  }

  var bytes = List.filled(draft.note_read(offset, count), u8(0))
  draft.copy_out(tree, offset, edit bytes)
  bytes
}

pub fn View.read_into(edit self, tree: Tree, path: Str, offset: Size, edit buffer: [u8]) -> Size {
  edit draft = @open_file(tree, path)
  count = draft.note_read(offset, buffer.size)
  draft.copy_out(tree, offset, edit buffer[..count])
  count
}

// Finds where a file first differs from one in some version, and reads it as far as that.
pub fn View.first_difference(
  edit self,
  tree: Tree,
  path: Str,
  other: Id,
  version: Version,
) -> Int? {
  edit draft = @open_file(tree, path)
  (block_size, other_size) = (tree.pool.block_size, tree.size_at(other, version))
  end = min(draft.size(), other_size)
  var found: Int? = if draft.size() == other_size { none } else { end }
  for index in (draft.indexes(tree) + tree.indexes_at(other, version)).sorted() {
    start = index * block_size
    if start >= end { break }

    var ours = List.filled(min(block_size, end - start), u8(0))
    var theirs = List.filled(ours.size, u8(0))
    draft.copy_out(tree, start, edit ours)
    if tree.block_at(other, index, version) is some(block) {
      theirs.copy_from(tree.pool.load(block, 0, ours.size))
    }

    if ours != theirs {
      found = start + ours.common_prefix(theirs).size
      break
    }
  }

  _ = draft.note_read(0, if found is some(offset) { offset + 1 } else { Size.largest() })
  found
}

pub fn View.write_at(edit self, edit tree: Tree, path: Str, offset: Size, bytes: [u8]) {
  edit draft = @open_file(tree, path)
  if bytes.is_empty() { return }
  check_room(tree, path, offset + bytes.size, draft.blocks_to_write(tree, offset, bytes.size))
  draft.write(edit tree, offset, bytes)
}

pub fn View.write_file(edit self, edit tree: Tree, path: Str, bytes: [u8]) {
  location = @locate(tree, path) else fail Error { path, reason: :not_a_file }
  blocks = bytes.size.ceil_div(tree.pool.block_size)
  file = match location.node {
    some(:file(file)) => {
      check_room(tree, path, bytes.size, blocks - @draft(tree, file).shadow_count())
      file
    }
    some(:folder(_)) => fail Error { path, reason: :not_a_file }
    none => {
      check_room(tree, path, bytes.size, blocks)
      file = tree.new_id()
      @bind(location, :file(file))
      file
    }
  }

  edit draft = @draft(tree, file)
  draft.clear(edit tree)
  draft.write(edit tree, 0, bytes)
}

pub fn View.resize(edit self, edit tree: Tree, path: Str, size: Size) {
  edit draft = @open_file(tree, path)
  check_room(tree, path, size, draft.blocks_to_resize(tree, size))
  draft.resize(edit tree, size)
}

// A sparse file could be larger than its volume, but one write at a wild offset would then stop
// every run from reading the whole file.
fn check_room(tree: Tree, path: Str, file_size: Int, more_blocks: Int) {
  if file_size > tree.pool.capacity * tree.pool.block_size {
    fail Error { path, reason: :too_large }
  }

  if more_blocks > tree.pool.free_blocks() { fail Error { path, reason: :full } }
}

fn View.open_file(edit self, tree: Tree, path: Str) -> edit Draft fails Error {
  :file(file) = @find(tree, path) else fail Error { path, reason: :not_a_file }
  @draft(tree, file)
}

fn View.draft(edit self, tree: Tree, file: Id) -> edit Draft {
  snapshot = @snapshot
  @files.get_or_insert_by(file, () => Draft.open(tree, file, snapshot))
}
