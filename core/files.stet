// A run's calls on files. Each checks everything first, so that a refusal changes nothing.
//
// A call that takes or returns blocks is given `charge`, which does what `Space.charge` does, or
// fails if the volume doesn't know the run.

part of view

// The cache of paths starts again at this size, which still fits in the processor's own.
const most_cached_paths = 4096

// A gap can be far larger than memory, and running out under the volume's lock ends the program.
const largest_read = 1 << 30

pub fn View.size(edit self, path: Str) -> Size {
  claim if succeeds {
    last View.find_draft returned at
      and 0 <= at < @files.size
      and result == @files.value_at(at).size_over(@snapshot, @files.key_at(at))
      and @has_settled_size(at)
  }

  at = @open_file(path)
  @files.value_at(at).read_size(@snapshot)
}

// Whether the file's size is either the run's own or noted as read.
spec fn View.has_settled_size(self, at: Int) -> Bool {
  0 <= at < @files.size
    and (@files.value_at(at).has_own_size() or @has_read_size(@files.key_at(at)))
}

pub fn View.read_at(edit self, path: Str, offset: Size, count: Size) -> List<u8> {
  claim if succeeds {
    result.size <= 1 << 30
      and last View.find_draft returned at
      and @has_answered(at, offset, count, result)
  }

  // Once the file is found, only too long an answer is refused. That reads the size, and no bytes.
  claim if fails and last View.find_draft returned at {
    fails Error { reason: :read_too_large, .. }
      and @has_settled_size(at)
      and min(@files.value_at(at).size_over(@snapshot, @files.key_at(at)) - offset, count) > 1 << 30
      and identical(@reads, old @reads)
  }

  at = @open_file(path)
  if count > largest_read and @files.value_at(at).size(@snapshot) - offset > largest_read {
    _ = @files.value_at(at).read_size(@snapshot)
    fail Error { path, reason: :read_too_large }
  }

  size = @note_read(at, offset, count)
  draft = @files.value_at(at)
  var bytes = List<u8>()
  bytes.reserve_exact(size)
  while bytes.size < size
      and draft.first_part(@snapshot, offset + bytes.size, offset + size) is some(part) {
    invariant bytes.size <= size
      and every n, byte in bytes { byte == draft.byte_over(@snapshot, draft.file, offset + n) }

    bytes.grow_to(part.start - offset, 0)
    bytes.extend(part.bytes)
  }

  bytes.grow_to(size, 0)
  bytes
}

pub fn View.read_into(edit self, path: Str, offset: Size, edit buffer: [u8]) -> Size {
  claim if succeeds {
    result <= buffer.size
      and last View.find_draft returned at
      and @has_answered(at, offset, buffer.size, buffer[..result])
  }

  at = @open_file(path)
  size = @note_read(at, offset, buffer.size)
  draft = @files.value_at(at)
  var filled = 0
  while filled < size
      and draft.first_part(@snapshot, offset + filled, offset + size) is some(part) {
    invariant 0 <= filled <= size and every n in 0..filled {
      buffer[n] == draft.byte_over(@snapshot, draft.file, offset + n)
    }

    start = part.start - offset
    buffer[filled..start].fill(0)
    filled = start + part.bytes.size
    buffer[start..filled].copy_from(part.bytes)
  }

  buffer[filled..size].fill(0)
  size
}

// Whether these bytes are that range of the snapshot's file, with the run's changes laid over it,
// and each offset in the range is either the run's own or noted as read.
spec fn View.has_answered(self, at: Int, offset: Size, count: Size, bytes: [u8]) -> Bool {
  if not 0 <= at < @files.size { return false }

  (file, draft) = (@files.key_at(at), @files.value_at(at))
  bytes.size == min(max(draft.size_over(@snapshot, file) - offset, 0), count)
    and (every n, byte in bytes { byte == draft.byte_over(@snapshot, file, offset + n) })
    and every asked in offset..offset + count {
      draft.own_byte(@snapshot.layout, asked) is not none or @has_read_byte(file, asked)
    }
}

// Returns how many of the bytes the file has.
inline fn View.note_read(edit self, at: Int, offset: Size, count: Size) -> Size {
  proved require 0 <= at < @files.size and @files.value_at(at).is_flushed()

  edit draft = @files.value_at(at)
  log_dependencies(edit @reads, at, draft, offset, offset + count)
  size = (draft.size(@snapshot) - offset).clamp(0, count)
  draft.read_ahead(@snapshot, offset, size)
  size
}

inline fn log_dependencies(edit reads: Reads, at: Int, draft: Draft, start: Int, end: Int) {
  proved require draft.is_flushed()
  claim has_logged(old reads, reads, at, draft, start, end)

  var next = start
  while draft.first_dependency(next, end) is some(span) {
    invariant start <= next <= max(start, end)
      and has_logged(old reads, reads, at, draft, start, next)

    reads.add(at, span.start, span.end)
    next = span.end
  }
}

// Whether the log has gained just the bytes of this range that aren't the run's own.
spec fn has_logged(was: Reads, now: Reads, at: Int, draft: Draft, start: Int, end: Int) -> Bool {
  every layout: contents.Layout {
    every file: Int {
      every offset: Int {
        now.has(file, offset)
          == (was.has(file, offset)
            or (file == at and start <= offset < end and draft.own_byte(layout, offset) is none))
      }
    }
  }
}

// Returns the first offset at which a file that the run has reached differs from `other`. That
// depends on each byte up to and including that one, or on the whole file if there is none, so they
// count as read even where they needn't be looked at.
pub fn View.first_difference(edit self, file: Id, other: Contents, is_in_snapshot: Bool) -> Int? {
  claim @shadow_blocks == old @shadow_blocks
  claim if not is_in_snapshot or identical(@snapshot.file(file), some(other)) {
    @files.get(file) is some(draft) and draft.first_differs_at(@snapshot, other, result)
  }

  // No byte that the answer rests on can change without the run being refused.
  claim @files.get(file) is some(draft) and every offset in 0..Size.largest() {
    (result is some(first) and offset > first)
      or draft.own_byte(@snapshot.layout, offset) is not none
      or @has_read_byte(file, offset)
  }

  at = @draft_of(file)
  edit draft = @files.value_at(at)
  draft.flush(@snapshot.layout)
  found = draft.first_difference(@snapshot, other, is_in_snapshot)
  end = if found is some(offset) { offset + 1 } else { Size.largest() }
  log_dependencies(edit @reads, at, draft, 0, end)
  found
}

pub fn View.write_at(
  edit self,
  path: Str,
  offset: Size,
  bytes: [u8],
  charge: fn(Int) -> Bool fails RunEnded,
) {
  @write(@open_file(path), path, offset, bytes, charge)
}

pub fn View.append(edit self, path: Str, bytes: [u8], charge: fn(Int) -> Bool fails RunEnded) {
  claim if succeeds { last View.find_draft returned at and @has_settled_size(at) }

  at = @find_draft(path)
  @append_to(at, path, bytes, charge)
}

// This is apart from `append` so that its proof needn't follow the path too.
fn View.append_to(
  edit self,
  at: Int,
  path: Str,
  bytes: [u8],
  charge: fn(Int) -> Bool fails RunEnded,
) {
  require 0 <= at < @files.size
  claim if succeeds { @has_settled_size(at) }

  edit draft = @files.value_at(at)
  if draft.append_to_tail(bytes) { return }

  draft.flush(@snapshot.layout)
  size = draft.read_size(@snapshot)
  @write(at, path, size, bytes, charge)
  if not bytes.is_empty() { @files.value_at(at).open_tail(@snapshot.layout) }
}

fn View.write(
  edit self,
  at: Int,
  path: Str,
  offset: Size,
  bytes: [u8],
  charge: fn(Int) -> Bool fails RunEnded,
) {
  proved require 0 <= at < @files.size and @files.value_at(at).is_flushed()
  claim @files.size == old @files.size and @has_settled_size(at) == (old self).has_settled_size(at)
  claim if succeeds and not bytes.is_empty() {
    @files.value_at(at).is_flushed()
      and (offset < (old @files).value_at(at).size_over(@snapshot, (old @files).key_at(at))
        or @files.value_at(at).ends_in_block(@snapshot.layout))
  }

  if bytes.is_empty() { return }

  layout = @snapshot.layout
  blocks = @files.value_at(at).blocks_to_write(layout, offset, bytes.size)
  @make_room(path, offset + bytes.size, blocks, charge)
  @files.value_at(at).write(layout, offset, bytes)
  @shadow_blocks += blocks
}

pub fn View.write_file(edit self, path: Str, bytes: [u8], charge: fn(Int) -> Bool fails RunEnded) {
  location = @locate(path) else fail Error { path, reason: :not_a_file }
  blocks = bytes.size.ceil_div(@snapshot.layout.block_size)
  match location.node {
    some(:file(file)) => {
      at = @draft_of(file)
      @make_room(path, bytes.size, blocks - @files.value_at(at).shadow_count(), charge)
      @rewrite(at, bytes)
    }
    some(:folder(_)) => fail Error { path, reason: :not_a_file }
    none => {
      @make_room(path, bytes.size, blocks, charge)
      @rewrite(@make_file(location), bytes)
    }
  }
}

// Returns the position of the new file's draft.
fn View.make_file(edit self, location: Location) -> Int {
  claim 0 <= result < @files.size and @files.value_at(result).shadow_count() == 0

  @new_files += 1
  @bind(location, :file(-@new_files))
  at = @draft_of(-@new_files)
  if @files.value_at(at).shadow_count() != 0 { panic("a new file's number hasn't been used") }
  at
}

fn View.rewrite(edit self, at: Int, bytes: [u8]) {
  require 0 <= at < @files.size
  claim @shadow_blocks
    == old @shadow_blocks
      - (old @files).value_at(at).shadow_count()
      + bytes.size.ceil_div(@snapshot.layout.block_size)

  edit draft = @files.value_at(at)
  replaced = draft.shadow_count()
  draft.rewrite(@snapshot.layout, bytes)
  @shadow_blocks += draft.shadow_count() - replaced
}

pub fn View.resize(edit self, path: Str, size: Size, charge: fn(Int) -> Bool fails RunEnded) {
  at = @open_file(path)
  layout = @snapshot.layout
  blocks = @files.value_at(at).blocks_to_resize(layout, size)
  @make_room(path, size, blocks, charge)
  @files.value_at(at).resize(layout, size)
  @shadow_blocks += blocks
}

fn View.remove_file(edit self, file: Id, charge: fn(Int) -> Bool fails RunEnded) {
  at = @draft_of(file)
  blocks = @files.value_at(at).shadow_count()
  if blocks != 0 and not charge(-blocks) { panic("returning blocks always succeeds") }
  @files.value_at(at).remove()
  @shadow_blocks -= blocks
}

// Takes the blocks that a change needs, or fails. A gap takes none, so a lack of blocks alone
// wouldn't keep a file from being larger than its volume.
fn View.make_room(
  self,
  path: Str,
  file_size: Int,
  more_blocks: Int,
  charge: fn(Int) -> Bool fails RunEnded,
) {
  if file_size > @snapshot.largest_file { fail Error { path, reason: :too_large } }
  if more_blocks != 0 and not charge(more_blocks) { fail Error { path, reason: :full } }
}

// Returns the position of the file's draft, which is ready for any use.
inline fn View.open_file(edit self, path: Str) -> Int {
  claim if succeeds {
    0 <= result < @files.size and @files.value_at(result).is_flushed()
  }

  claim @shadow_blocks == old @shadow_blocks

  at = @find_draft(path)
  @files.value_at(at).flush(@snapshot.layout)
  at
}

// A cached path's names have all been read already.
inline fn View.find_draft(edit self, path: Str) -> Int {
  if not @paths.has_name_at(@last_path, path) { @last_path = @cache_path(path) }
  @paths.value_at(@last_path)
}

fn View.cache_path(edit self, path: Str) -> Int {
  key = Name.new(path)
  if @paths.position(0, key) is some(cached) { return cached }

  :file(file) = @find(path) else fail Error { path, reason: :not_a_file }
  if @paths.count() == most_cached_paths { @paths = Lookups.new() }
  @paths.add(0, key, @draft_of(file))
}

fn View.draft_of(edit self, file: Id) -> Int {
  require file <= @snapshot.last_file

  @files.position_or_insert(file, Draft.new(file))
}
