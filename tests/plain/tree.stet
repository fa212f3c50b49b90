// The committed files and folders, in the latest version and in each snapshot that a run has open.
//
// A commit replaces names, sizes and blocks one by one. An old value that a snapshot can see is
// left in the care of the newest snapshot. When that closes, the value passes to the one before if
// that can see it too, and is otherwise freed. So a slow run holds on to its own version of the
// tree, and to none of those that came and went after it.

import sorted { SortedMap }
import ./pool { Block, Pool }
import ./spans { Span, Spans }
import ./versions { Version, Versions }

// Ids are never used again, so a name that has the same node as before has the same file or folder.
pub type Id = Int
pub type Node = file(Id) | folder(Id)

pub const root: Id = 0

// A file or a folder gets its record when something is first put in it, and is empty until then.
pub type Tree {
  pub pool: Pool,
  pub readonly version: Version = 0,
  pub vintages: Map<Text, Version> = Map(),
  last_id: Id = root,
  folders: Map<Id, Folder> = Map(),
  files: Map<Id, File> = Map(),
  sizes: Versions<Id, Int> = Versions.new(),
  snapshots: SortedMap<Version, Snapshot> = SortedMap.new(),
}

type Folder { names: Versions<Text, Node>, changed_in: Version = 0, is_removed: Bool = false }

// `blocks` is keyed by position in the file, and a position with no block reads as zeros. So does
// the part of a block that's past the end of the file. `changes` tags bytes with the last version
// that changed them, and may leave out versions that every open snapshot already has.
type File {
  blocks: Versions<Int, Block> = Versions.new(),
  changes: Spans = Spans.new(),
  changed_in: Version = 0,
  prune_at: Int = 0,
}

type Snapshot { runs: Int = 0, kept: Heap<Kept> = Heap() }
type Kept { since: Version, place: Place }
type Place = name(Id, Text) | size(Id) | block(Id, Int)

pub fn Tree.new(take pool: Pool) -> Tree { Tree { pool } }

pub fn Tree.new_id(edit self) -> Id {
  @last_id += 1
  @last_id
}

// Snapshots

pub fn Tree.open_snapshot(edit self, version: Version) {
  @snapshots.get_or_insert(version, Snapshot {}).runs += 1
}

// A vintage counts as one of its snapshot's runs.
pub fn Tree.keep_vintages(edit self, names: [Text], version: Version) {
  for name in names {
    @open_snapshot(version)
    @vintages[name] = version
  }
}

pub fn Tree.close_snapshot(edit self, version: Version) {
  edit snapshot = @snapshots.get(version) else panic("a run's snapshot is open")
  snapshot.runs -= 1
  if snapshot.runs > 0 { return }

  var kept = replace(edit snapshot.kept, Heap())
  _ = @snapshots.remove(version)
  previous = @snapshots.iter().less_than(version).descending().first()?.key else {
    for value in kept.unordered() { @forget(value) }
    return
  }

  while kept.peek() is some(value) and value.since > previous {
    @forget(value)
    kept.pop(is_newer)
  }

  // Moving the smaller heap into the larger keeps a value from being moved once for each snapshot.
  edit heir = @snapshots.get(previous) else panic("it was just found")
  if heir.kept.size < kept.size { swap(edit heir.kept, edit kept) }
  for value in take kept.into_list() { heir.kept.push(value, is_newer) }
}

fn is_newer(a: Kept, b: Kept) -> Bool { a.since > b.since }

fn Tree.newest_snapshot(self) -> Version? { @snapshots.last()?.key }

fn Tree.keep(edit self, since: Version, take place: Place) {
  newest = @newest_snapshot() else panic("a value is kept only for an open snapshot")
  edit snapshot = @snapshots.get(newest) else panic("it was just found")
  snapshot.kept.push(Kept { since, place }, is_newer)
}

fn Tree.forget(edit self, kept: Kept) {
  match kept.place {
    :name(folder, name) => {
      _ = @folders[folder].names.forget(name, kept.since)
      @drop_folder_if_unseen(folder)
    }
    :size(file) => {
      _ = @sizes.forget(file, kept.since)
      @drop_file_if_unseen(file)
    }
    :block(file, index) => {
      if @files[file].blocks.forget(index, kept.since) is some(block) { @pool.release(block) }
      @drop_file_if_unseen(file)
    }
  }
}

// Starts a commit. The calls that change the tree then belong to the new version.
pub fn Tree.next_version(edit self) { @version += 1 }

// Folders

pub fn Tree.node_at(self, folder: Id, name: Text, snapshot: Version) -> Node? {
  (try @folders.get(folder)).names.at(name, snapshot)
}

pub fn Tree.each_name(self, folder: Id, snapshot: Version, visit: fn(Text, Node)) {
  found = @folders.get(folder) else return
  found.names.each_at(snapshot, (name, node) => visit(name, node))
}

pub fn Tree.any_name(self, folder: Id, snapshot: Version, matches: fn(Text) -> Bool) -> Bool {
  @folders.get(folder) is some(found) and found.names.any_at(snapshot, (name, _) => matches(name))
}

// Whether a name has been added to the folder or removed from it, even if that was later undone.
pub fn Tree.is_listing_changed(self, folder: Id, snapshot: Version) -> Bool {
  @folders.get(folder) is some(found) and found.changed_in > snapshot
}

pub fn Tree.set_name(edit self, folder: Id, name: Text, node: Node?) {
  newest = @newest_snapshot()
  edit found = @folders.get_or_insert_by(folder, () => Folder { names: Versions.new() })
  found.changed_in = @version
  if found.names.set(name, node, @version, newest) is :kept(since) {
    @keep(since, :name(folder, name))
  }
}

// Call this once the folder's names have been removed.
pub fn Tree.remove_folder(edit self, folder: Id) {
  edit found = @folders.get(folder) else return
  found.is_removed = true
  @drop_folder_if_unseen(folder)
}

fn Tree.drop_folder_if_unseen(edit self, folder: Id) {
  found = @folders[folder]
  if found.is_removed and found.names.key_count() == 0 { @folders.swap_remove(folder) }
}

// Files

pub fn Tree.size_at(self, file: Id, snapshot: Version) -> Int { @sizes.at(file, snapshot) else 0 }

pub fn Tree.block_at(self, file: Id, index: Int, snapshot: Version) -> Block? {
  (try @files.get(file)).blocks.at(index, snapshot)
}

// Returns the positions at which a file has blocks.
pub fn Tree.indexes_at(self, file: Id, snapshot: Version) -> List<Int> {
  var indexes = List<Int>()
  if @files.get(file) is some(found) {
    found.blocks.each_at(snapshot, (index, _) => indexes.push(index))
  }

  indexes
}

pub fn Tree.blocks_at(self, snapshot: Version) -> Set<Block> {
  var blocks = Set<Block>()
  for _, file in @files {
    file.blocks.each_at(snapshot, (_, block) => _ = blocks.add(block))
  }

  blocks
}

pub fn Tree.set_size(edit self, file: Id, size: Int?) {
  if @sizes.latest(file) == size { return }
  if @sizes.set(file, size, @version, @newest_snapshot()) is :kept(since) {
    @keep(since, :size(file))
  }
}

// The tree becomes the new block's owner, and frees the old one once no snapshot can see it.
pub fn Tree.set_block(edit self, file: Id, index: Int, block: Block?) {
  newest = @newest_snapshot()
  match @file_to_change(file).blocks.set(index, block, @version, newest) {
    :nothing => {}
    :dropped(unseen) => @pool.release(unseen)
    :kept(since) => @keep(since, :block(file, index))
  }
}

// Removes the blocks that lie wholly past `offset`, apart from those that this commit has set. Call
// it before `set_size`.
pub fn Tree.remove_blocks_past(edit self, file: Id, offset: Int) {
  found = @files.get(file) else return
  first = offset.ceil_div(@pool.block_size)
  end = @size_at(file, @version).ceil_div(@pool.block_size)

  // A sparse file can have far fewer blocks than positions.
  var indexes = List<Int>()
  if end - first <= found.blocks.key_count() {
    for index in first..end { indexes.push(index) }
  } else {
    found.blocks.each_at(@version, (index, _) => if index >= first { indexes.push(index) })
  }

  indexes.retain(index => found.blocks.was_set_before(index, @version))
  for index in indexes { @set_block(file, index, none) }
}

pub fn Tree.remove_file(edit self, file: Id) {
  @remove_blocks_past(file, 0)
  @set_size(file, none)
  @drop_file_if_unseen(file)
}

fn Tree.file_to_change(edit self, file: Id) -> edit File {
  @files.get_or_insert_by(file, () => File {})
}

fn Tree.drop_file_if_unseen(edit self, file: Id) {
  if @files.get(file) is some(found)
      and found.blocks.key_count() == 0
      and not @sizes.remembers(file) {
    @files.swap_remove(file)
  }
}

// Changes to bytes

// Notes that this commit has changed these bytes of a file, for the runs that are still open.
pub fn Tree.record_changes(edit self, file: Id, changed: Spans) {
  oldest = @snapshots.first()?.key
  version = @version
  edit found = @file_to_change(file)
  if oldest is some(snapshot) and snapshot < found.changed_in {
    // Pruning only when the count has doubled takes a constant time for each change.
    if found.changes.count >= found.prune_at {
      found.changes = found.changes.with_tags_above(snapshot)
      found.prune_at = 2 * found.changes.count
    }
  } else {
    found.changes = Spans.new()
    found.prune_at = 0
  }

  found.changed_in = version
  if oldest is not none {
    changed.each(span => found.changes.add(Span { ..span, tag: version }))
  }
}

// Returns the first stretch of these bytes that has been changed since an open snapshot.
pub fn Tree.first_change(self, file: Id, among: Spans, snapshot: Version) -> Span? {
  found = try @files.get(file)
  if found.changed_in <= snapshot { return none }

  among.find_map(span => {
    var at = span.start
    while found.changes.first_in(at, span.end) is some(change) {
      if change.tag > snapshot { return some(change) }
      at = change.end
    }

    none
  })
}
