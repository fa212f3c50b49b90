// One version of the committed files and folders. A run's snapshot is a Frozen one of these, which
// shares all that hasn't changed with the other versions, and can be read without the volume.

import ./contents { Contents, Layout, Version }
import ./names { Id, Name, Names, Node }
import ./space { Retired }
import ./spans { Spans }
import ./trie { Trie }

pub const root: Id = 0

// A folder gets its record when something is first put in it, and is empty until then.
pub type Tree {
  pub readonly layout: Layout,
  pub readonly largest_file: Size,
  pub readonly version: Version = 0,
  pub readonly last_folder: Id = root,
  pub readonly last_file: Id = 0,
  folders: Trie<Folder> = Trie.new(),
  files: Trie<Contents> = Trie.new(),
}
  claim every id: Id {
    if @files.at(id) is some(file) { id <= @last_file and file.is_clean(@layout) }
  }

type Folder { names: Names = Names.new(), changed_in: Version = 0 }

// The number of blocks that the files have.
pub spec fn Tree.blocks(self) -> Int { @files.total_from(0, blocks_in) }

spec fn blocks_in(contents: Contents) -> Int { contents.block_count }

pub fn Tree.new(layout: Layout, largest_file: Size) -> Tree {
  claim result.blocks() == 0 and result.version == 0

  tree = Tree { layout, largest_file }
  proof trie.total_of_none(tree.files, 0, blocks_in)
  tree
}

pub fn Tree.names(self, folder: Id) -> read Names? { (try @folders.get(folder)).names }

pub fn Tree.node_at(self, folder: Id, name: Name) -> Node? { (try @names(folder)).get(name) }

pub fn Tree.node_named(self, folder: Id, text: Str) -> Node? { @node_at(folder, Name.new(text)) }

// Whether a name has been added to the folder or removed from it, even if that was later undone.
pub fn Tree.is_listing_changed(self, folder: Id, since: Version) -> Bool {
  @folders.get(folder) is some(found) and found.changed_in > since
}

// Whether each folder is either just as it was in an earlier version, or marked as changed since.
pub spec fn Tree.has_marked_since(self, earlier: Tree) -> Bool {
  every id: Id {
    if @folders.at(id) is some(folder) {
      folder.changed_in > earlier.version or identical(earlier.folders.at(id), some(folder))
    }
  }
}

// Whether a folder that has had names has been removed since an earlier version.
pub spec fn Tree.has_lost_folder(self, earlier: Tree, folder: Id) -> Bool {
  @folders.at(folder) is none and earlier.folders.at(folder) is not none
}

pub spec fn Tree.has_same_names(self, earlier: Tree, folder: Id) -> Bool {
  identical(@folders.at(folder)?.names, earlier.folders.at(folder)?.names)
}

pub spec fn Tree.file(self, file: Id) -> Contents? { @files.at(file) }

pub fn Tree.has_file(self, file: Id) -> Bool { @files.get(file) is not none }

// A file's byte, or none if it has no byte there.
pub spec fn Tree.byte(self, file: Id, offset: Int) -> u8? {
  found = try @file(file)
  if offset < found.size { found.byte(@layout, offset) } else { none }
}

// Whether a file has a block for the byte at this offset.
pub spec fn Tree.has_block(self, file: Id, offset: Int) -> Bool {
  @file(file) is some(found) and found.has_block(@layout, offset)
}

pub spec fn Tree.has_same_files(self, other: Tree, but: Id) -> Bool {
  every id: Id { id == but or identical(@file(id), other.file(id)) }
}

pub inline fn Tree.contents(self, file: Id) -> read Contents {
  @files.get(file) else panic("a name leads only to a file that exists")
}

// Starts a commit that makes this many folders and files. The calls below belong to its version.
pub fn Tree.next_version(edit self, new_folders: Size, new_files: Size) {
  @version += 1
  @last_folder += new_folders
  @last_file += new_files
}

pub fn Tree.set_name(edit self, folder: Id, name: Name, node: Node?) {
  claim keeps_marks(old self, self)

  @folders.update(
    folder,
    () => Folder {},
    (edit found) => {
      found.changed_in = @version
      found.names.set(name, node)
    },
  )
}

pub fn Tree.remove_folder(edit self, folder: Id) {
  claim keeps_marks(old self, self)

  @folders.remove(folder)
}

pub spec fn keeps_marks(was: Tree, now: Tree) -> Bool {
  every earlier: Tree {
    if earlier.version < was.version and was.has_marked_since(earlier) {
      now.has_marked_since(earlier)
    }
  }
}

// Makes, replaces or removes a whole file, and returns the size that it had.
pub fn Tree.set_file(edit self, file: Id, take contents: Contents?, edit retired: Retired) -> Int {
  require file <= @last_file
  proved require contents is none or (contents is some(whole) and whole.is_clean(@layout))
  claim result == ((old self).file(file)?.size else 0) and @has_same_files(old self, file)
  claim @file(file)?.size == contents?.size
  claim if contents is some(whole) {
    every offset in 0..whole.size { @byte(file, offset) == whole.byte(@layout, offset) }
  }

  claim @blocks() + retired.blocks()
    == (old self).blocks() + (old retired).blocks() + (contents?.block_count else 0)

  if edit contents is some(whole) { whole.date(@version) }
  frozen: Frozen<Contents>? = if take contents is some(whole) { Frozen.of(whole) } else { none }
  previous = @files.put(file, frozen)
  proof trie.total_after_change(old @files, @files, file, 0, blocks_in)
  replaced = previous else return 0
  replaced.retire(edit retired)
  replaced.size
}

// Keeps the file's first `surviving` bytes, gives it a new size, and lays the `written` bytes of
// the shadow blocks over it.
pub fn Tree.patch_file(
  edit self,
  file: Id,
  surviving: Size,
  size: Size,
  take shadows: Contents,
  written: Spans,
  edit retired: Retired,
) {
  proved require surviving <= size and shadows.holds_only(@layout, written)
  proved require every offset: Size { offset < size or not written.covers(offset) }
  claim @has_same_files(old self, file)
    and (old self).file(file) is not none
    and @file(file)?.size == size
  claim every offset in 0..size {
    @byte(file, offset)
      == if written.covers(offset) {
        shadows.byte(@layout, offset)
      } else if offset < surviving {
        (old self).byte(file, offset) else 0
      } else {
        0
      }
  }

  claim every offset: Size {
    if @has_block(file, offset) and not (old self).has_block(file, offset) {
      @layout.is_block_written(written, offset)
    }
  }

  claim @blocks() + retired.blocks()
    == (old self).blocks() + (old retired).blocks() + shadows.block_count

  var contents = (@files.remove(file) else panic("a run's names were validated")).into_owned()
  contents.retire_past(@layout, surviving, edit retired)
  contents.resize(@layout, surviving)
  if size > surviving { contents.resize(@layout, size) }
  contents.patch(@layout, shadows, written, @version, edit retired)
  @files.set(file, contents)
  proof trie.total_after_change(old @files, @files, file, 0, blocks_in)
}
