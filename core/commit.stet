// How a run ends: its reads are validated, and its changes are published or thrown away.

part of view

// Publishes all of the run's changes and keeps its vintages, or does neither. Returns the version
// that has them.
//
// `seen` is the run's snapshot as the volume has it on record. A vintage is made from that, so that
// it doesn't depend on what a LocalRun brings back.
pub fn View.commit(take self, edit store: Store, take seen: Frozen<Tree>) -> Version
    fails Conflict {
  require @snapshot.layout == store.latest.layout
  proved require seen.version == @snapshot.version and store.space.holds_on(seen.version) > 0
  claim before Tree.next_version(_, _, _) { last View.find_conflict(_, _) returned none }
  claim before Tree.set_name(_, _, _, _) { Tree.next_version(_, _, _) returned _ }
  claim before Tree.remove_folder(_, _) { Tree.next_version(_, _, _) returned _ }
  claim before Tree.set_file(_, _, _, _) { Tree.next_version(_, _, _) returned _ }
  claim before Tree.patch_file(_, _, _, _, _, _, _) { Tree.next_version(_, _, _) returned _ }
  claim if fails { Tree.next_version never called }
  claim has_ended(self, old store, store)
  claim if succeeds {
    has_kept_vintages(@vintage_names, seen, old store, store, result)
  } else {
    has_left_no_trace(self, old store, store) and identical(store.vintages, old store.vintages)
  }

  claim if fails conflict { @is_stale_in(old store, conflict.changed) }
  claim if succeeds and (old store).accounts_for(@snapshot) {
    has_committed(self, old store, store)
  }

  // A run that only read saw one whole version, which was right at the time.
  has_changes = @has_changes()
  stale: Conflict? = if has_changes { @find_conflict(store) } else { none }
  if (stale else @find_vintage_conflict(store)) is some(conflict) {
    @abandon(edit store)
    fail conflict
  }

  // The vintages take hold first, or the run's end could free their blocks.
  if not has_changes {
    store.keep(@vintage_names, seen)
    @abandon(edit store)
    return seen.version
  }

  // While anything has the snapshot, publishing has to copy what it changes.
  _ = take seen

  proof if store.accounts_for(@snapshot) { validation_is_enough(self, store) }
  vintage_names = @vintage_names
  @publish(edit store)
  store.keep(vintage_names, store.latest)
  store.latest.version
}

pub fn View.abandon(take self, edit store: Store) {
  claim has_ended(self, old store, store) and has_left_no_trace(self, old store, store)

  store.space.release(@shadow_blocks)
  store.space.drop_hold(@snapshot.version)
}

// Whether the store now has all of the run's blocks, and no longer keeps a version for it.
pub spec fn has_ended(view: View, was: Store, now: Store) -> Bool {
  now.lent() == was.lent() - view.shadow_blocks
    and (now.is_in_order() or not was.is_in_order())
    and (every earlier: Tree {
      if now.space.holds_on(earlier.version) > 0 and was.accounts_for(earlier) {
        now.accounts_for(earlier)
      }
    })
    and now.space.capacity == was.space.capacity
    and every version: Version {
      now.runs_on(version) == was.runs_on(version) - Int(version == view.snapshot.version)
    }
}

// Whether everything that's committed is as it was, and the run has returned exactly the blocks it
// took. The last run on an old version also frees what was kept for it, but nothing that another
// run or a vintage can see.
pub spec fn has_left_no_trace(view: View, was: Store, now: Store) -> Bool {
  version = view.snapshot.version
  is_last_on_old_version = was.space.holds_on(version) == 1 and was.space.keeps_any_from(version)
  identical(now.latest, was.latest)
    and identical(now.changes, was.changes)
    and now.space.free == was.space.free + view.shadow_blocks + was.space.kept() - now.space.kept()
    and (is_last_on_old_version or now.space.free == was.space.free + view.shadow_blocks)
    and every held: Version {
      now.space.holds_on(held) == 0 or now.space.kept_for(held) == was.space.kept_for(held)
    }
}

// Whether a run that wasn't refused had changed no file, or else has made the next version from a
// tree in which all that it read was as it had seen it.
pub spec fn has_committed(view: View, was: Store, now: Store) -> Bool {
  if now.latest.version == was.latest.version {
    return has_left_no_trace(view, was, now) and every file, draft in view.files {
      draft.is_removed or draft.is_published(was.latest, now.latest, file)
    }
  }

  now.latest.version == was.latest.version + 1
    and view.is_current(was.latest)
    and view.is_published(was.latest, now.latest)
}

// Whether just these vintages have been added, for the version that a commit returned: the new one,
// or the one that the run saw if it made none.
pub spec fn has_kept_vintages(
  names: Set<Text>,
  seen: Frozen<Tree>,
  was: Store,
  now: Store,
  version: Version,
) -> Bool {
  kept = if now.latest.version == was.latest.version { seen } else { now.latest }
  version == kept.version and now.has_kept(was, names, kept)
}

// Whether each name, listing, size and byte that the run read is the same in `latest` as in its
// snapshot. This leaves out the files and the folders that have been removed, since those are
// found by the name that led the run to them.
spec fn View.is_current(self, latest: Tree) -> Bool {
  (every folder: Id {
    latest.has_lost_folder(@snapshot, folder)
      or ((not @has_listed(folder) or latest.has_same_names(@snapshot, folder))
        and every name: Text {
          not @has_looked_up(folder, name)
            or latest.node_named(folder, name) == @snapshot.node_named(folder, name)
        })
  })
    and every file: Id {
      if @snapshot.file(file) is some(was) and latest.file(file) is some(now) {
        (not @has_read_size(file) or now.size == was.size) and every offset: Size {
          not @has_read_byte(file, offset)
            or latest.byte(file, offset) == @snapshot.byte(file, offset)
        }
      }
    }
}

// Whether every one of the run's files now has its changes, and every other file is as it was.
spec fn View.is_published(self, was: Tree, now: Tree) -> Bool {
  (every file, draft in @files { draft.is_published(was, now, new_id(file, was.last_file)) })
    and every other: Id {
      identical(now.file(other), was.file(other))
        or any file, _ in @files { new_id(file, was.last_file) == other }
    }
}

spec fn new_id(id: Id, last: Id) -> Id {
  if id < 0 { last - id } else { id }
}

// Nothing here can fail.
fn View.publish(take self, edit store: Store) {
  proved require @snapshot.layout == store.latest.layout
  claim has_ended(self, old store, store)
  claim store.latest.version == old store.latest.version + 1
  claim if @snapshot.last_file <= old store.latest.last_file {
    @is_published(old store.latest, store.latest)
  }

  // The snapshot goes first, so that nothing is kept or copied for it.
  store.space.drop_hold(@snapshot.version)
  _ = take @snapshot

  oldest = store.space.oldest_held()
  ids = NewIds { last_folder: store.latest.last_folder, last_file: store.latest.last_file }
  var retired = Retired.new(), files = @files.into_list()
  store.latest.edit_value(tree => {
    tree.next_version(@new_folders, @new_files)
    publish_names(@folders, @names, ids, edit tree)
    publish_files(files.take(), ids, oldest, edit tree, edit store.changes, edit retired)
  })

  // Each run that's still open, or that starts at a vintage, will find all that this commit has
  // changed.
  prove every earlier: Tree {
    if store.space.holds_on(earlier.version) > 0 and (old store).accounts_for(earlier) {
      earlier.version < store.latest.version
        and store.latest.has_marked_since(earlier)
        and store.changes.has_all_between(earlier, store.latest)
    }
  }

  store.space.retire(retired)
}

fn publish_names(
  folders: Map<Id, FolderDraft>,
  names: Lookups<Binding>,
  ids: NewIds,
  edit tree: Tree,
) {
  claim tree.blocks() == (old tree).blocks() and keeps_marks(old tree, tree)

  for folder, draft in folders {
    invariant keeps_marks(old tree, tree)

    for at in draft.bound {
      binding = names.value_at(at)
      if binding.now == binding.before { continue }
      node = binding.now.map(own => ids.node(own))
      tree.set_name(ids.folder(folder), Name.new(names.name_at(at)), node)
    }

    if draft.is_removed { tree.remove_folder(ids.folder(folder)) }
  }
}

fn publish_files(
  take files: List<(Id, Draft)>,
  ids: NewIds,
  oldest_held: Version?,
  edit tree: Tree,
  edit changes: Changes,
  edit retired: Retired,
) {
  spec blocks = (old tree).blocks() + (old retired).blocks()
  proved require every entry in files { entry.1.file == entry.0 and entry.1.is_valid(tree.layout) }
  claim keeps_record(old changes, old tree, changes, tree, ids, oldest_held)
  claim if are_apart(files, ids) { are_published(files, ids, old tree, tree) }
  claim tree.blocks() + retired.blocks() == blocks + files.sum(entry => entry.1.shadow_count())

  for done, (file, draft) in take files {
    invariant tree.blocks() + retired.blocks()
      == blocks + (old files)[..done].sum(entry => entry.1.shadow_count())
    invariant if are_apart(old files, ids) {
      are_published((old files)[..done], ids, old tree, tree)
    }

    draft.publish(ids.file(file), edit tree, edit changes, edit retired, oldest_held)
  }
}

// Gives the folders and the files that a run has made the ids after the tree's last ones.
type NewIds { last_folder: Id, last_file: Id }

fn NewIds.folder(self, id: Id) -> Id {
  if id < 0 { @last_folder - id } else { id }
}

fn NewIds.file(self, id: Id) -> Id {
  if id < 0 { @last_file - id } else { id }
}

fn NewIds.node(self, node: Node) -> Node {
  match node {
    :folder(id) => :folder(@folder(id))
    :file(id) => :file(@file(id))
  }
}

fn View.has_changes(self) -> Bool {
  @files.any((_, draft) => draft.has_changes()) or @folders.any((_, draft) => {
    draft.bound.any(at => @names.value_at(at).now != @names.value_at(at).before)
  })
}

// This looks only at what the run has read, and never at the other commits one by one. Names come
// first, since the rest means little for a file or a folder that's gone.
fn View.find_conflict(self, store: Store) -> Conflict? {
  claim result is not none or store.latest.version == @snapshot.version or not @is_stale(store)
  claim if result is some(conflict) { @is_stale_in(store, conflict.changed) }

  tree = store.latest.value
  if tree.version == @snapshot.version { return none }

  is_changed = @folders.map((folder, _) => tree.is_listing_changed(folder, @snapshot.version))
  if is_changed.has(true) {
    if @find_name_conflict(tree, is_changed) is some(conflict) { return conflict }
    for at, has_changed in is_changed {
      if has_changed and @folders.value_at(at).is_listed {
        return @conflict(:folder(@folders.key_at(at)), :listing)
      }
    }
  }

  @find_file_conflict(store)
}

// Finds a name that now means something else, in the first folder that has one. A folder that's
// gone doesn't count as changed, but the run read a name on the way to it, which has.
fn View.find_name_conflict(self, latest: Tree, is_changed: [Bool]) -> Conflict? {
  proved require is_changed.size == @folders.size
  proved require every at, has_changed in is_changed {
    has_changed == latest.is_listing_changed(@folders.key_at(at), @snapshot.version)
  }

  claim (result is not none) == @has_stale_name(latest)
  claim result is none or result?.changed == :name

  var first_folder = is_changed.size, first_name: Int? = none
  for at in 0..@names.count() {
    invariant if first_name is some(stale) {
      @is_name_stale(latest, stale)
    } else {
      first_folder == is_changed.size
        and every earlier in 0..at { not @is_name_stale(latest, earlier) }
    }

    folder = @names.group_at(at)
    position = @folders.position(folder) else panic("a folder gets its draft with its first lookup")
    if position < first_folder
        and is_changed[position]
        and latest.node_named(folder, @names.name_at(at)) != @names.value_at(at).before {
      (first_folder, first_name) = (position, at)
    }
  }

  name = @names.name_at(try first_name)
  Conflict {
    path: "{@snapshot_path(:folder(@folders.key_at(first_folder)))}/{name}",
    changed: :name,
  }
}

fn View.find_file_conflict(self, store: Store) -> Conflict? {
  claim result is not none or every at in 0..@files.size { not @is_file_stale(store, at) }
  claim if result is some(conflict) { @is_stale_in(store, conflict.changed) }

  version = @snapshot.version
  is_changed = @files.map((file, _) => store.changes.is_changed(file, version))
  if not is_changed.has(true) { return none }

  ranges = @reads.of_files(is_changed)
  var next = 0
  for at, has_changed in is_changed {
    invariant 0 <= next <= ranges.size
    invariant every range in ranges[..next] {
      range.file < at and is_untouched(range, @files, store, version)
    }

    invariant every range in ranges[next..] { range.file >= at }
    invariant every earlier in 0..at { not @is_size_stale(store, earlier) }

    if not has_changed { continue }

    file = @files.key_at(at)
    while ranges.get(next) is some(range) and range.file == at {
      invariant 0 <= next <= ranges.size
      invariant every done in ranges[..next] {
        done.file <= at and is_untouched(done, @files, store, version)
      }

      invariant every later in ranges[next..] { later.file >= at }

      if store.changes.first(file, range.start, range.end, version) is some(change) {
        return @conflict(:file(file), :bytes(change.start, change.end))
      }

      next += 1
    }

    if @files.value_at(at).is_size_read
        and store.latest.contents(file).size != @snapshot.contents(file).size {
      return @conflict(:file(file), :size)
    }
  }

  none
}

fn View.find_vintage_conflict(self, store: Store) -> Conflict? {
  claim match result {
    some(conflict) => conflict.changed == :vintage
      and @vintage_names.has(conflict.path)
      and store.vintages.has(conflict.path)
    none => every name in @vintage_names { not store.vintages.has(name) }
  }

  for name in @vintage_names {
    if store.vintages.has(name) { return Conflict { path: name, changed: :vintage } }
  }

  none
}

fn View.conflict(self, node: Node, changed: Changed) -> Conflict {
  path = @snapshot_path(node)
  Conflict { path: if path.is_empty() { "/" } else { path }, changed }
}

// Returns the path that a node has in the snapshot, which is empty for the root. The run can only
// have reached the node by looking up each name on that path.
fn View.snapshot_path(self, node: Node) -> Text {
  var parents = Map<Node, (Id, Str)>()
  for at in 0..@names.count() {
    child = @names.value_at(at).before else continue
    parents[child] = (@names.group_at(at), @names.name_at(at))
  }

  var names = List<Str>(), at = node
  while at != :folder(root) {
    (folder, name) = parents.get(at) else panic("a run looks up the whole path to what it reads")
    names.push(name)
    at = :folder(folder)
  }

  var path = ""
  for name in reverse names { path.add("/{name}") }
  path
}
