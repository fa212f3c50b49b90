// How a run ends: its reads are validated, and its changes are published or thrown away.

part of view

// Publishes all of the run's changes, or none of them, and returns the version that has them.
pub fn View.commit(take self, edit store: Store) -> Version fails Conflict {
  tested claim before Tree.next_version(_, _, _) { last View.find_conflict(_, _) returned none }
  tested claim before Tree.set_name(_, _, _, _) { Tree.next_version(_, _, _) returned _ }
  tested claim before Tree.set_file(_, _, _, _) { Tree.next_version(_, _, _) returned _ }
  tested claim before Tree.patch_file(_, _, _, _, _, _, _) { Tree.next_version(_, _, _) returned _ }
  tested claim if fails { Tree.next_version never called }

  // A run that only read saw one whole version, which was right at the time.
  version = @snapshot.version
  if not @has_changes() {
    @abandon(edit store)
    return version
  }

  if @find_conflict(store) is some(conflict) {
    @abandon(edit store)
    fail conflict
  }

  @publish(edit store)
  store.latest.version
}

pub fn View.abandon(take self, edit store: Store) {
  tested claim Tree.set_name never called
    and Tree.set_file never called
    and Tree.patch_file never called

  store.space.release(@shadow_blocks)
  store.space.close_snapshot(@snapshot.version)
}

// Nothing here can fail.
fn View.publish(take self, edit store: Store) {
  // The snapshot goes first, so that nothing is kept or copied for it.
  store.space.close_snapshot(@snapshot.version)
  _ = take @snapshot

  oldest = store.space.oldest_snapshot()
  ids = NewIds { last_folder: store.latest.last_folder, last_file: store.latest.last_file }
  var retired = Retired.new(), files = @files.into_list()
  store.latest.edit_value(tree => {
    tree.next_version(@new_folders, @new_files)
    for folder, draft in @folders {
      for name, binding in draft.names {
        if binding.now != binding.before {
          tree.set_name(ids.folder(folder), Name.new(name), binding.now.map(node => ids.node(node)))
        }
      }

      if draft.is_removed { tree.remove_folder(ids.folder(folder)) }
    }

    for (file, draft) in take files.take() {
      draft.publish(ids.file(file), edit tree, edit store.changes, edit retired, oldest)
    }
  })

  store.space.retire(retired)
}

// Gives the folders and the files that a run has made the ids after the tree's last ones.
type NewIds { last_folder: Id, last_file: Id }

fn NewIds.folder(self, id: Id) -> Id {
  if id < 0 { @last_folder - id } else { id }
}

fn NewIds.file(self, id: Id) -> Id {
  if id < 0 { @last_file - id } else { id }
}

fn NewIds.node(self, node: Node) -> Node {
  match node {
    :folder(id) => :folder(@folder(id))
    :file(id) => :file(@file(id))
  }
}

fn View.has_changes(self) -> Bool {
  @files.any((_, draft) => draft.has_changes())
    or @folders.any((_, draft) => draft.names.any((_, binding) => binding.now != binding.before))
}

// This looks only at what the run has read, and never at the other commits one by one. Names come
// first, since the rest means little for a file or a folder that's gone.
fn View.find_conflict(self, store: Store) -> Conflict? {
  tree = store.latest.value
  if tree.version == @snapshot.version { return none }

  for folder, draft in @folders {
    for name, binding in draft.names {
      if tree.node_at(folder, Name.new(name)) != binding.before {
        return Conflict { path: "{@snapshot_path(:folder(folder))}/{name}", changed: :name }
      }
    }
  }

  for folder, draft in @folders {
    if draft.is_listed and tree.is_listing_changed(folder, @snapshot.version) {
      return @conflict(:folder(folder), :listing)
    }
  }

  @find_file_conflict(store)
}

fn View.find_file_conflict(self, store: Store) -> Conflict? {
  version = @snapshot.version
  is_changed = @files.map((file, _) => store.changes.is_changed(file, version))
  if not is_changed.has(true) { return none }

  ranges = @reads.of_files(at => is_changed[at])
  var next = 0
  for at, has_changed in is_changed {
    if not has_changed { continue }

    file = @files.key_at(at)
    while ranges.get(next) is some(range) and range.file == at {
      if store.changes.first(file, range.start, range.end, version) is some(change) {
        return @conflict(:file(file), :bytes(change.start, change.end))
      }

      next += 1
    }

    if @files.value_at(at).is_size_read
        and store.latest.contents(file).size != @snapshot.contents(file).size {
      return @conflict(:file(file), :size)
    }
  }

  none
}

fn View.conflict(self, node: Node, changed: Changed) -> Conflict {
  path = @snapshot_path(node)
  Conflict { path: if path.is_empty() { "/" } else { path }, changed }
}

// Returns the path that a node has in the snapshot, which is empty for the root. The run can only
// have reached the node by looking up each name on that path.
fn View.snapshot_path(self, node: Node) -> Text {
  var parents = Map<Node, (Id, Str)>()
  for folder, draft in @folders {
    for name, binding in draft.names {
      if binding.before is some(child) { parents[child] = (folder, name) }
    }
  }

  var names = List<Str>(), at = node
  while at != :folder(root) {
    (folder, name) = parents.get(at) else panic("a run looks up the whole path to what it reads")
    names.push(name)
    at = :folder(folder)
  }

  var path = ""
  for name in reverse names { path.add("/{name}") }
  path
}
