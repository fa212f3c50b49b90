// How a run ends: its reads are validated, and its changes are published or thrown away.

part of view

// Publishes all of the run's changes, or none of them, and returns the version that has them.
pub fn View.commit(take self, edit tree: Tree) -> Version fails Conflict {
  // A run that only read saw one whole version, which was right at the time.
  snapshot = @snapshot
  if @has_changes() and @find_conflict(tree) is some(conflict) {
    @abandon(edit tree)
    fail conflict
  }

  if @vintage_names.first_where(name => tree.vintages.has(name)) is some(name) {
    conflict = Conflict { path: name, changed: :vintage }
    @abandon(edit tree)
    fail conflict
  }

  if not @has_changes() {
    tree.keep_vintages(@vintage_names, snapshot)
    @abandon(edit tree)
    return snapshot
  }

  // Nothing from here on can fail. The snapshot closes first, so that nothing is kept for it.
  tree.close_snapshot(snapshot)
  tree.next_version()
  for folder, draft in @folders {
    for name, binding in draft.names {
      if binding.now != binding.before { tree.set_name(folder, name, binding.now) }
    }

    if draft.is_removed { tree.remove_folder(folder) }
  }

  for (_, draft) in take @files.into_list() { draft.publish(edit tree) }
  tree.keep_vintages(@vintage_names, tree.version)
  tree.version
}

pub fn View.abandon(take self, edit tree: Tree) {
  for _, edit draft in @files { draft.clear(edit tree) }
  tree.close_snapshot(@snapshot)
}

fn View.has_changes(self) -> Bool {
  @files.any((_, draft) => draft.has_changes())
    or @folders.any((_, draft) => draft.names.any((_, binding) => binding.now != binding.before))
}

// This looks only at what the run has read, and never at the other commits one by one. Names come
// first, since the rest means little for a file or a folder that's gone.
fn View.find_conflict(self, tree: Tree) -> Conflict? {
  if tree.version == @snapshot { return none }

  for folder, draft in @folders {
    for name, binding in draft.names {
      if tree.node_at(folder, name, tree.version) != binding.before {
        return Conflict { path: "{@snapshot_path(:folder(folder))}/{name}", changed: :name }
      }
    }
  }

  for folder, draft in @folders {
    if draft.is_listed and tree.is_listing_changed(folder, @snapshot) {
      return @conflict(:folder(folder), :listing)
    }
  }

  for file, draft in @files {
    if draft.find_conflict(tree) is some(changed) { return @conflict(:file(file), changed) }
  }

  none
}

fn View.conflict(self, node: Node, changed: Changed) -> Conflict {
  path = @snapshot_path(node)
  Conflict { path: if path.is_empty() { "/" } else { path }, changed }
}

// Returns the path that a node has in the snapshot, which is empty for the root. The run can only
// have reached the node by looking up each name on that path.
fn View.snapshot_path(self, node: Node) -> Text {
  var parents = Map<Node, (Id, Str)>()
  for folder, draft in @folders {
    for name, binding in draft.names {
      if binding.before is some(child) { parents[child] = (folder, name) }
    }
  }

  var names = List<Str>(), at = node
  while at != :folder(root) {
    (folder, name) = parents.get(at) else panic("a run looks up the whole path to what it reads")
    names.push(name)
    at = :folder(folder)
  }

  var path = ""
  for name in reverse names { path.add("/{name}") }
  path
}
