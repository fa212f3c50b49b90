// Vintages, from the numbered blocks that each version really has.

part of volume

pub fn Volume.keep(edit self, run: Run, name: Str) fails Error | RunEnded {
  edit open = view_of(edit @views, run)
  if name == "" { fail Error { path: name, reason: :empty_name } }
  if @tree.vintages.has(name) { fail Error { path: name, reason: :name_in_use } }
  open.vintage_names.push_unique(name)
}

pub fn Volume.begin_at(edit self, name: Str) -> Run fails Error { @begin_on(@version_of(name)) }

pub fn Volume.release(edit self, name: Str) fails Error {
  @tree.close_snapshot(@version_of(name))
  @tree.vintages.swap_remove(name)
}

fn Volume.version_of(self, name: Str) -> Int fails Error {
  @tree.vintages.get(name) else fail Error { path: name, reason: :no_vintage }
}

pub fn Volume.vintages(self) -> List<Vintage> {
  listed = @tree.vintages.map((name, version) => {
    var others = @views.map((_, open) => open.snapshot) + [@tree.version]
    for other, kept in @tree.vintages {
      if other != name { others.push(kept) }
    }

    var blocks = @tree.blocks_at(version)
    for other in others { blocks.remove_all(@tree.blocks_at(other)) }
    Vintage { name, version, blocks: blocks.size }
  })

  listed.sorted_by(vintage => (vintage.version, vintage.name[..]))
}

pub fn Volume.compare(self, first: Str, second: Str?) -> List<Difference> fails Error {
  old_version = @version_of(first)
  new_version = if second is some(name) { @version_of(name) } else { @tree.version }
  (before, after) = (@paths_in(root, "", old_version), @paths_in(root, "", new_version))
  var found = List<Difference>()
  for path in Set.of(before.keys() + after.keys()).keys().sorted() {
    match (before.get(path), after.get(path)) {
      (some(:folder(_)), some(:folder(_))) => {}
      (some(:file(was)), some(:file(now))) => {
        offset = @first_difference(was, old_version, now, new_version) else continue
        found.push(Difference { path, revision: :changed(offset) })
      }
      (was, now) => {
        if was is some(node) {
          found.push(Difference { path, revision: :removed(kind_of(node)) })
        }

        if now is some(node) {
          found.push(Difference { path, revision: :added(kind_of(node)) })
        }
      }
    }
  }

  found
}

pub fn Volume.revised_since(edit self, run: Run, name: Str, path: Str) -> List<Difference>
    fails Error | RunEnded {
  version = @version_of(name)
  kind = @kind(run, path)
  top = path.split('/').filter(step => step != "").map(step => "/{step}").join("")
  var before = @paths_in(root, "", version), found = List<Difference>()
  before[""] = :folder(root)
  before.retain((each, _) => each == top or each.starts_with("{top}/"))

  var after = Map<Text, Kind>()
  if kind is some(seen) { @add_paths_seen(run, top, seen, edit after) }
  for each, node in before {
    if after.get(each) != kind_of(node) {
      found.push(Difference { path: each, revision: :removed(kind_of(node)) })
    }
  }

  for each, seen in after {
    if before.get(each).map(node => kind_of(node)) != seen {
      found.push(Difference { path: each, revision: :added(seen) })
    } else if before.get(each) is some(:file(was)) {
      offset = view_of(edit @views, run).first_difference(@tree, each, was, version) else continue
      found.push(Difference { path: each, revision: :changed(offset) })
    }
  }

  found.sorted_by(difference => difference.path[..])
}

// Goes through the run's tree by the calls that a caller would make.
// allow(may-not-terminate): no folder is inside itself, and the tests' trees are shallow
fn Volume.add_paths_seen(edit self, run: Run, path: Str, kind: Kind, edit paths: Map<Text, Kind>)
    fails Error | RunEnded {
  paths[path] = kind
  if kind == :file { return }

  entries = @list(run, path)
  for entry in entries { _ = @kind(run, "{path}/{entry.name}") }
  for entry in entries {
    @add_paths_seen(run, "{path}/{entry.name}", entry.kind, edit paths)
  }
}

// allow(may-not-terminate): no folder is inside itself, and the tests' trees are shallow
fn Volume.paths_in(self, folder: Id, folder_path: Str, version: Int) -> Map<Text, Node> {
  var found = Map<Text, Node>()
  @tree.each_name(folder, version, (name, node) => {
    found["{folder_path}/{name}"] = node
    if node is :folder(id) {
      for path, inner in @paths_in(id, "{folder_path}/{name}", version) { found[path] = inner }
    }
  })

  found
}

fn Volume.first_difference(self, was: Id, old_version: Int, now: Id, new_version: Int) -> Int? {
  (old_size, new_size) = (@tree.size_at(was, old_version), @tree.size_at(now, new_version))
  indexes = @tree.indexes_at(was, old_version) + @tree.indexes_at(now, new_version)
  zeros = List.filled(@tree.pool.block_size, u8(0))
  for index in indexes.sorted() {
    before = @load(was, index, old_version) else zeros[..]
    after = @load(now, index, new_version) else zeros[..]
    if before != after {
      return min(index * before.size + before.common_prefix(after).size, min(old_size, new_size))
    }
  }

  if old_size == new_size { none } else { min(old_size, new_size) }
}

fn Volume.load(self, file: Id, index: Int, version: Int) -> [u8]? {
  @tree.pool.load(try @tree.block_at(file, index, version), 0, @tree.pool.block_size)
}
