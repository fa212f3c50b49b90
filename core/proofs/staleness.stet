// What validation has to find, for the claims in commit.stet.

part of view

// Whether the store has a record of a change to something that the run has read.
pub spec fn View.is_stale(self, store: Store) -> Bool {
  @has_stale_name(store.latest)
    or @has_stale_listing(store.latest)
    or any at in 0..@files.size { @is_file_stale(store, at) }
}

// The same, for the kind of change that a conflict names.
pub spec fn View.is_stale_in(self, store: Store, changed: Changed) -> Bool {
  match changed {
    :name => @has_stale_name(store.latest)
    :listing => @has_stale_listing(store.latest)
    :size => any at in 0..@files.size { @is_size_stale(store, at) }
    :bytes(start, end) => start < end
      and any at in 0..@files.size { @is_byte_stale(store, at, start) }
    :vintage => any name in @vintage_names { store.vintages.has(name) }
  }
}

spec fn View.has_stale_name(self, latest: Tree) -> Bool {
  any at in 0..@names.count() { @is_name_stale(latest, at) }
}

spec fn View.is_name_stale(self, latest: Tree, at: Int) -> Bool {
  0 <= at < @names.count()
    and latest.is_listing_changed(@names.group_at(at), @snapshot.version)
    and latest.node_named(@names.group_at(at), @names.spelling_at(at)) != @names.value_at(at).before
}

spec fn View.has_stale_listing(self, latest: Tree) -> Bool {
  any folder, draft in @folders {
    draft.is_listed and latest.is_listing_changed(folder, @snapshot.version)
  }
}

spec fn View.is_file_stale(self, store: Store, at: Int) -> Bool {
  @is_size_stale(store, at) or any offset: Int { @is_byte_stale(store, at, offset) }
}

spec fn View.is_byte_stale(self, store: Store, at: Int, offset: Int) -> Bool {
  0 <= at < @files.size
    and @reads.has(at, offset)
    and store.changes.has_changed(@files.key_at(at), offset, @snapshot.version)
}

spec fn View.is_size_stale(self, store: Store, at: Int) -> Bool {
  if not 0 <= at < @files.size { return false }

  file = @files.key_at(at)
  @files.value_at(at).is_size_read
    and store.changes.is_changed(file, @snapshot.version)
    and store.latest.file(file)?.size != @snapshot.file(file)?.size
}

spec fn is_untouched(range: Read, files: Map<Id, Draft>, store: Store, version: Version) -> Bool {
  0 <= range.file < files.size and every offset in range.start..range.end {
    not store.changes.has_changed(files.key_at(range.file), offset, version)
  }
}

// If the store has recorded every change, a run that it finds no conflict for has seen none.
proof fn validation_is_enough(view: View, store: Store) {
  require store.accounts_for(view.snapshot)
  require store.latest.version == view.snapshot.version or not view.is_stale(store)
  claim view.is_current(store.latest)

  spec (snapshot, latest) = (view.snapshot.value, store.latest.value)
  prove every file: Id {
    if snapshot.file(file) is some(was)
        and latest.file(file) is some(now)
        and was.size != now.size {
      snapshot.byte(file, min(was.size, now.size)) != latest.byte(file, min(was.size, now.size))
        and store.changes.has_changed(file, min(was.size, now.size), snapshot.version)
    }
  }
}

// Whether the record of changes is still complete for each version that's held.
spec fn keeps_record(
  old_changes: Changes,
  was: Tree,
  changes: Changes,
  now: Tree,
  ids: NewIds,
  oldest_held: Version?,
) -> Bool {
  every earlier: Tree {
    if could_be_held(earlier, was, oldest_held)
        and earlier.last_file <= ids.last_file
        and old_changes.has_all_between(earlier, was) {
      changes.has_all_between(earlier, now)
    }
  }
}

spec fn are_apart(files: [(Id, Draft)], ids: NewIds) -> Bool {
  every later, entry in files {
    entry.0 <= ids.last_file and every earlier in 0..later { files[earlier].0 != entry.0 }
  }
}

spec fn are_published(files: [(Id, Draft)], ids: NewIds, was: Tree, now: Tree) -> Bool {
  (every entry in files {
    entry.1.is_published(was, now, new_id(entry.0, ids.last_file))
  })
    and every other: Id {
      identical(now.file(other), was.file(other))
        or any entry in files { new_id(entry.0, ids.last_file) == other }
    }
}
