// What makes it quick to list a folder, however many of its names the run has removed.
//
// None of this is a change or a read, and a commit never looks at it. It could all be worked out
// from the snapshot and the folder's `bound`, but every listing would then pay for every name that
// has gone. This way, just one listing pays for each.

part of view

// The folder's names are those in `untouched` and `own`, once `catch_up` has been called.
type Listing {
  // The snapshot's names that the run hasn't set, or none if that's all of them.
  untouched: Box<Names>? = none,

  // The positions of the names that the run has set, apart from those that are marked `is_dropped`.
  own: List<Int> = [],

  // How many of the folder's `bound` those two take into account.
  bound_seen: Size = 0,

  // How many more names the folder has than it does in the snapshot. This is always up to date.
  names_gained: Int = 0,
}

// Call this just before the name at this position is set to `node`.
fn Listing.note_change(edit self, at: Int, edit binding: Binding, node: Node?) {
  @names_gained += Int(node is not none) - Int(binding.now is not none)

  // `catch_up` takes each name from `bound` only once, so one that it has dropped is put back here.
  if binding.is_dropped { @own.push(at) }
  binding.is_dropped = false
}

// Takes in the names that the run has first set since the last listing, and drops those that are
// gone. `committed` has the folder's names in the snapshot.
fn Listing.catch_up(edit self, committed: read Names?, bound: [Int], edit names: Lookups<Binding>) {
  for at in bound[@bound_seen..] {
    @own.push(at)
    if names.value_at(at).before is none { continue }
    if @untouched is none {
      @untouched = Box.of(committed else panic("the name was found there"))
    }

    edit untouched = @untouched else panic("it was just made")
    untouched.value.set(Name.new(names.name_at(at)), none)
  }

  @bound_seen = bound.size
  for at in @own {
    edit binding = names.value_at(at)
    binding.is_dropped = binding.now is none
  }

  @own.retain(at => not names.value_at(at).is_dropped)
}

// Returns the folder's entries, sorted by name. Call `catch_up` first.
fn Listing.entries(self, committed: read Names?, names: Lookups<Binding>) -> List<Entry> {
  var entries = List<Entry>(), is_sorted = @own.is_empty()
  if committed is some(all) {
    untouched: read Names = if @untouched is some(fewer) { fewer.value } else { all }
    is_sorted = is_sorted and untouched.is_sorted()
    entries.reserve_exact(untouched.count + @own.size)
    untouched.each((name, node) => entries.push(Entry { name, kind: kind_of(node) }))
  }

  for at in @own {
    node = names.value_at(at).now else panic("removed names were just dropped")
    entries.push(Entry { name: names.name_at(at), kind: kind_of(node) })
  }

  if not is_sorted { entries.sort_by(entry => entry.name[..]) }
  entries
}

fn Listing.is_empty(self, committed: read Names?) -> Bool {
  (committed?.count else 0) + @names_gained == 0
}
