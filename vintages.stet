// Versions that are kept under a name, so that a forecast can be run again on the data it used.

part of txfs

// Asks for the version that the run's commit returns to be kept under this name, which can be any
// text that isn't empty or in use. If another run has taken it by then, the commit is refused.
pub fn Volume.keep(edit self, run: Run, name: Str) fails Error | RunEnded {
  claim @has_left_others(old self, run)

  edit open = view_of(edit @views, run)
  @store.check_new_name(name)
  open.keep(name)
}

// Frees the name, and the blocks that only this vintage needed. Runs that are open on it carry on.
pub fn Volume.release(edit self, name: Str) fails Error { @store.release(name) }

// Lists the vintages by version, and then by the bytes of their names.
pub fn Volume.vintages(self) -> List<Vintage> { @store.list_vintages() }

// Lists each path that differs in going from one vintage to another, or to the latest version if
// `second` is none. The order is by the bytes of the whole path, with a removal before an addition.
pub fn Volume.compare(self, first: Str, second: Str?) -> List<Difference> fails Error {
  before = @store.vintage(first)
  after = if second is some(name) { @store.vintage(name) } else { @store.latest }
  compare.differences(before, after)
}
