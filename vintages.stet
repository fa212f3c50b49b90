// Versions that are kept under a name, so that a forecast can be run again on the data it used.

part of txfs

// Asks for the version that the run's commit returns to be kept under this name, which can be any
// text that isn't empty or in use. If another run has taken it by then, the commit is refused.
pub fn Volume.keep(edit self, run: Run, name: Str) fails Error | RunEnded {
  claim @has_left_others(old self, run) and identical(@store, old @store)
  claim succeeds == ((old @views).has(run) and name != "" and not @store.vintages.has(name))
  claim if succeeds {
    @views.get(run) is some(open) and open.vintage_names.has(name)
  } else {
    identical(self, old self)
  }

  edit open = view_of(edit @views, run)
  @store.check_new_name(name)
  open.keep(name)
}

// Frees the name, and the blocks that only this vintage needed. Runs that are open on it carry on.
pub fn Volume.release(edit self, name: Str) fails Error {
  claim succeeds == (old @store.vintages).has(name) and not @store.vintages.has(name)
  claim succeeds or identical(self, old self)
  claim every listed in (old self).vintages() {
    listed.name != name or @free_blocks() == (old self).free_blocks() + listed.blocks
  }

  // No run or other vintage is changed, or loses a block.
  claim identical(@views, old @views) and identical(@loans, old @loans)
  claim every other: Text {
    other == name or identical(@store.vintages.get(other), (old @store.vintages).get(other))
  }

  claim every _, open in @views {
    @store.space.kept_for(open.snapshot.version)
      == (old @store.space).kept_for(open.snapshot.version)
  }

  claim every _, loan in @loans {
    @store.space.kept_for(loan.snapshot.version)
      == (old @store.space).kept_for(loan.snapshot.version)
  }

  claim every _, vintage in @store.vintages {
    @store.space.kept_for(vintage.version) == (old @store.space).kept_for(vintage.version)
  }

  @store.release(name)
  proof {
    others_stay_open(@views, @loans)
    store.vintages_are_held(@store)
  }
}

// Lists the vintages by version, and then by the bytes of their names.
pub fn Volume.vintages(self) -> List<Vintage> { @store.list_vintages() }

// Lists each path that differs in going from one vintage to another, or to the latest version if
// `second` is none. The order is by the bytes of the whole path, with a removal before an addition.
pub fn Volume.compare(self, first: Str, second: Str?) -> List<Difference> fails Error {
  compare.differences(@store.vintage(first), @store.vintage_or_latest(second))
}

// Like `compare`, from a vintage to the tree as the run sees it, for just this path and all that's
// beneath it. The run depends on the answer as it would on a read: on the names and listings there,
// and on the bytes of each file that both sides have, as far as the first that differs.
pub fn Volume.revised_since(edit self, run: Run, vintage: Str, path: Str) -> List<Difference>
    fails Error | RunEnded {
  claim @has_left_others(old self, run) and identical(@store, old @store)
  claim @views.get(run)?.shadow_blocks == (old @views).get(run)?.shadow_blocks
  claim (old @store.vintages).has(vintage) or (fails and identical(self, old self))

  edit open = view_of(edit @views, run)
  compare.revisions(@store.vintage(vintage), edit open, path)
}
