test "nothing is left of a removed file or folder, even while an older run is open" {
  var store = Store.new(10, 4)
  older = View.open(edit store, store.latest)
  var maker = View.open(edit store, store.latest)
  maker.make_folder("/d")
  maker.write_file("/d/a", "12345", blocks => store.space.charge(blocks))
  _ = maker.commit(edit store, maker.snapshot)
  expect store.latest.names(1) is not none and store.changes.is_changed(1, 0)

  var remover = View.open(edit store, store.latest)
  for path in ["/d/a", "/d"] { remover.remove(path, blocks => store.space.charge(blocks)) }
  _ = remover.commit(edit store, remover.snapshot)
  expect store.latest.names(1) is none and not store.latest.has_file(1)
  expect not store.changes.is_changed(1, 0) and store.space.free == 10
  older.abandon(edit store)
}
