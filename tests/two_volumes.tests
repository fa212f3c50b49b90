import sim
import tasks
import txfs { LocalRun, RunEnded, Volume }
import ./helpers { names_in, text_of, volume_with_files }

locked port Home = Volume
locked port Away = Volume

test "a volume refuses another's run, even if it started as a copy of that one" {
  var home = volume_with_files([("/a", "old")])
  var away = if each(true, false) { copy home } else { volume_with_files([("/a", "old")]) }
  (ours, theirs) = (home.begin(), away.begin())
  home.write_file(ours, "/a", "ours")
  away.write_file(theirs, "/half", "done")

  expect away.commit(ours) fails RunEnded {}
  expect away.read_file(ours, "/half") fails RunEnded {}
  expect away.write_file(ours, "/b", "stray") fails RunEnded {}
  expect away.keep(ours, "stray") fails RunEnded {}
  expect away.revised_since(ours, "stray", "/") fails RunEnded {}
  expect away.shadow_blocks(ours) fails RunEnded {}
  away.abandon(ours)
  expect names_in(edit away, "/") == "a" and away.free_blocks() == 98

  expect home.commit(ours) == 2 and text_of(edit home, "/a") == "ours"
  expect away.commit(theirs) == 2 and names_in(edit away, "/") == "a half"
}

test "a local run takes no blocks from another volume, and gives it none"
    with Home = Volume.new(10, 4), Away = Volume.new(10, 4) {
  theirs = Away.begin()
  _ = txfs.transact_local(Home, (edit run) => {
    run.write_file(Home, "/a", "12345")
    run.write_file(Home, "/b", "1")
    expect run.write_file(Away, "/c", "12345") fails RunEnded {}
    expect run.write_at(Away, "/a", 8, "x") fails RunEnded {}
    expect run.append(Away, "/a", "6789") fails RunEnded {}
    expect run.resize(Away, "/a", 0) fails RunEnded {}
    expect run.remove(Away, "/a") fails RunEnded {}
    expect run.rename(Away, "/b", "/a") fails RunEnded {}
    expect run.keep(Away, "stray") fails RunEnded {}
    expect run.revised_since(Away, "stray", "/") fails RunEnded {}
    expect run.read_file("/a") == "12345".bytes and run.list("/").size == 2
  })

  Away.abandon(theirs)
  expect Home.free_blocks() == 7 and Away.free_blocks() == 10
  expect Home.vintages().is_empty() and Away.vintages().is_empty()
}

test "a local run can't end on another volume"
    with Home = Volume.new(10, 4), Away = Volume.new(10, 4) {
  sim.allow_panics(1)
  is_commit = each(true, false)
  theirs = Away.begin()
  expect tasks.isolated(() => {
    var run = LocalRun.begin(Home)
    run.make_folder("/stray") catch e { panic("{e}") }
    if is_commit { _ = run.commit(Away) } else { run.abandon(Away) }
  }) fails tasks.StopReport { .. }

  expect Away.version() == 0 and Away.open_runs() == 1
  Away.abandon(theirs)
}
