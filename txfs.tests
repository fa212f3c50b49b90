import sim

locked port Bank = Volume

type Ending = returns | fails_first | is_refused | panics

fn Volume.watch_count(self) -> Size { @watches.size }

fn end_work(ending: Ending) {
  match ending {
    :returns => {}
    :fails_first => fail Error { path: "/a", reason: :missing }
    :is_refused => _ = transact(Bank, other => Bank.write_file(other, "/a", ""))
    :panics => panic("the model has a bug")
  }
}

test "however work ends, its run is no longer watched" with Bank = Volume.new(10, 4) {
  sim.allow_panics(1)
  (is_local, ending) = (each(true, false), each(Ending.all))
  version = tasks.isolated(() => if is_local {
    transact_local(Bank, (edit run) => {
      run.write_file(Bank, "/a", "12345")
      end_work(ending)
    })
  } else {
    transact(Bank, run => {
      Bank.write_file(run, "/a", "12345")
      end_work(ending)
    })
  }) catch _ {
    0
  }

  if ending == :panics { Bank.abandon_stopped() }
  expect version == Int(ending == :returns)
  expect Bank.free_blocks() == 10 - 2 * version and Bank.open_runs() == 0
  expect Bank.watch_count() == 0
}
