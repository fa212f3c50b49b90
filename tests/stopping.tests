// A panic or a limit stops a request or an isolated call wherever it is, so its work neither
// returns nor fails.

import sim
import tasks
import txfs { Volume }

locked port Bank = Volume

test "a forecast that panics doesn't keep the next one from having the volume"
    with Bank = Volume.new(10, 4) {
  sim.allow_panics(1)
  is_local = each(true, false)
  whole = "x".repeat(40)
  expect tasks.isolated(() => if is_local {
    txfs.transact_local(Bank, (edit run) => {
      run.write_file(Bank, "/first", whole)
      panic("the model has a bug")
    })
  } else {
    txfs.transact(Bank, run => {
      Bank.write_file(run, "/first", whole)
      panic("the model has a bug")
    })
  }) fails tasks.StopReport { .. }

  expect txfs.transact(Bank, run => Bank.write_file(run, "/second", whole)) == 1
  expect Bank.open_runs() == 0
}
