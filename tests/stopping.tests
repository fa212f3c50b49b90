// A panic or a limit stops a request or an isolated call wherever it is, so its work neither
// returns nor fails.

import sim
import tasks
import txfs { Conflict, Error, Volume }

locked port Bank = Volume

test "a forecast that panics doesn't keep the next one from having the volume"
    with Bank = Volume.new(10, 4) {
  sim.allow_panics(1)
  is_local = each(true, false)
  whole = "x".repeat(40)
  expect tasks.isolated(() => if is_local {
    txfs.transact_local(Bank, (edit run) => {
      run.write_file(Bank, "/first", whole)
      panic("the model has a bug")
    })
  } else {
    txfs.transact(Bank, run => {
      Bank.write_file(run, "/first", whole)
      panic("the model has a bug")
    })
  }) fails tasks.StopReport { .. }

  version = if each(true, false) {
    txfs.transact_local(Bank, (edit run) => run.write_file(Bank, "/second", whole))
  } else {
    txfs.transact(Bank, run => Bank.write_file(run, "/second", whole))
  }

  expect version == 1 and Bank.open_runs() == 0
}

type Ending = returns | gives_up | panics | exceeds_memory
type Job { is_local: Bool, starts: u8, lasts: u8, ending: Ending }
type GaveUp {}

// Each job makes a file of its own, and reads one that they all rewrite, so some are refused.
test "however overlapping work ends, only what was committed has blocks" (drawn: List<Job>)
    with Bank = Volume.new(100, 4) {
  jobs = drawn.first_items(12)
  sim.allow_panics(jobs.size)
  _ = txfs.transact(Bank, run => Bank.write_file(run, "/shared", "1234"))
  has_committed = tasks.map_index(jobs.size, number => {
    tasks.isolated(
      limits: tasks.Limits { memory: 8 << 20 },
      () => play(number, jobs[number]),
    ) catch tasks.StopReport(_) {
      false
    }
  })

  _ = txfs.transact(Bank, run => {
    for number, job in jobs {
      expect (Bank.kind(run, "/{number}") is not none) == has_committed[number]
      expect job.ending == :returns or not has_committed[number]
    }
  })

  expect Bank.open_runs() == 0
  expect Bank.free_blocks() == 99 - 2 * has_committed.count(each => each)
}

// Returns whether the job committed. A job that's still running must never lose its run.
fn play(number: Int, job: Job) -> Bool {
  _ = tasks.sleep(1ms * (job.starts % 8))
  _ = forecast(number, job) catch failure {
    expect failure is Conflict(_) | GaveUp(_)
    return false
  }

  true
}

fn forecast(number: Int, job: Job) -> Int {
  if job.is_local {
    txfs.transact_local(Bank, (edit run) => {
      run.write_file(Bank, "/{number}", "12345")
      run.write_file(Bank, "/shared", run.read_file("/shared"))
      finish(job)
    })
  } else {
    txfs.transact(Bank, run => {
      Bank.write_file(run, "/{number}", "12345")
      Bank.write_file(run, "/shared", Bank.read_file(run, "/shared"))
      finish(job)
    })
  }
}

fn finish(job: Job) {
  _ = tasks.sleep(1ms * (job.lasts % 8))
  match job.ending {
    :returns => {}
    :gives_up => fail GaveUp {}
    :panics => panic("the model has a bug")
    :exceeds_memory => {
      var hoard = List<List<u8>>()
      while tasks.yield_now() { hoard.push(List.filled(16 << 20, u8(1))) }
    }
  }
}

test "a run from begin outlives the request that began it" with Bank = Volume.new(10, 4) {
  sim.allow_panics(1)
  run = tasks.isolated(() => Bank.begin())
  expect tasks.isolated(
    () => txfs.transact(Bank, _ => panic("the model has a bug"))
  ) fails tasks.StopReport { .. }

  _ = txfs.transact(Bank, _ => {})
  Bank.write_file(run, "/a", "1234")
  expect Bank.commit(run) == 1
}

test "stopped work at a vintage keeps nothing, and an unknown name doesn't clear it up"
    with Bank = Volume.new(10, 4) {
  sim.allow_panics(1)
  _ = txfs.transact(Bank, run => Bank.keep(run, "jan"))
  expect tasks.isolated(() => if each(true, false) {
    txfs.transact_local_at(Bank, "jan", (edit run) => {
      run.write_file(Bank, "/a", "1")
      run.keep(Bank, "feb")
      panic("the model has a bug")
    })
  } else {
    txfs.transact_at(Bank, "jan", run => {
      Bank.write_file(run, "/a", "1")
      Bank.keep(run, "feb")
      panic("the model has a bug")
    })
  }) fails tasks.StopReport { .. }

  is_local = each(true, false)
  expect idle_at("feb", is_local) fails Error { path: "feb", reason: :no_vintage }
  expect Bank.open_runs() == 1 and Bank.free_blocks() == 9
  expect idle_at("jan", is_local) == 0
  expect Bank.open_runs() == 0 and Bank.free_blocks() == 10
  expect Bank.vintages().map(vintage => vintage.name) == ["jan"]
}

fn idle_at(vintage: Str, is_local: Bool) -> Int {
  if is_local {
    txfs.transact_local_at(Bank, vintage, (edit _run) => {})
  } else {
    txfs.transact_at(Bank, vintage, _ => {})
  }
}
