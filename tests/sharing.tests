import cores
import tasks
import txfs { Conflict, Error, Run, Volume }

locked port Bank = Volume

const accounts = 3

fn open_accounts() {
  _ = txfs.transact(Bank, run => {
    for account in 0..accounts { Bank.write_file(run, "/{account}", [100]) }
    Bank.write_file(run, "/log", "")
  })
}

fn balance(run: Run, account: Int) -> u8 { Bank.read_file(run, "/{account}")[0] }

// Moves 10 to the next account, and returns how many tries that took.
fn transfer(source: Int) -> Int {
  target = (source + 1) % accounts
  for tries in 1..=10 {
    _ = txfs.transact(Bank, run => {
      Bank.write_at(run, "/{source}", 0, [balance(run, source) - 10])
      _ = tasks.sleep(1ms)
      Bank.write_at(run, "/{target}", 0, [balance(run, target) + 10])
      Bank.append(run, "/log", "{source}")
    }) catch Conflict(_) {
      continue
    }

    return tries
  }

  panic("each conflict means that another transfer has finished")
}

fn local_transfer(source: Int) -> Int {
  target = (source + 1) % accounts
  for tries in 1..=10 {
    _ = txfs.transact_local(Bank, (edit run) => {
      run.write_at(Bank, "/{source}", 0, [run.read_file("/{source}")[0] - 10])
      _ = tasks.sleep(1ms)
      run.write_at(Bank, "/{target}", 0, [run.read_file("/{target}")[0] + 10])
      run.append(Bank, "/log", "{source}")
    }) catch Conflict(_) {
      continue
    }

    return tries
  }

  panic("each conflict means that another transfer has finished")
}

fn local_audit() -> Int {
  var total = 0
  _ = txfs.transact_local(Bank, (edit run) => {
    for account in 0..accounts {
      total += run.read_file("/{account}")[0]
      _ = tasks.sleep(1ms)
    }
  })

  total
}

fn audit() -> Int {
  var total = 0
  _ = txfs.transact(Bank, run => {
    for account in 0..accounts {
      total += balance(run, account)
      _ = tasks.sleep(1ms)
    }
  })

  total
}

test "no transfer is lost, and no audit sees half of one" with Bank = Volume.new(40, 4) {
  open_accounts()
  simulate(only: [], () => {
    // The first four jobs are transfers, and the rest are audits.
    results =
      cores.map([0, 0, 1, 2, -1, -1], source => if source < 0 { audit() } else { transfer(source) })
    expect results[4..] == [300, 300]
  })

  _ = txfs.transact(Bank, run => {
    expect List.filled_by(accounts, account => balance(run, account)) == [90, 110, 100]
    expect Bank.read_file(run, "/log").sorted() == "0012".bytes
  })

  expect Bank.open_runs() == 0 and Bank.free_blocks() == 36
}

test "local runs and others can work at the same time" with Bank = Volume.new(40, 4) {
  open_accounts()
  simulate(only: [], () => {
    results = cores.map([0, 1, 2, 3, 4, 5], job => match job {
      0 => transfer(0)
      1..=3 => local_transfer(job - 1)
      4 => audit()
      else => local_audit()
    })

    expect results[4..] == [300, 300]
  })

  _ = txfs.transact(Bank, run => {
    expect List.filled_by(accounts, account => balance(run, account)) == [90, 110, 100]
    expect Bank.read_file(run, "/log").sorted() == "0012".bytes
  })

  expect Bank.open_runs() == 0 and Bank.free_blocks() == 36
}

test "tasks that overlap take turns at winning" with Bank = Volume.new(40, 4) {
  open_accounts()
  expect tasks.map([0, 1, 2], source => transfer(source)).sorted() == [1, 2, 3]
}

test "work that fails is abandoned" with Bank = Volume.new(40, 4) {
  expect txfs.transact(Bank, run => {
    Bank.write_file(run, "/half", "done")
    _ = Bank.read_file(run, "/absent")
  }) fails Error { path: "/absent", reason: :missing }

  expect Bank.open_runs() == 0 and Bank.free_blocks() == 40 and Bank.version() == 0
}

test "local work that fails is abandoned" with Bank = Volume.new(40, 4) {
  expect txfs.transact_local(Bank, (edit run) => {
    run.write_file(Bank, "/half", "done")
    _ = run.read_file("/absent")
  }) fails Error { path: "/absent", reason: :missing }

  expect Bank.open_runs() == 0 and Bank.free_blocks() == 40 and Bank.version() == 0
}

// Publishes a file of its own as the round's vintage.
fn publish_round(job: Int) {
  _ = (if job % 2 == 0 {
    txfs.transact(Bank, run => {
      Bank.write_file(run, "/forecast{job}", "1")
      for name in ["job {job}", "round"] { Bank.keep(run, name) }
      _ = tasks.sleep(1ms)
    })
  } else {
    txfs.transact_local(Bank, (edit run) => {
      run.write_file(Bank, "/forecast{job}", "1")
      for name in ["job {job}", "round"] { run.keep(Bank, name) }
      _ = tasks.sleep(1ms)
    })
  })
}

fn tries_to_publish(job: Int) -> Bool {
  publish_round(job) catch failure {
    expect failure is Conflict { path: "round", changed: :vintage }
      | Error { reason: :name_in_use, .. }
    return false
  }

  true
}

test "of the cores that race for a name, just one publishes" with Bank = Volume.new(40, 4) {
  simulate(only: [], () => {
    has_won = cores.map([0, 1, 2, 3], job => tries_to_publish(job))
    expect has_won.count(each => each) == 1
    winner = has_won.find(true) else panic("expected above")
    expect Bank.vintages().map(vintage => vintage.name) == ["job {winner}", "round"]
    _ = txfs.transact_at(Bank, "round", run => {
      expect Bank.list(run, "/").map(entry => entry.name) == ["forecast{winner}"]
    })
  })

  expect Bank.version() == 1 and Bank.open_runs() == 0 and Bank.free_blocks() == 39
}

// It may come too late to start, but then sees nothing.
fn audit_opening() {
  _ = txfs.transact_local_at(Bank, "opening", (edit run) => {
    for account in 0..accounts {
      expect run.read_file("/{account}") == [100]
      _ = tasks.sleep(1ms)
    }
  }) catch Error { reason: :no_vintage, .. } {
    return
  }
}

test "a vintage reads the same while others commit and release it" with Bank = Volume.new(40, 4) {
  open_accounts()
  _ = txfs.transact(Bank, run => Bank.keep(run, "opening"))
  simulate(only: [], () => {
    _ = cores.map([0, 1, 2, 3, 4], job => match job {
      0 => _ = transfer(0)
      1 => _ = local_transfer(1)
      2 | 3 => audit_opening()
      else => {
        _ = tasks.sleep(1ms)
        Bank.release("opening")
      }
    })
  })

  expect Bank.open_runs() == 0 and Bank.free_blocks() == 36
}

// Publishes how many files at /log have been revised. Returns its version and that count, or none
// if it's refused.
fn report(job: Int) -> (Int, Int)? {
  var count = 0
  version = (if job % 2 == 0 {
    txfs.transact(Bank, run => {
      count = Bank.revised_since(run, "opening", "/log").size
      _ = tasks.sleep(1ms)
      Bank.write_file(run, "/report{job}", "{count}")
    })
  } else {
    txfs.transact_local(Bank, (edit run) => {
      count = run.revised_since(Bank, "opening", "/log").size
      _ = tasks.sleep(1ms)
      run.write_file(Bank, "/report{job}", "{count}")
    })
  }) catch Conflict(_) {
    return none
  }

  (version, count)
}

// Returns the version, and that one file has been revised as of then.
fn revise_log() -> (Int, Int)? {
  version = txfs.transact(Bank, run => {
    _ = tasks.sleep(1ms)
    Bank.append(run, "/log", "x")
  })

  (version, 1)
}

test "no core publishes an answer that a revision has overtaken" with Bank = Volume.new(40, 4) {
  open_accounts()
  _ = txfs.transact(Bank, run => Bank.keep(run, "opening"))
  simulate(only: [], () => {
    results = cores.map([0, 1, 2, 3, 4], job => if job == 2 { revise_log() } else { report(job) })
    (revised_in, _) = results[2] else panic("it always commits")
    for result in results {
      if result is some((version, count)) { expect count == Int(version >= revised_in) }
    }
  })

  Bank.release("opening")
  expect Bank.open_runs() == 0 and Bank.free_blocks() == 37 - (Bank.version() - 1)
}
