import cores
import tasks
import txfs { Conflict, Error, Run, Volume }

locked port Bank = Volume

const accounts = 3

fn open_accounts() {
  _ = txfs.transact(Bank, run => {
    for account in 0..accounts { Bank.write_file(run, "/{account}", [100]) }
    Bank.write_file(run, "/log", "")
  })
}

fn balance(run: Run, account: Int) -> u8 { Bank.read_file(run, "/{account}")[0] }

// Moves 10 to the next account, and returns how many tries that took.
fn transfer(source: Int) -> Int {
  target = (source + 1) % accounts
  for tries in 1..=10 {
    _ = txfs.transact(Bank, run => {
      Bank.write_at(run, "/{source}", 0, [balance(run, source) - 10])
      _ = tasks.sleep(1ms)
      Bank.write_at(run, "/{target}", 0, [balance(run, target) + 10])
      Bank.append(run, "/log", "{source}")
    }) catch Conflict(_) {
      continue
    }

    return tries
  }

  panic("each conflict means that another transfer has finished")
}

fn local_transfer(source: Int) -> Int {
  target = (source + 1) % accounts
  for tries in 1..=10 {
    _ = txfs.transact_local(Bank, (edit run) => {
      run.write_at(Bank, "/{source}", 0, [run.read_file("/{source}")[0] - 10])
      _ = tasks.sleep(1ms)
      run.write_at(Bank, "/{target}", 0, [run.read_file("/{target}")[0] + 10])
      run.append(Bank, "/log", "{source}")
    }) catch Conflict(_) {
      continue
    }

    return tries
  }

  panic("each conflict means that another transfer has finished")
}

fn local_audit() -> Int {
  var total = 0
  _ = txfs.transact_local(Bank, (edit run) => {
    for account in 0..accounts {
      total += run.read_file("/{account}")[0]
      _ = tasks.sleep(1ms)
    }
  })

  total
}

fn audit() -> Int {
  var total = 0
  _ = txfs.transact(Bank, run => {
    for account in 0..accounts {
      total += balance(run, account)
      _ = tasks.sleep(1ms)
    }
  })

  total
}

test "no transfer is lost, and no audit sees half of one" with Bank = Volume.new(40, 4) {
  open_accounts()
  simulate(only: [], () => {
    // The first four jobs are transfers, and the rest are audits.
    results =
      cores.map([0, 0, 1, 2, -1, -1], source => if source < 0 { audit() } else { transfer(source) })
    expect results[4..] == [300, 300]
  })

  _ = txfs.transact(Bank, run => {
    expect List.filled_by(accounts, account => balance(run, account)) == [90, 110, 100]
    expect Bank.read_file(run, "/log").sorted() == "0012".bytes
  })

  expect Bank.open_runs() == 0 and Bank.free_blocks() == 36
}

test "local runs and others can work at the same time" with Bank = Volume.new(40, 4) {
  open_accounts()
  simulate(only: [], () => {
    results = cores.map([0, 1, 2, 3, 4, 5], job => match job {
      0 => transfer(0)
      1..=3 => local_transfer(job - 1)
      4 => audit()
      else => local_audit()
    })

    expect results[4..] == [300, 300]
  })

  _ = txfs.transact(Bank, run => {
    expect List.filled_by(accounts, account => balance(run, account)) == [90, 110, 100]
    expect Bank.read_file(run, "/log").sorted() == "0012".bytes
  })

  expect Bank.open_runs() == 0 and Bank.free_blocks() == 36
}

test "tasks that overlap take turns at winning" with Bank = Volume.new(40, 4) {
  open_accounts()
  expect tasks.map([0, 1, 2], source => transfer(source)).sorted() == [1, 2, 3]
}

test "work that fails is abandoned" with Bank = Volume.new(40, 4) {
  expect txfs.transact(Bank, run => {
    Bank.write_file(run, "/half", "done")
    _ = Bank.read_file(run, "/absent")
  }) fails Error { path: "/absent", reason: :missing }

  expect Bank.open_runs() == 0 and Bank.free_blocks() == 40 and Bank.version() == 0
}

test "local work that fails is abandoned" with Bank = Volume.new(40, 4) {
  expect txfs.transact_local(Bank, (edit run) => {
    run.write_file(Bank, "/half", "done")
    _ = run.read_file("/absent")
  }) fails Error { path: "/absent", reason: :missing }

  expect Bank.open_runs() == 0 and Bank.free_blocks() == 40 and Bank.version() == 0
}
