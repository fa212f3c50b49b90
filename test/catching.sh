#!/bin/sh
# Checks that a program which has added the package can catch a transaction's failures.
set -eu
package=$PWD
program=$(mktemp -d)
trap 'rm -rf "$program"' EXIT
cd "$program"

stet new . tool empty
stet add "$package" bank/txfs
echo '  may use Random, tasks' >> package.stet

cat > src/main.stet <<'END'
import bank/txfs

locked port Bank = txfs.Volume

fn main() {
  with Bank = txfs.Volume.new(10) {
    _ = txfs.transact(Bank, run => Bank.write_file(run, "/none/a", "x")) catch failure {
      Console.print("{failure}")
    }

    _ = txfs.transact(Bank, run => {
      Bank.abandon(run)
      Bank.write_file(run, "/a", "x")
    }) catch txfs.RunEnded(_) {
      Console.print("ended")
    }

    Console.print("{Bank.open_runs()} open")
  }
}
END

stet check
test "$(stet run src/main.stet)" = "/none/a: there's no such file or folder
ended
0 open"
