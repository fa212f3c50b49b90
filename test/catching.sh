#!/bin/sh
# Checks that a program which has added the package can catch a transaction's failures.
set -eu
package=$PWD
program=$(mktemp -d)
trap 'rm -rf "$program"' EXIT
cd "$program"

stet new . tool empty
stet add "$package" bank/txfs
echo '  may use Random, tasks' >> package.stet

cat > src/main.stet <<'END'
import bank/txfs

locked port Bank = txfs.Volume

fn main() {
  with Bank = txfs.Volume.new(10) {
    _ = txfs.transact(Bank, run => Bank.write_file(run, "/none/a", "x")) catch failure {
      Console.print("{failure}")
    }

    _ = txfs.transact(Bank, run => {
      Bank.abandon(run)
      Bank.write_file(run, "/a", "x")
    }) catch txfs.RunEnded(_) {
      Console.print("ended")
    }

    Console.print("{Bank.open_runs()} open")
  }
}
END

# Each form of transaction takes each handler, with work that can fail in every way. A caller that
# lists its failures needs just the form's own, when the work adds none.
cat >> src/main.stet <<'END'

data Diverged {}

fn fail_somehow(way: Int) {
  match way {
    0 => fail txfs.Error { path: "/a", reason: :missing }
    1 => fail txfs.Conflict { path: "/a", changed: :name }
    2 => fail txfs.RunEnded {}
    else => fail Diverged {}
  }
}
END

add_callers() {
  form=$1 arguments=$2 own_failures=$3
  echo "pub fn catch_$form(way: Int) {"
  for handler in _failure 'txfs.Error(_)' 'txfs.Conflict(_)' 'txfs.RunEnded(_)' 'Diverged(_)'; do
    echo "  _ = txfs.$form($arguments => fail_somehow(way)) catch $handler { return }"
  done
  echo "}"
  echo "pub fn pass_on_$form() -> Int fails $own_failures { txfs.$form($arguments => {}) }"
} >> src/main.stet

add_callers transact 'Bank, _run' 'txfs.Conflict | txfs.RunEnded'
add_callers transact_at 'Bank, "jan", _run' 'txfs.Error | txfs.Conflict | txfs.RunEnded'
add_callers transact_local 'Bank, (edit _run)' 'txfs.Conflict'
add_callers transact_local_at 'Bank, "jan", (edit _run)' 'txfs.Error | txfs.Conflict'

stet check
test "$(stet run src/main.stet)" = "/none/a: there's no such file or folder
ended
0 open"
