#!/bin/sh
# Checks that a program which drops a LocalRun doesn't compile, and that one which ends it does.
set -eu
mkdir -p tmp
trap 'rm -f tmp/dropped_run.stet' EXIT

check() {
  cat > tmp/dropped_run.stet <<END
import txfs { LocalRun, Volume }

locked port Bank = Volume

fn main() {
  with Bank = Volume.new(10) {
    run = LocalRun.begin(Bank)
    Console.print("{run.shadow_blocks()}")
    $1
  }
}
END
  stet check tmp/dropped_run.stet 2>&1
}

check 'run.abandon(Bank)'
check '' | grep 'error: not-finished'
