// What the tests of random runs share: how a step is drawn, and how a drawn call is made.

import random
import txfs { LocalRun, Run }
import ./either_run { Bank, EitherRun }
import ./model { Answer, Call }

// How much of the package a trial uses. Each has all that the ones before it do.
pub type Scope = files | vintages | questions

pub table Step      | needs: Scope {
  abandon           | :files
  commit            | :files
  call              | :files
  keep              | :vintages
  begin_at          | :vintages
  release           | :vintages
  compare           | :vintages
  compare_to_latest | :vintages
  ask               | :questions
}

// Draws one of the steps that are in scope, in proportion to their weights.
pub fn draw_step(edit rng: random.Rng, weights: [(Step, Int)], scope: Scope) -> Step {
  choices = weights
    .filter(((step, _)) => Int(step.needs) <= Int(scope))
    .flat_map(((step, weight)) => List.filled(weight, step))

  choices[rng.below(choices.size)]
}

pub fn make_either_call(edit run: EitherRun, call: Call) -> Answer {
  match edit run {
    :shared(shared) => make_call(shared, call)
    :local(local) => make_local_call(edit local, call)
  }
}

pub fn make_call(run: Run, call: Call) -> Answer {
  match call {
    :kind(path) => return :kind(Bank.kind(run, path))
    :list(path) => return :entries(Bank.list(run, path))
    :size(path) => return :size(Bank.size(run, path))
    :read_at(path, offset, count) => return :bytes(Bank.read_at(run, path, offset, count))
    :make_folder(path) => Bank.make_folder(run, path)
    :remove(path) => Bank.remove(run, path)
    :rename(old_path, new_path) => Bank.rename(run, old_path, new_path)
    :write_file(path, bytes) => Bank.write_file(run, path, bytes)
    :write_at(path, offset, bytes) => Bank.write_at(run, path, offset, bytes)
    :append(path, bytes) => Bank.append(run, path, bytes)
    :resize(path, size) => Bank.resize(run, path, size)
  }

  :done
}

// Half of its reads go into a buffer, to test `read_into` too.
fn make_local_call(edit run: LocalRun, call: Call) -> Answer {
  match call {
    :kind(path) => return :kind(run.kind(path))
    :list(path) => return :entries(run.list(path))
    :size(path) => return :size(run.size(path))
    :read_at(path, offset, count) => {
      if count % 2 == 1 { return :bytes(run.read_at(path, offset, count)) }
      var buffer = List.filled(count, u8(255))
      buffer.truncate(run.read_into(path, offset, edit buffer))
      return :bytes(buffer)
    }
    :make_folder(path) => run.make_folder(path)
    :remove(path) => run.remove(Bank, path)
    :rename(old_path, new_path) => run.rename(Bank, old_path, new_path)
    :write_file(path, bytes) => run.write_file(Bank, path, bytes)
    :write_at(path, offset, bytes) => run.write_at(Bank, path, offset, bytes)
    :append(path, bytes) => run.append(Bank, path, bytes)
    :resize(path, size) => run.resize(Bank, path, size)
  }

  :done
}
