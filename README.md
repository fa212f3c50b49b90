# txfs

A file system with optimistic transactions, on a simulated volume in memory. Each *run* sees the tree as it was when the run began, plus its own changes, which it holds in shadow blocks. At commit, the byte ranges, sizes, names and listings that it read are compared with what others have since changed. Then everything is published, or the conflict is named and nothing is.

Add it to a program with `stet add PATH_TO_THIS_FOLDER bank/txfs`.

```stet
import bank/txfs

// Any task or core can use the volume through this port.
locked port Bank = txfs.Volume

fn main() {
  with Bank = txfs.Volume.new(blocks: 1000) {
    _ = txfs.transact(Bank, run => Bank.write_file(run, "/cpi", "2.1 2.4 2.9"))

    // This commits both files or neither. If the work fails, the run is abandoned.
    version = txfs.transact(Bank, run => {
      latest = Bank.read_at(run, "/cpi", 8, 3)
      Bank.write_file(run, "/forecast", latest)
      Bank.write_file(run, "/forecast.source", "/cpi")
    }) catch txfs.Conflict(conflict) {
      Console.print("try again: {conflict}")
      return
    }

    Console.print("published version {version}")
  }
}
```

Each of those calls holds the volume's lock, so cores take turns at them. To have cores work at the same time, use a `LocalRun`. It has the same calls and rules, and takes the lock only to begin, to take or return blocks, and to end. The calls that may do so are given the port.

```stet
versions = cores.map(["growth", "inflation"], model => txfs.transact_local(Bank, (edit run) => {
  latest = run.read_at("/cpi", 8, 3)
  run.write_file(Bank, "/{model}", latest)
}))
```

With a single owner, a `Volume` is also a plain value. demo/main.stet uses one that way, with forecasts that overlap and conflict. To run it, use `stet build demo/main.stet -o tmp/demo && tmp/demo`.

## Calls

| Call | What it does | What it reads, besides the names on its path |
|-|-|-|
| `begin()` | Starts a run | |
| `commit(run)` | Ends it, and returns the version or fails with a `Conflict` | |
| `abandon(run)` | Ends it, and returns its blocks | |
| `read_file(run, path)` | Returns a whole file | Every byte, and that there are no more |
| `read_at(run, path, offset, count)`, `read_into(run, path, offset, edit buffer)` | Reads a range | That range, even past the end |
| `size(run, path)` | Returns a file's size | The size |
| `write_file(run, path, bytes)` | Makes a file, or replaces its contents | Nothing |
| `write_at(run, path, offset, bytes)` | Writes into a file | Nothing |
| `append(run, path, bytes)` | Writes at a file's end | The size |
| `resize(run, path, size)` | Cuts a file, or extends it with zeros | Nothing |
| `kind(run, path)` | Says file, folder or none | Nothing |
| `list(run, path)` | Returns a folder's entries, sorted | The listing |
| `make_folder(run, path)` | Makes a folder | Nothing |
| `remove(run, path)` | Removes a file or an empty folder | A folder's listing |
| `rename(run, old_path, new_path)` | Moves a file or a folder | Nothing |
| `version()`, `open_runs()`, `free_blocks()`, `shadow_blocks(run)` | Count things | |

- A `Conflict` has a path and what changed there: `:name`, `:listing`, `:size` or `:bytes(start, end)`. An `Error` has a path and a reason, such as `:missing` or `:full`. It changes nothing, and the run can carry on.
- Runs that change different bytes of a file both commit, even within one block. A run that changed nothing always commits, and no commit fails for lack of space.
- A rewritten file takes room twice until the commit, and until the runs that can see its old blocks have ended. So end every run. `transact` and `transact_local` do, unless the work panics. Code that could drop a `LocalRun` without ending it, even when a call fails, doesn't compile.
- A `LocalRun` has the calls above as its own methods, as in `run.list(path)`, and starts with `LocalRun.begin(Bank)`. `commit`, `abandon`, `write_file`, `write_at`, `append`, `resize`, `remove` and `rename` take the port first. Both kinds of run can be open on one volume.
- A run belongs to the volume that it began on. Another volume fails with `RunEnded` and changes nothing, and its `abandon` does nothing. A `LocalRun` finds that out when it takes or returns blocks, and panics if it's committed or abandoned there. Runs are told apart by a random 63-bit number, so beginning one uses the `Random` port.

## How sure it is

**Proved**
- A request for blocks succeeds exactly when that many are free, and then lowers the free count by that many. Returning blocks raises it by that many. That the count stays within the volume's size is checked on every call.
- A commit sets no name, size or block in the tree unless validation has just found no conflict. A refused or abandoned run sets none.

**Only tested**
- That runs see a consistent tree, that validation finds every conflict and no false one, and that a commit publishes the right bytes. Random overlapping runs are compared with a plain model (tests/model.tests), which also replays each committed run alone and expects the same answers.
- That an abandoned or refused run returns exactly the blocks it took, and that none is ever lost.
- That every answer, conflict and count of blocks is the same as in the plain, untuned version in tests/plain/, for both kinds of run.
- That tasks and cores can share a volume.
- That commit time doesn't grow with other files, commits or open runs (test/validation_time.stet).

## Speed

Validation takes one lookup for each folder and file that the run used. Only if one of those has changed does it go through the run's names or ranges. Each range in a changed file then takes a search of that file's changes, and a step for each change inside the range. A rewritten file is published in one step, and other changes take time for each block and range.

bench/forecasts.stet plays 10,000 forecasts, 32 open at a time, on a 1 GB volume. Each reads about 1 MB in whole files and 960 scattered cells, and writes about 1 MB. Over half of one core's time is spent waiting for those bytes to move through memory. These are medians on a four-core machine whose speed drifts by about 20%:

| Who has the volume | Time | Peak memory |
|-|-|-|
| One owner | 3.9 s | 210 MiB |
| Four cores, with `Run`s | 5.3 s | 230 MiB |
| Four cores, with `LocalRun`s | 1.4 s | 240 MiB |

These times are from bench/main.stet and test/validation_time.stet, on one core:

| Work | Time |
|-|-|
| Read or rewrite 1 MB | under 0.1 ms, or 0.4 ms in memory that has never been used |
| Commit a forecast that read 48 files of 1 MB and rewrote 36 | 20 µs, besides freeing the old files |
| Commit a run that read 50 ranges and made 10 files | 5 µs |
| The same, among 100,000 other files, commits and open runs | 19 µs |
| Read 8 bytes of a 256 MB file | 20 ns in order, and 250 ns for each of a million at random |
| A whole run that revises 8 bytes of that file | 3 µs |

Memory is kept in pages of up to 12 KB, or of one block if that's larger, and a commit that changes part of a page copies it for any older run. So while old runs stay open, scattered changes can take up to four times the memory of the blocks that are counted for them.
