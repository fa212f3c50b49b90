# txfs

A file system with optimistic transactions, on a simulated volume in memory. Each *run* sees the tree as it was when the run began, plus its own changes, which it holds in shadow blocks. At commit, the byte ranges, sizes, names and listings that it read are compared with what others have since changed. Then everything is published, or the conflict is named and nothing is.

Add it to a program with `stet add PATH_TO_THIS_FOLDER bank/txfs`.

```stet
import bank/txfs

// Any task or core can use the volume through this port.
locked port Bank = txfs.Volume

fn main() {
  with Bank = txfs.Volume.new(blocks: 1000) {
    _ = txfs.transact(Bank, run => Bank.write_file(run, "/cpi", "2.1 2.4 2.9"))

    // This commits both files or neither. If the work fails, the run is abandoned.
    version = txfs.transact(Bank, run => {
      latest = Bank.read_at(run, "/cpi", 8, 3)
      Bank.write_file(run, "/forecast", latest)
      Bank.write_file(run, "/forecast.source", "/cpi")
    }) catch txfs.Conflict(conflict) {
      Console.print("try again: {conflict}")
      return
    }

    Console.print("published version {version}")
  }
}
```

With a single owner, a `Volume` is also a plain value. demo/main.stet uses one that way, with forecasts that overlap and conflict. To run it, use `stet build demo/main.stet -o tmp/demo && tmp/demo`.

## Calls

| Call | What it does | What it reads, besides the names on its path |
|-|-|-|
| `begin()` | Starts a run | |
| `commit(run)` | Ends it, and returns the version or fails with a `Conflict` | |
| `abandon(run)` | Ends it, and returns its blocks | |
| `read_file(run, path)` | Returns a whole file | Every byte, and that there are no more |
| `read_at(run, path, offset, count)`, `read_into(run, path, offset, edit buffer)` | Reads a range | That range, even past the end |
| `size(run, path)` | Returns a file's size | The size |
| `write_file(run, path, bytes)` | Makes a file, or replaces its contents | Nothing |
| `write_at(run, path, offset, bytes)` | Writes into a file | Nothing |
| `append(run, path, bytes)` | Writes at a file's end | The size |
| `resize(run, path, size)` | Cuts a file, or extends it with zeros | Nothing |
| `kind(run, path)` | Says file, folder or none | Nothing |
| `list(run, path)` | Returns a folder's entries, sorted | The listing |
| `make_folder(run, path)` | Makes a folder | Nothing |
| `remove(run, path)` | Removes a file or an empty folder | A folder's listing |
| `rename(run, old_path, new_path)` | Moves a file or a folder | Nothing |
| `version()`, `open_runs()`, `free_blocks()`, `shadow_blocks(run)` | Count things | |

- A `Conflict` has a path and what changed there: `:name`, `:listing`, `:size` or `:bytes(start, end)`. An `Error` has a path and a reason, such as `:missing` or `:full`. It changes nothing, and the run can carry on.
- Runs that change different bytes of a file both commit, even within one block. A run that changed nothing always commits, and no commit fails for lack of space.
- A rewritten file takes room twice until the commit, and until the runs that can see its old blocks have ended. So end every run. `transact` does, unless the work panics.
- Use a `Run` only with the volume that it came from. Nothing checks that.

## How sure it is

**Proved**
- The pool never hands out a block that's in use, and taking or returning one changes the free count by exactly one and no other block's state. That a block is in use when it's read, written or returned is checked at run time.
- A commit sets no name, size or block in the tree unless validation has just found no conflict. A refused or abandoned run sets none.

**Only tested**
- That runs see a consistent tree, that validation finds every conflict and no false one, and that a commit publishes the right bytes. Random overlapping runs are compared with a plain model (tests/model.tests), which also replays each committed run alone and expects the same answers.
- That an abandoned or refused run returns exactly the blocks it took, and that none is ever lost.
- That tasks and cores can share a volume.
- That commit time doesn't grow with other files, commits or open runs (test/validation_time.stet).

## Speed

Validation takes one lookup for each name, listing and size that the run read. Each range that it read takes a search of the changes in that file, and a step for each change inside the range. After that, a commit takes time for each block and range that it publishes, and for each old block that it frees.

These times are from bench/main.stet and test/validation_time.stet, on one core:

| Work | Time |
|-|-|
| Read or rewrite 1 MB | 0.2 ms, or 1.3 ms in blocks that have never been used |
| Commit a forecast that read 48 files of 1 MB and rewrote 36 | under 1 ms |
| Commit a run that read 50 ranges and made 10 files | 7 µs |
| The same, among 100,000 other files, commits and open runs | 10 µs |
| Read 8 bytes of a 256 MB file | 70 ns in order, and 2.5 µs for each of a million at random |
