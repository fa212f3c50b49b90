# txfs

txfs lets many jobs read and rewrite the same files at once, without any of them seeing another's half-finished work. It's a package that Stet programs import, and it keeps its files in memory, on a simulated volume.

It was made for a central bank's modelers. Their forecasts overlap, and each reads dozens of data files and rewrites dozens more. Without help, a forecast could mix old figures with revised ones, or publish results from data that changed while it ran.

With txfs, each forecast is a *run*. A run sees the files as they were when it began, plus its own changes, which nobody else can see. When it *commits*, all of its changes are published together. If another run has meanwhile changed something that it read, nothing is published, and it's told what changed so that it can try again.

The main rules about what a run reads and publishes are proved, and the handling of paths and names is only tested. [How sure it is](#how-sure-it-is) says which is which.

## Running a forecast

Make a program, and add this package to it:

```sh
stet new . tool empty
stet add PATH_TO_THIS_FOLDER bank/txfs
echo '  may use Random, tasks' >> package.stet
```

The last line lets the package tell runs apart, and learn that a request was stopped. Each example below is a whole program, followed by what it prints. Save one as src/main.stet, and run it with `stet run src/main.stet`.

```stet
import bank/txfs

// Any task or core can use the volume through this port.
locked port Bank = txfs.Volume

fn main() {
  with Bank = txfs.Volume.new(blocks: 1000) {
    _ = txfs.transact(Bank, run => Bank.write_file(run, "/cpi", "2.1 2.4 2.9"))

    // This commits both files or neither. If the work fails, the run is abandoned.
    version = txfs.transact(Bank, run => {
      latest = Bank.read_at(run, "/cpi", 8, 3)
      Bank.write_file(run, "/forecast", latest)
      Bank.write_file(run, "/forecast.source", "/cpi")
    }) catch txfs.Conflict(conflict) {
      Console.print("try again: {conflict}")
      return
    }

    Console.print("published version {version}")
  }
}
```

```text
published version 2
```

To see forecasts overlap and conflict, run `stet run demo/main.stet` in this folder. That program has no port, since a `Volume` with a single owner can be a plain value.

## Using several cores

Each call on `Bank` holds the volume's lock, so cores take turns at them. To have cores work at the same time, use a `LocalRun`. It has the same calls and rules, and takes the lock only to begin, to take or return blocks, to ask for or about a vintage, and to end. The calls that may do so are given the port.

```stet
import cores
import bank/txfs

locked port Bank = txfs.Volume

fn main() {
  with Bank = txfs.Volume.new(blocks: 1000) {
    _ = txfs.transact(Bank, run => Bank.write_file(run, "/cpi", "2.1 2.4 2.9"))

    versions = cores.map(["growth", "inflation"], model => txfs.transact_local(Bank, (edit run) => {
      latest = run.read_at("/cpi", 8, 3)
      run.write_file(Bank, "/{model}", latest)
    }))

    Console.print("published versions {versions.sorted()}")
  }
}
```

```text
published versions [2, 3]
```

## Going back to old data

Data gets revised, and a modeler may need to see it as it was. So a run can keep the version that its commit returns under a name, as a *vintage*. That copies nothing, but the version's blocks stay in use until the vintage is released.

```stet
import bank/txfs

locked port Bank = txfs.Volume

fn main() {
  with Bank = txfs.Volume.new(blocks: 1000) {
    _ = txfs.transact(Bank, run => {
      Bank.write_file(run, "/cpi", "2.1 2.4 2.9")
      Bank.keep(run, "january")
    })

    // The last figure is revised.
    _ = txfs.transact(Bank, run => Bank.write_at(run, "/cpi", 8, "3.1"))

    // A run at the vintage reads the data as it was then.
    _ = txfs.transact_at(Bank, "january", run => {
      Console.print("in January: {Bank.read_file(run, "/cpi").utf8_lossy()}")
    })

    // This lists what differs from the vintage to the latest version.
    for difference in Bank.compare("january", none) {
      Console.print("{difference.path}: {difference.revision}")
    }

    // This run forecasts again only if its data has been revised.
    _ = txfs.transact(Bank, run => {
      if not Bank.revised_since(run, "january", "/cpi").is_empty() {
        Bank.write_file(run, "/forecast", Bank.read_at(run, "/cpi", 8, 3))
        Console.print("forecast again")
      }
    })

    Bank.release("january")
  }
}
```

```text
in January: 2.1 2.4 2.9
/cpi: changed(8)
forecast again
```

A run at a vintage can write too. Its changes are published onto the latest version, unless something that it read has changed since the vintage.

Any run can use `revised_since` to ask what was revised at and beneath one path. The answer is what `compare` would list there if the tree that the run sees, with its own changes, were a version.

Asking counts as reading. If another run's commit changes the answer, this one can't commit changes, so ask about the narrowest path that will do. The vintage can be a later one than the run's version, and the run doesn't hold it, so releasing it or using its name again does nothing to the run.

## Calls

A volume has a fixed number of *blocks*, of 4 KB unless you choose another size. A run holds its changes in *shadow blocks*, which it takes from the free ones. The last column says what a call makes its run depend on, which is what another run's commit can conflict with.

| Call | What it does | What it reads, besides the names on its path |
|-|-|-|
| `begin()` | Starts a run | |
| `begin_at(vintage)` | Starts a run at a vintage, as do `transact_at`, `transact_local_at` and `LocalRun.begin_at` | |
| `commit(run)` | Ends it, and returns the new version, or the one that it saw if it changed nothing. It can fail with a `Conflict` | |
| `abandon(run)` | Ends it, and returns its blocks | |
| `abandon_stopped()` | Abandons the runs whose work was stopped, without waiting for the next `transact` | |
| `read_file(run, path)` | Returns a whole file | Every byte, and that there are no more |
| `read_at(run, path, offset, count)`, `read_into(run, path, offset, edit buffer)` | Reads a range | That range, even past the end |
| `size(run, path)` | Returns a file's size | The size |
| `write_file(run, path, bytes)` | Makes a file, or replaces its contents | Nothing |
| `write_at(run, path, offset, bytes)` | Writes into a file | Nothing |
| `append(run, path, bytes)` | Writes at a file's end | The size |
| `resize(run, path, size)` | Cuts a file, or extends it with zeros | Nothing |
| `kind(run, path)` | Says file, folder or none | Nothing |
| `list(run, path)` | Returns a folder's entries, sorted | The listing |
| `make_folder(run, path)` | Makes a folder | Nothing |
| `remove(run, path)` | Removes a file or an empty folder | A folder's listing |
| `rename(run, old_path, new_path)` | Moves a file or a folder | Nothing |
| `keep(run, name)` | Asks for the commit's version to be kept as a vintage | |
| `revised_since(run, vintage, path)` | Lists the paths at and beneath this one that differ from a vintage to the run's tree. The path needn't exist | Each listing and name beneath it. Of each file that both sides have, the bytes up to and including the first that differs, or all of it if none does |
| `release(name)` | Frees a vintage's name, and the blocks that only it needed | |
| `vintages()` | Lists each one's name, its version and the blocks that releasing it would free, by version and then name | |
| `compare(first, second)` | Lists the paths that differ from one vintage to another, or to the latest version if `second` is none | |
| `version()`, `open_runs()`, `free_blocks()`, `shadow_blocks(run)` | Count things | |

- A `Conflict` has a path and what changed there: `:name`, `:listing`, `:size` or `:bytes(start, end)`. An `Error` has a path and a reason, such as `:missing` or `:full`. It changes nothing, and the run can carry on.
- If either is about a vintage, its `path` is the vintage's name. The conflict is `:vintage`, when a name that the run asked for is in use at its commit. The reasons are `:empty_name`, `:name_in_use` and `:no_vintage`.
- A `Difference` has a path and a revision: `:added(kind)`, `:removed(kind)` or `:changed(offset)`, with the first offset at which the contents differ. Everything in an added or removed folder is listed too. They're in order of the bytes of the whole path, with a removal before an addition.
- Runs that change different bytes of a file both commit, even within one block. A run that changed nothing commits unless a vintage's name was taken, and no commit fails for lack of space.
- A rewritten file takes room twice until the commit, and until the runs that can see its old blocks have ended and the vintages that can are released. So end every run, as `transact` and `transact_local` do. Code that could drop a `LocalRun` without ending it, even when a call fails, doesn't compile.
- If a panic or a limit stops the work of `transact` or `transact_local`, its run is abandoned when either is next called. Their `_at` forms are the same. A run that you began yourself stays open, and nothing can end such a `LocalRun`. So use those two wherever the program carries on after a panic, as a server does.
- A `LocalRun` has the calls above as its own methods, as in `run.list(path)`, and starts with `LocalRun.begin(Bank)`. `commit`, `abandon`, `keep`, `revised_since`, `write_file`, `write_at`, `append`, `resize`, `remove` and `rename` take the port first. Both kinds of run can be open on one volume.
- A run belongs to the volume that it began on. Another volume fails with `RunEnded` and changes nothing, and its `abandon` does nothing. A `LocalRun` finds that out when it takes or returns blocks or asks for or about a vintage, and panics if it's committed or abandoned there. Runs are told apart by a random 63-bit number. A copy of a `Volume` has its own copy of each vintage, and of each run that was open, to commit or abandon there.
- A gap in a file takes no blocks. `resize` to the middle of a block can take one while its run is open, even to shrink a file. The commit frees that block if it would only fill a gap.
- `read_file` and `read_at` return at most 2^30 bytes (1 GiB). One that would return more, counting the zeros of a gap, fails with `:read_too_large`. The number that you ask for doesn't matter. That failure reads the file's size, and none of its bytes. Read a larger file in ranges, or with `read_into`, which has no limit.

## How sure it is

In short:

- **It's proved** that a run reads from one unchanging version, and commits changes only if what it read is unchanged. A commit publishes the contents of all of its files or of none, no block is ever lost, and a vintage never changes.
- **It's only tested** that a path leads to the right file, that names and listings are right, that a run is refused if a file or a folder that it used has been removed, and that runs which read nothing of each other's all commit. So are `transact` and its other forms, the paths that a comparison lists, and everything about speed.

`stet prove --thorough` checks the proofs, and `stet test --thorough --scripts` runs the tests. The rest of this section gives the details, with the rules numbered as they are in NOTES.md.

### What every proof leaves out

The proofs are about calls that return, so none says that a call can't panic. They know a file by its number, and not by its path. They cover the steps of a run, such as beginning, committing and abandoning, but not that `transact`, its other forms or a `LocalRun` take the right steps. `stet prove --list-claims` lists just what they say.

### What a run sees (rules 1 and 13)

**Proved.** A run begins on the latest version or on the vintage that it named, and no call changes that version. Reading a file gives that version's bytes and size, with the run's own changes laid over them. A write changes just the bytes that it's given, and a cut drops just those past the new end. No call on one run changes another, and `abandon_stopped` touches only the runs that the volume is watching for a stop.

No read returns more than 2^30 bytes, except into the caller's buffer. Once its file is found, a read is refused only if it would return more. The run has then read no more bytes, and depends on the size unless it set that itself.

**Only tested.** A path leads to the right file, and `list` and `kind` give the right answers. A run keeps its changes, and the vintages that it asked for, from one call to the next. Each public call passes the right file, offset and bytes to the proved code, and returns its answer. It fails only when it should, and then changes nothing.

### Conflicts (rules 2 and 3)

**Proved.** The calls note what they read, and none makes a run forget it. A run commits changes only if each name, listing, size and byte that it read is the same in the latest version as in the one that it saw. That includes finding no byte past a file's end.

A refusal has a cause. The volume has a record of a change, of the kind that the conflict names, to something that the run read. For bytes, the first of those named is one that it read. For a vintage, a name that it asked for is in use.

**Only tested.** A run is refused if a file or a folder that it used has been removed, or if bytes or a listing were changed and then changed back. No change is recorded that wasn't made, so runs that read nothing of each other's all commit. The right conflict is named, with the right path and the right end to its range.

### Commits (rules 1 and 4)

**Proved.** Only a commit changes the committed tree, and an abandoned or refused run leaves it identical. A commit gives each of its files just the run's bytes and size over the latest version's, so other runs' bytes in the same block survive. Every other file is identical.

**Only tested.** A commit also publishes the names that the run made, moved or removed, including a new file's.

### Blocks (rules 5 and 14)

**Proved.** After every call, the free blocks, those in files, those kept for old versions and those that open runs hold add up to the volume's size. Each file and each run is counted for the blocks that it really has. Once every run has ended and every vintage is released, each block is free or in a file. A file that's removed or renamed over is marked for the commit to take away.

An abandoned or refused run returns exactly the blocks it took. If it was the last run on an old version that no vintage has, it can also free old blocks, but none that's being kept for another run or a vintage. A commit adds a block to a file only where the run wrote, so a resize adds none.

**Only tested.** That last rule also holds for a file that the run made, rewrote or cut to nothing. No other file is left without a name. Each block and file is dated with the version that last changed it. A wrong date couldn't change the bytes that a run reads, but it could make the count of free blocks wrong for a while, or make a comparison miss a revision.

### Vintages (rules 8 to 10)

**Proved.** Only a commit makes a vintage, and its tree stays identical until it's released. The proofs above cover a run that starts at one. If a commit succeeds, each name that the run asked for was unused, and is now that of the version returned. If it fails, the vintages are identical.

Each vintage is listed once, with its version, and releasing it frees exactly the number of blocks listed. None of those is in a file or in a run's changes, or is being kept for a run or another vintage. Releasing an unknown name, or starting at one with `begin_at`, fails and changes nothing.

**Only tested.** The blocks listed for a vintage are all that only it has, and `vintages()` is in order.

### Comparing, and asking what was revised (rules 2, 11 and 12)

**Proved.** When the bytes of two files are compared, the first difference is found, even among a run's own changes. A run that asked then depends on each byte up to and including that one, or on every byte if there is none, apart from those that it wrote itself. Asking takes no blocks, and alters no committed file or vintage.

**Only tested.** The right files are compared or skipped as untouched, so every revision is listed, in order. Asking reads every folder and file that it should and no others, and leaves the run's own changes as they were.

### What's checked at run time

A run has to be used with its own volume (rule 7), and a `LocalRun` has to end with the blocks and the version that the volume has on record for it. The proofs can't follow a call through a port, so they cover each side of it, and assume that the run brings back the snapshot that it was given. A vintage is made from the volume's own record of that.

The code also checks that the free count stays within the volume's size, that a file which a commit changes still exists, and that a new file's number isn't in use.

### How it's tested

Most of the testing plays random overlapping runs. They're compared with a plain model (tests/model.tests), which also replays each committed run alone and expects the same answers. For both kinds of run, every answer, conflict and count of blocks is also compared with the untuned version in tests/plain/.

Other tests in tests/ have tasks and cores share a volume. They check that each form of `transact` starts at the right version, commits work that returns and abandons work that fails, and that just the runs of stopped work are cleared up.

The scripts in test/ run this page's examples, and check that a dropped `LocalRun` doesn't compile. They also time listing, comparing, asking and committing. For rule 6, the median commit mustn't slow down with other files, commits, vintages or open runs, with names that have one hash, or with changes that were over before the run began.

## Speed

Validation takes one lookup for each folder and file that the run used. Only if one of those has changed does it go through the run's names or ranges. Each range in a changed file then takes one search of that file's changes, which skips all that were over before the run began. A rewritten file is published in one step, and other changes take time for each block and range.

Large blocks make small commits slow, since a small write or append can take time in proportion to the block size. 100,000 commits that each appended 100 bytes took 0.15 s with blocks of 4 KB, 1.3 s with 1 MB, and 25 s with 16 MB, or a minute on another machine. So keep to the default of 4 KB if you make many small commits.

A commit also frees memory, which does depend on other runs. The last run to leave an old version frees all that was kept for it, which took 4 ms after 100,000 other commits. Releasing a vintage does the same. A write to a file drops the record of its changes that no open run or vintage needs, which took 0.3 ms for 100,000.

Listing takes time for the names that it returns, and just once for each that the run has removed. After a run had removed all but one of 100,000 names, its first listing took 20 ms, and each later one under 1 µs.

Comparing goes through every name in both versions, and holds the volume's lock meanwhile. It spends no time on gaps, and reads a file's stored bytes, up to the first difference, only if a commit between the two touched it or put another file at its path. It took 0.4 s for a million files, and 0.2 s for a file of 1 GB whose last byte had changed. Listing 300,000 vintages took 70 ms.

Asking what was revised goes through just the names at and beneath its path, and the run keeps a note of each for its commit. It reads stored bytes as comparing does, but of a file that only the run has touched, just those that the run wrote or cut off. It took 17 µs for a folder of 50 files, 0.4 ms for 1,000 and 2 s for a million, and under 20 µs for a file of 1 GB whose last byte the run had changed. A `Run` holds the volume's lock meanwhile, and a `LocalRun` only while it finds the vintage.

bench/forecasts.stet plays 10,000 forecasts, 32 open at a time, on a 1 GB volume. Each reads about 1 MB in whole files and 960 scattered cells, and writes about 1 MB. Over half of one core's time is spent waiting for those bytes to move through memory. These are medians on a four-core machine whose speed drifts by about 20%:

| Who has the volume | Time | Peak memory |
|-|-|-|
| One owner | 3.9 s | 210 MiB |
| Four cores, with `Run`s | 5.3 s | 230 MiB |
| Four cores, with `LocalRun`s | 1.4 s | 240 MiB |

These times are from bench/main.stet and test/validation_time.stet, on one core:

| Work | Time |
|-|-|
| Read or rewrite 1 MB | under 0.1 ms, or 0.4 ms in memory that has never been used |
| Commit a forecast that read 48 files of 1 MB and rewrote 36 | 20 µs, besides freeing the old files |
| Commit a run that read 50 ranges and made 10 files | 5 µs |
| The same, among 100,000 other files, commits and open runs | 19 µs |
| Commit a run that read a range with 100,000 earlier revisions | 2 µs |
| Read 8 bytes of a 256 MB file | 20 ns in order, and 250 ns for each of a million at random |
| A whole run that revises 8 bytes of that file | 3 µs |

Memory is kept in pages of up to 12 KB, or of one block if that's larger, and a commit that changes part of a page copies it for any older run. So while old runs stay open or vintages are kept, scattered changes can take over three times the memory of the 4 KB blocks that are counted for them. With smaller blocks it's more: about 6 times at 512 bytes, and 25 at 64. Names take memory but no blocks, and so does the record of which ranges have changed since the oldest vintage.
