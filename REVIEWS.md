# Reviews

## 2027-01-07, at 2beff89

I found one bug, which is about time. I saw no wrong answer, lost block or panic.

### Bug: a run's `list` slows down with every name that it has made and removed in that folder

```stet
var volume = txfs.Volume.new(100)
run = volume.begin()
volume.make_folder(run, "/scratch")
for draw in 0..300_000 {
  volume.write_file(run, "/scratch/draw{draw}", "x")
  for entry in volume.list(run, "/scratch") { volume.remove(run, "/scratch/{entry.name}") }
}
```

- **Right:** a second or so, since the folder never has more than one name. The same loop takes 0.2 s if every draw uses one name. README.md gives times for a million files, and names no such cost.
- **Seen:** 109 s. It's 0.4 s for 20,000 draws and 11 s for 100,000. So it takes a large run, such as a simulation that clears its scratch folder after each draw. Runs of dozens of files won't notice.

### For the owner to decide

README.md or NOTES.md names each of these, so I don't count them as bugs. I saw each one happen.

1. **A run can wipe out a commit that it never saw, with no conflict.** /log is `old`, run A begins, and B appends `+precious` and commits. A then commits after any of these: removing /log, renaming a file over it, rewriting it, or `resize` to 4. The last looks to A like an extension, and leaves `old+`. A run at an old vintage can likewise rewrite a newer forecast, however many commits later. Should these conflict, at least at a vintage?
2. **One `read_file` of a file with a large gap ends the whole program.** On case 8's volume, with one byte at offset 10^12, `Bank.read_file` exits with 102, even inside `tasks.isolated` with a memory limit. With a `LocalRun`, only that call is stopped. The volume is in memory, so everyone's data goes too. Should the call be refused?
3. **The block that `resize` needs stays in the gap after the commit.** On 20 blocks of 4 bytes, commit an empty /f, and then resize it to 1, 5, 9 and so on up to 77, with a commit each time. No byte was written, but no block is free, and a write of one byte to /g fails as `:full`. Making /f and resizing it to 77 in one run takes no blocks. NOTES.md says that `resize` "can need one free block", but also that a gap takes none. Should the commit give it back?
4. **A run that was begun by hand keeps its blocks after a panic.** A `Run` and a `LocalRun` with 5 blocks each left a volume of 10 full, even after `abandon_stopped`. No call lists open runs, so nothing can end them once their handles are lost.

### What I tried

- 6,000 random trials against a new model that maps whole paths to bytes, with 190,000 commits and 120,000 refusals. Each commit was replayed alone on the latest version, and had to get the same answers. They covered every call on files and folders, vintages, comparing and asking, with blocks of 1 to 13,000 bytes, folders of 400 names, and names such as `...`, `a.b`, `é` and one with a NUL.
- Writes, cuts, appends, reads, asking and comparing at the last byte and just past it, on volumes of 0 to 2^56 bytes.
- A built program on four cores, with 640 jobs of both kinds of run. Of those, 400 were stopped by a panic, a CPU limit, a memory limit or a stack overflow. Just the others' files, blocks and vintages were left. A counter that the cores raised 200,000 times lost nothing.
- Times for 200,000 vintages of a growing log, 2 million cells written backward, 200,000 overlapping cuts, blocks of 16 MB, renames over 300,000 files, and 3 million calls of `transact`. None took over 3 s.
- Three slips in a scratch copy, all of which `stet prove` passed: `transact` commits work that failed, `transact_at` starts at the latest version, and a rewritten file gets the wrong date. The last made `compare` and `revised_since` miss a revision. README.md now says that these are only tested.

## 2027-01-07, second review, at ac99416

I found one small bug, which the compiler reports. I saw no wrong answer, wrong conflict, lost block or panic. The code hasn't changed since the review above, so its bug and its four questions are still open.

### Bug: a program can't put `catch e` on `transact`

In a program that has added the package as README.md says:

```stet
_ = txfs.transact(Bank, run => Bank.write_file(run, "/a", "x")) catch e {
  Console.print("{e}")
  return
}
```

- **Right:** it compiles, and prints any failure. That's the usual way to log one, and `catch e` compiles on `transact_at`, `transact_local` and `transact_local_at` with the same work. README.md gives no such limit.
- **Seen:** `stet check` fails with `type-shape`: "the `catch` couldn't tell which one failed". So does `catch txfs.RunEnded(_)`. `catch _`, `catch txfs.Conflict(c)` and `catch txfs.Error(e)` all compile, so a caller can work around it, and no data is at risk.

### For the owner to decide

1. **A small append takes time in proportion to the block size.** Append 100 bytes to one file and commit, 500,000 times, with no other run or vintage. That takes 0.6 s with blocks of 4 KB, 5 s with 1 MB, and 171 s with 16 MB, which NOTES.md allows. I don't count it as a bug, since a shadow block may fairly cost its size. Should it be quicker, or should README.md warn of it?

### What I tried

I called the package from built programs that import it, and looked at long runs, exact refusals and long lives.

- 1,400 random trials, with 46 million calls, against a new model that numbers its blocks. It expected each answer, the free count after every call, each vintage's blocks, and a refusal just when NOTES.md calls for one, with a right path and range. There were 170,000 commits and 19,000 refusals, from both kinds of run, on roomy and full volumes. Runs made 9,000 calls or more, and folders had up to 6,000 names.
- README.md's later samples, which test/readme.sh doesn't run, and five kinds of `catch` on each form of `transact`.
- Two cores rewrote or replaced a folder of 24 files, while all four read it and kept, reran and released vintages, 50,000 times each. No run saw part of a commit.
- 100,000 panics while three other cores called `abandon_stopped`, 10,000 panics among 20,000 open runs, canceled work, and a stack overflow or a memory limit that was reached in a call to the volume. No run was left open.
- Memory stayed flat over 3 million commits that made and removed folders and vintages, and over 300 stopped runs that each held 10 MB. Ten million revised cells of a 16 MB file took 100 MiB while a vintage was kept.
- A million folders, a tree 300,000 deep with a conflict at the bottom, names of 100 KB, and 100,000 calls of `transact` open at once. No step took over 4 s.
- The slow `list` above also happens after a run removes committed names. With 1 left of 100,000, each listing took 3 ms.
