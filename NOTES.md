# Notes

## Open questions
- **Does the volume have to outlive the process?** SPEC.md calls it simulated, so it's kept in memory.
- **Do two runs conflict if both write the same bytes, and neither read them?** SPEC.md compares only what a run read, so both commit, and the later commit's bytes stand.
- **Can a run that changed nothing be refused?** SPEC.md says that a run can't commit *changes* after a conflict. One that only read saw a consistent tree, so it always commits.
- **What should a run's call on the wrong volume do?** SPEC.md doesn't say. It fails with `RunEnded`, as for any run that isn't open there, so callers have no new failure to handle.
- **Should a run that the caller began itself be abandoned when its request is stopped?** SPEC.md doesn't say. It stays open, because it may have been handed to another request or core, and a lost `LocalRun` then keeps its blocks for good. That includes one that panics by ending on the wrong volume. The alternative is to tie every run to its request, as `transact` does, and give up handing runs over.
- **May a volume be copied while runs are open?** SPEC.md doesn't say. The copy gets those runs as they stand, so committing one there publishes what it had done by then. The alternative is a `Volume` that can't be copied at all.
- **Can someone hostile choose file names?** SPEC.md has only modelers, so the hash of names has no secret. Names that were made to share one don't slow validation, but making 40,000 takes 3 s and committing them 4 s, under the volume's lock. The alternative is a random seed for each volume, which `Volume.new` would need a port for.

## Rules that must always hold
1. Nobody sees part of another run's changes. A run sees the tree as it was when it began, plus its own changes, and a commit publishes everything or nothing.
2. A run can't commit changes if bytes, a size or a name that it read have since changed, and the refusal names one that did.
3. A run that listed a folder can't commit changes if someone has since added or removed a name there.
4. Runs that read nothing of each other's all commit, and none loses its bytes, even where they share a block.
5. An abandoned or refused run returns exactly the blocks it took. No block is lost, or has two owners.
6. Validation time depends only on what the runs touched, and not on the size of the volume or on what was changed before a run began.
7. A run changes no volume but the one that it began on, or a copy of that made while it was open.

## Other rules
- Bytes and listings conflict if they were changed at all, even back to what they were. A name conflicts only if it now means a different file or folder, and a size only if it's now different.
- A name that a run makes and removes again is no change. Putting a new file in an old one's place, by `rename` or by `remove` and `write_file`, changes the name and the listing. Rewriting a file changes neither.
- A run doesn't depend on bytes that it wrote before reading them, or on a size that it set.
- A call that fails has still read what it looked at, so finding a name missing can lead to a conflict.
- A conflict's path is the one from when the refused run began. If there are several, names come first, then listings, then files.
- Removing or renaming a file doesn't read its bytes, so it doesn't conflict with an earlier commit's write to it.
- The last run to leave an old version frees the blocks that were kept for it, as well as its own.
- Names are compared byte for byte. Extra slashes are ignored, and a path with `.` or `..` is refused before any of its names is read.
- A gap in a file takes no blocks, but no file can be larger than its volume. Names and sizes take no blocks.
- `resize` to the middle of a block can need one free block, even to shrink a file.
- `rename` replaces only a file with a file. `write_at`, `append` and `resize` don't make a missing file, and no call makes missing folders.
- A volume has up to 2^32 blocks of up to 16 MB, which is the most that an offset can address.
