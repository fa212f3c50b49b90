# Notes

## Open questions
None.

## Rules that must always hold
1. Nobody sees part of another run's changes. A run sees the tree as it was when it began, or as its vintage has it, plus its own changes, and a commit publishes everything or nothing.
2. A run can't commit changes if bytes, a size or a name that it read have since changed, and the refusal names one that did.
3. A run that listed a folder can't commit changes if someone has since added or removed a name there.
4. Runs that read nothing of each other's all commit, and none loses its bytes, even where they share a block.
5. An abandoned or refused run returns exactly the blocks it took. No block is lost, or has two owners.
6. Validation time depends only on what the runs touched, and not on the size of the volume, on the number of vintages, or on what was changed before the version that a run sees.
7. A run changes no volume but the one that it began on, or a copy of that made while it was open.
8. A vintage reads the same for as long as it's kept, whatever is committed or released meanwhile.
9. A commit publishes its changes and keeps all of its vintages, or does neither.
10. Releasing a vintage frees exactly the number of blocks listed for it, and none that a file, a run or another vintage needs.
11. A run that asks what was revised since a vintage gets just what comparing would list at and beneath that path, if the tree that it sees were a version.
12. Asking what was revised takes no blocks, and alters no file or vintage.
13. No read returns more than 2^30 bytes, except into the caller's buffer.
14. Committing a resize never adds a block to a file.
15. No commit fails for lack of space.

## Other rules
These are the ones that neither SPEC.md nor README.md gives.

**Conflicts**
- Bytes and listings conflict if they were changed at all, even back to what they were. A name conflicts only if it now means a different file or folder, and a size only if it's now different.
- A name that a run makes and removes again is no change. Putting a new file in an old one's place, by `rename` or by `remove` and `write_file`, changes the name and the listing. Rewriting a file changes neither.
- A run depends on what a call looked at even if the call fails, as when it finds a name missing. It doesn't depend on bytes that it wrote before reading them, or on a size that it set.
- If a run writes, cuts, removes, moves or replaces bytes without reading them, it doesn't conflict with an earlier commit's write to them, even if it began at a vintage. The later commit's change stands.
- A conflict's path is the one in the version that the refused run saw. If there are several, names come first, then listings, then files, then vintages in the order they were asked for.

**Paths, files and blocks**
- Names are compared byte for byte. Extra slashes are ignored, and a path with `.` or `..` is refused before any of its names is read.
- `rename` replaces only a file with a file. `write_at`, `append` and `resize` don't make a missing file, and no call makes missing folders.
- A volume has up to 2^32 blocks of up to 16 MB, which is the most that an offset can address. No file can be larger than its volume, even with gaps. A file's size by itself takes no blocks.
- A shadow block would only fill a gap, and so is freed at commit, if none of the bytes that the run wrote in it are left, and the latest version has a gap there or ends before it. But a block that the run wrote in and cut back stays in a file that the run made, rewrote or cut to nothing.
- The hash of file names has no secret, since nobody hostile chooses them. Making 40,000 names that were chosen to share one takes 3 s, and committing them 4 s, under the volume's lock.

**Vintages**
- A vintage's name is any text but the empty one, and has nothing to do with paths. Asking for it doesn't reserve it, and only whether it's in use at the request and at the commit matters. A second request that finds it taken fails, and leaves the first standing.
- Keeping a vintage takes no blocks and makes no version. A vintage isn't an open run, is never released to make room, and is listed with no blocks while a run or another vintage is on its version.
- A run at a vintage is just like one that has been open and idle since that version was the latest. It carries on if the vintage is released.
- Listing, comparing and releasing vintages aren't part of any run, so they can't lead to a conflict, and abandoning a run doesn't undo a release.
- Comparing counts only paths and contents, and can go from a later version to an earlier one. Asking about a path that's missing on both sides gets an empty answer, even if a file is in a folder's place on the way.
- A call that names an unknown vintage changes nothing and reads nothing. So `revised_since` fails before it looks at the path, and `transact_at` doesn't even abandon stopped runs.
