# Notes

## Open questions
None.

## Rules that must always hold
1. Nobody sees part of another run's changes. A run sees the tree as it was when it began, or as its vintage has it, plus its own changes, and a commit publishes everything or nothing.
2. A run can't commit changes if bytes, a size or a name that it read have since changed, and the refusal names one that did.
3. A run that listed a folder can't commit changes if someone has since added or removed a name there.
4. Runs that read nothing of each other's all commit, and none loses its bytes, even where they share a block.
5. An abandoned or refused run returns exactly the blocks it took. No block is lost, or has two owners.
6. Validation time depends only on what the runs touched, and not on the size of the volume, on the number of vintages, or on what was changed before the version that a run sees.
7. A run changes no volume but the one that it began on, or a copy of that made while it was open.
8. A vintage reads the same for as long as it's kept, whatever is committed or released meanwhile.
9. A commit publishes its changes and keeps all of its vintages, or does neither.
10. Releasing a vintage frees exactly the number of blocks listed for it, and none that a file, a run or another vintage needs.
11. A run that asks what was revised since a vintage gets just what comparing would list at and beneath that path, if the tree that it sees were a version.
12. Asking what was revised takes no blocks, and alters no file or vintage.
13. No read returns more than 2^30 bytes, except into the caller's buffer.
14. Committing a resize never adds a block to a file.
15. No commit fails for lack of space.

## Other rules
- Bytes and listings conflict if they were changed at all, even back to what they were. A name conflicts only if it now means a different file or folder, and a size only if it's now different.
- If two runs write the same bytes and neither read them, both commit, and the later commit's bytes stand.
- A run that changed nothing is refused only if the name of a vintage that it asked for is in use when it commits.
- A name that a run makes and removes again is no change. Putting a new file in an old one's place, by `rename` or by `remove` and `write_file`, changes the name and the listing. Rewriting a file changes neither.
- A run doesn't depend on bytes that it wrote before reading them, or on a size that it set.
- A call that fails has still read what it looked at, so finding a name missing can lead to a conflict.
- A conflict's path is the one in the version that the refused run saw. If there are several, names come first, then listings, then files, then vintages in the order they were asked for.
- Rewriting, resizing, removing, renaming or replacing a file doesn't read its bytes, so it doesn't conflict with an earlier commit's write to it, even in a run at a vintage.
- The last run to leave an old version that no vintage has frees the blocks that were kept for it, as well as its own.
- Names are compared byte for byte. Extra slashes are ignored, and a path with `.` or `..` is refused before any of its names is read.
- A gap in a file takes no blocks, but no file can be larger than its volume. Names and sizes take no blocks.
- `resize` to the middle of a block can need one free block, even to shrink a file. The commit frees it if the run wrote nothing in it, and the latest version has a gap there or ends before it.
- A block that a run wrote in, and then cut all of those bytes from, counts as one that it wrote nothing in. But it stays in a file that the run made, rewrote or cut to nothing.
- `rename` replaces only a file with a file. `write_at`, `append` and `resize` don't make a missing file, and no call makes missing folders.
- A volume has up to 2^32 blocks of up to 16 MB, which is the most that an offset can address.
- A run that the caller began itself stays open after a panic or a limit stops its request, since it may have been handed on.
- The hash of file names has no secret, since nobody hostile chooses them. Names that were made to share one don't slow validation, but making 40,000 takes 3 s and committing them 4 s, under the volume's lock.
- A commit gives the names that its run asked for to the version that it returns. That takes no blocks and makes no version, and a vintage isn't an open run.
- A vintage's name is any text but the empty one, and has nothing to do with paths. Asking doesn't reserve it, and only whether it's in use at the request and at the commit matters.
- If a run asks again to keep a name that has been taken since it first did, the second request fails and the first still stands.
- A run at a vintage is just like one that has been open and idle since that version was the latest. It carries on if the vintage is released.
- A vintage is never released to make room. It's listed with no blocks while a run or another vintage is on its version.
- Comparing counts only paths and contents, and spends no time on gaps or on the bytes of files that no commit between the two versions touched. It can go from a later version to an earlier one.
- Listing, comparing and releasing vintages aren't part of any run, so they can't lead to a conflict, and abandoning a run doesn't undo a release.
- Starting at, releasing or comparing an unknown name changes nothing, so such a `transact_at` doesn't even abandon stopped runs.
- A copy of a volume has its own copy of each vintage.
- A run depends on the answer when it asks what was revised. Asking reads the names on its path, and each listing and name beneath it, as the run sees them. Of a file that the vintage has there too, it reads the bytes up to and including the first that differs, or the whole file if none does. It reads no bytes of an added file.
- A run can ask about any vintage that's kept at that moment, even a later one than its own version. It doesn't hold the vintage or depend on it, so releasing it or using its name again does nothing to the run.
- Asking about an unknown vintage fails before the path is looked at, and reads nothing. A path that's missing on both sides gets an empty answer, even if a file is in a folder's place on the way.
- Asking what was revised spends no time on the rest of the volume, on gaps, or on the bytes of files that neither the run nor a commit between the two versions has touched.
