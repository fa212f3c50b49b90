# Notes

## Open questions
- **Does the volume have to outlive the process?** SPEC.md calls it simulated, so it's kept in memory.
- **Do two runs conflict if both write the same bytes, and neither read them?** SPEC.md compares only what a run read, so both commit, and the later commit's bytes stand.
- **Can a run that changed nothing be refused?** SPEC.md says that a run can't commit *changes* after a conflict. One that only read saw a consistent tree, so it always commits.

## Rules that must always hold
1. Nobody sees part of another run's changes. A run sees the tree as it was when it began, plus its own changes, and a commit publishes everything or nothing.
2. A run can't commit changes if bytes, a size or a name that it read have since changed, and the refusal names one that did.
3. A run that listed a folder can't commit changes if someone has since added or removed a name there.
4. Runs that read nothing of each other's all commit, and none loses its bytes, even where they share a block.
5. An abandoned or refused run returns exactly the blocks it took. No block is lost, or has two owners.
6. Validation time depends only on what the runs touched, and not on the size of the volume.
