# txfs

A file system with optimistic transactions, on a simulated volume. SPEC.md says what it's for.
