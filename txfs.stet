// A file system with optimistic transactions, on a simulated volume.

pub module
