// An allocator that survives stray writes.

pub module
