// Tunes when a local store should refill from or return to a central pool, and by how much.

pub module
