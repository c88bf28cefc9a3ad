// No tanker can be added to a building that has this many open.
pub const max_open = 30
