// No tanker can be added to a building that has this many open.
pub const max_open = 30

// The size of a tank or a load. The limit is far above any apartment's sump.
pub type Volume = Int where 1 <= it <= 2_000_000, "Enter from 1 to 20,00,000 litres."
