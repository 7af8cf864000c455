// The limits on the numbers that a design or an option may give.

// No coordinate is farther from 0 than this, so that the exact arithmetic fits in an Int.
pub const max_coordinate = 1_000_000_000

pub type Positive = Int where 1 <= it <= max_coordinate
