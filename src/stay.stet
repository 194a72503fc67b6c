// The campers come for a stay of four nights: 1 to 4, 5 to 8, and so on.

pub const length = 4

// Which night of its stay this is, from 1 to 4.
pub fn night_within(night: Size) -> Size { (night - 1).floor_mod(length) + 1 }

pub fn ends_after(night: Size) -> Bool { night_within(night) == length }
