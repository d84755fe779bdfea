// The straws that there are to play with.

pub const size = 4000

pub type StrawId = Int where 0 <= it < size
pub type Count = Int where 0 <= it <= size
