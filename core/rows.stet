// Vectors, with one plan in each lane.

// That's one vector with AVX-512, and two with AVX2.
pub const width = 16

pub type Row = [u32; width]

pub type Lane = u32 where it < width
pub type LaneRow = [Lane; width]

pub const zeros: Row = [0; width]
