// How far along a move the cutter is.

pub const complete = 1_000_000

// How much of a move has been made, in millionths.
pub type Progress = Int where 0 <= it <= complete

pub fn moment_of(progress: Progress) -> F64 { F64(progress) / F64(complete) }
