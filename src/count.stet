// A number of things that can't be zero, such as the peers in a sample or the runs in a study.

pub type Count = Int where 1 <= it <= 1 << 56  // The upper limit is Size's.
