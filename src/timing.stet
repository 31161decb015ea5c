// How long a film may be, and how many frames it has in that time.
pub const frames_per_second = 24

pub type Seconds = Int where 1 <= it <= 3600
