// Frequencies and clearances, which are always whole kilohertz.

const max_khz = 3_000_000_000  // Radio ends at 3,000 GHz.

pub type Khz = Int where 1 <= it <= max_khz
