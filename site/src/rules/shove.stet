pub const slowest = 20
pub const fastest = 120
pub const most_spin = 30

// A compass bearing, in degrees.
pub type Heading = Int where 0 <= it < 360

// Millimeters a year, which is also kilometers in a million years.
pub type Speed = Int where slowest <= it <= fastest

// Degrees clockwise in a million years.
pub type Spin = Int where -most_spin <= it <= most_spin

// The player's one move. All that follows is worked out from it.
pub data Shove { heading: Heading, speed: Speed, spin: Spin }
