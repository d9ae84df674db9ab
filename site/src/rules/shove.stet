import json { Json }

pub const slowest = 20
pub const fastest = 120
pub const most_spin = 30

// A compass bearing, in degrees.
pub type Heading = Int where 0 <= it < 360

// Millimeters a year, which is also kilometers in a million years.
pub type Speed = Int where slowest <= it <= fastest

// Degrees clockwise in a million years.
pub type Spin = Int where -most_spin <= it <= most_spin

// The player's one move. All that follows is worked out from it.
pub data Shove { heading: Heading, speed: Speed, spin: Spin }
pub Shove is Json

const compass = [
  "north", "northeast", "east", "southeast", "south", "southwest", "west", "northwest",
]

pub fn Shove.compass_point(self) -> Str { compass[(@heading + 22) / 45 % 8] }

pub fn Shove.speed_in_words(self) -> Text { "{@speed / 10}.{@speed % 10} cm a year" }

pub fn Shove.spin_in_words(self) -> Text {
  if @spin == 0 { return "no spin" }
  "{@spin.abs()}° {if @spin > 0 { "right" } else { "left" }} per million years"
}

expect [0, 22, 23, 90, 337, 338].map(
  heading => Shove { heading, speed: 20, spin: 0 }.compass_point()
) == ["north", "north", "northeast", "east", "northwest", "north"]
