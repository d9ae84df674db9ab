// How the plate moves after a shove.
//
// The sea's map has the hotspot at its origin, for good. It's the plate that slides and turns, so
// seen from the plate, the hotspot wanders and leaves a track.
import ./shove { Shove }
import ./spot { Spot }
import ./ticks { Tick, last_tick, millions_of_years }
import ./vector { Vector }

// The mantle drags on the plate, which has lost this share of its speed by the end. It keeps its
// spin, so a chain that curves winds inward.
const speed_lost = 0.4

// Where the plate is: which point of it lies over the hotspot, and how far it has turned.
pub data Pose { over_hotspot: Vector = Vector {}, degrees: F64 = 0.0 }

// Finds a point of the plate on the sea's map. Both are in kilometers.
pub fn Pose.on_map(self, point: Vector) -> Vector { (point - @over_hotspot).turned(@degrees) }

pub type Plate { pub readonly shove: Shove, track: List<Spot> }
  claim @track.size == last_tick + 1

pub fn Plate.new(shove: Shove) -> Plate {
  var track: List<Spot> = [Spot {}], over_hotspot = Vector {}
  for tick in 0..last_tick {
    over_hotspot -= slide(shove, F64(tick) + 0.5)
    track.push(Spot.nearest_to(over_hotspot))
  }

  Plate { shove, track }
}

// How far the seafloor over the hotspot slides in one tick, in the plate's own directions.
fn slide(shove: Shove, time: F64) -> Vector {
  speed = F64(shove.speed) * (1.0 - speed_lost * time / F64(last_tick))
  Vector.toward(F64(shove.heading) - degrees_turned(shove, time), speed * millions_of_years(1.0))
}

fn degrees_turned(shove: Shove, time: F64) -> F64 { F64(shove.spin) * millions_of_years(time) }

pub fn Plate.over_hotspot(self, tick: Tick) -> Spot { @track[tick] }

// How much seafloor has slid over the hotspot by a time, measured along the track.
pub fn Plate.km_traveled(self, time: F64) -> F64 {
  F64(@shove.speed) * millions_of_years(time) * (1.0 - speed_lost / 2.0 * time / F64(last_tick))
}

// `time` is in ticks, and may fall between two of them.
pub fn Plate.pose(self, time: F64) -> Pose {
  tick = time.to_int_clamped(0, last_tick - 1)
  (from, to) = (@track[tick].km(), @track[tick + 1].km())
  Pose {
    over_hotspot: from + (to - from) * (time - F64(tick)),
    degrees: degrees_turned(@shove, time),
  }
}
