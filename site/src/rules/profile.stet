// Where things are in the side view, which straightens the chain out. Its scale never changes, so
// one shove can be compared with another.
import ./chain { Chain }
import ./volcano { Volcano }

const km_before_hotspot = 50.0

// No island gets over 733 km from the hotspot before it sinks, and its letter needs some room.
const km_across = km_before_hotspot + 770.0

// How far a volcano has come along the chain.
pub fn km_from_hotspot(chain: Chain, volcano: Volcano, time: F64) -> F64 {
  chain.plate.km_traveled(time) - chain.plate.km_traveled(F64(max(volcano.born, 0)))
}

// How many pixels from the left that is, in a view of this width.
pub fn across(width: F64, km: F64) -> F64 { (km + km_before_hotspot) / km_across * width }
