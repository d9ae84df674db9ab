// How long a volcano is shown with lava, its glow and its smoke. No history depends on this.
import ./chain { hotspot_radius }
import ./plate { Plate }
import ./ticks { Tick, last_tick }
import ./volcano { Volcano }

const cooling_ticks = 3.0

// It's 1 at full strength, and 0 once they're gone. They fade in the last tick before the summit
// leaves the hotspot's ring, or more slowly after a vent clogs inside it.
pub fn heat(plate: Plate, volcano: Volcano, time: F64) -> F64 {
  // A volcano that has cooled stays cold, even if a spin brings it back over the hotspot.
  claim if time >= F64(volcano.quiet) + cooling_ticks { result == 0.0 }

  cold_at = F64(volcano.quiet) + cooling_ticks
  if time >= cold_at { return 0.0 }
  cooling = min((cold_at - time) / cooling_ticks, 1.0)
  leaves = leaves_ring_at(plate, volcano) else return cooling
  (leaves - time).clamp(0.0, cooling)
}

// When the summit first crosses the ring, which is between two ticks. It's none if the end comes
// first.
fn leaves_ring_at(plate: Plate, volcano: Volcano) -> F64? {
  ring = F64(hotspot_radius) / 1000.0
  for tick in max(volcano.quiet - 1, 0)..last_tick {
    (before, after) = (km_off(plate, volcano, tick), km_off(plate, volcano, tick + 1))
    if after > ring { return F64(tick) + (ring - before) / (after - before) }
  }

  none
}

fn km_off(plate: Plate, volcano: Volcano, tick: Tick) -> F64 {
  (volcano.place.km() - plate.over_hotspot(tick).km()).length()
}
