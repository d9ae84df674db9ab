// How long a volcano is shown with lava, its glow and its smoke. The history doesn't depend on
// this.
import ./plate { Plate }
import ./volcano { Volcano }

const cooling_ticks = 3.0

// It's 1 at full strength, and 0 once they're gone.
pub fn heat(_: Plate, volcano: Volcano, time: F64) -> F64 {
  // A volcano that has cooled stays cold, even if a spin brings it back over the hotspot.
  claim if time >= F64(volcano.quiet) + cooling_ticks { result == 0.0 }

  ((F64(volcano.quiet) + cooling_ticks - time) / cooling_ticks).clamp(0.0, 1.0)
}
