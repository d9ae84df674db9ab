// Each band of an island's slopes has its own food, and feeds one flock. `lowest` is the height, in
// meters, that an island needs to have that band.
pub table Food | lowest: Int | habitat: Str  | bird: Str       | beak: Str {
  seeds        | 150         | "Dry scrub"   | "ground finch"  | "cracks seeds with a heavy beak"
  cactus       | 700         | "Cactus"      | "cactus finch"  | "probes cactus with a long beak"
  insects      | 1400        | "Woodland"    | "warbler finch" | "picks insects with a fine beak"
  fruit        | 2200        | "Rain forest" | "parrot finch"  | "tears fruit with a hooked beak"
  nectar       | 3200        | "Cloud heath" | "sickle finch"  | "sips nectar with a curved beak"
}
