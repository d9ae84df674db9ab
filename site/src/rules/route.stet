// The arc that a crossing is drawn along, in kilometers on the sea's map.
import ./crossing { Crossing }
import ./lineage { Lineage }
import ./plate { Pose }
import ./vector { Vector }

// Each food's route bows out by its own amount, so routes between the same islands don't overlap.
pub fn point(lineage: Lineage, pose: Pose, crossing: Crossing, share: F64) -> Vector {
  from = pose.on_map(lineage.chain.volcanoes[crossing.from].place.km())
  step = pose.on_map(lineage.chain.volcanoes[crossing.to].place.km()) - from
  bow = 0.8 + 0.45 * F64(Int(lineage.species[crossing.species].food))
  side = if lineage.chain.plate.shove.spin < 0 { 90.0 } else { -90.0 }
  from + step * share + step.turned(side) * (bow * share * (1.0 - share))
}

// The corners of the line that's drawn for the first `share` of a route.
pub fn points(lineage: Lineage, pose: Pose, crossing: Crossing, share: F64 = 1.0) -> List<Vector> {
  List.filled_by(17, step => point(lineage, pose, crossing, share * F64(step) / 16.0))
}
