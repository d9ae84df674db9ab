// What the finches try, tick by tick. The lineage decides whether they can.
import random { Rng }
import ./chain { Chain }
import ./flight { strait_km, visiting_range }
import ./food { Food }
import ./lineage { Flock, Lineage }
import ./plate { Plate }
import ./shove { Shove }
import ./ticks { last_tick }

// Each of these is a flock's chance in one tick.
const chance_to_cross = 0.16
const chance_of_new_food = 0.02
const chance_to_drift_apart = 0.07

// Kin that are this near never drift apart.
const visiting_km = F64(visiting_range) / 1000.0

// Kin that are this far away may as well not be there.
const isolated_km = 60.0

// A new flock takes this many ticks to settle in, before it explores or changes.
pub const settling_ticks = 8

pub fn can_explore(flock: Flock, tick: Int) -> Bool {
  flock.from + settling_ticks <= tick < flock.until
}

// Plays out the twenty million years. The dice are seeded by the shove, so it always ends alike.
pub fn play_out(shove: Shove) -> Lineage {
  claim result.chain.plate.shove == shove and result.now == last_tick

  var lineage = Lineage(Chain(Plate(shove)))
  var dice = random.new(shove.heading * 1_000_000 + shove.speed * 1000 + shove.spin)
  while lineage.now < last_tick {
    lineage.pass_tick()
    for id in 0..lineage.flocks.size {
      if can_explore(lineage.flocks[id], lineage.now) {
        explore(edit lineage, id, edit dice)
        evolve(edit lineage, id, edit dice)
      }
    }
  }

  lineage
}

// Near islands tend to be found before far ones.
fn explore(edit lineage: Lineage, id: Size, edit dice: Rng) {
  for island in 0..lineage.chain.volcanoes.size {
    if not lineage.chain.volcanoes[island].is_above_water(lineage.now) { continue }
    strait = water_between(lineage, lineage.flocks[id].island, island)
    if dice.chance(chance_to_cross / (1.0 + strait / isolated_km)) { _ = lineage.cross(id, island) }
  }
}

fn evolve(edit lineage: Lineage, id: Size, edit dice: Rng) {
  own_food = lineage.food_of(lineage.flocks[id])
  for food in Food.all {
    is_next_band = (Int(food) - Int(own_food)).abs() == 1
    if is_next_band and dice.chance(chance_of_new_food) { _ = lineage.branch(id, food) }
  }

  if dice.chance(chance_to_drift_apart * isolation(lineage, id)) {
    _ = lineage.branch(id, own_food)
  }
}

// How cut off a flock of immigrants is from the rest of its species, from 0 to 1. It's 0 for a
// flock on its species' own island, and for one that has no kin left to differ from.
fn isolation(lineage: Lineage, id: Size) -> F64 {
  flock = lineage.flocks[id]
  if lineage.species[flock.species].origin == flock.island { return 0.0 }
  straits = lineage.flocks
    .filter(kin => kin.species == flock.species and kin.island != flock.island)
    .filter(kin => kin.is_alive(lineage.now))
    .map(kin => water_between(lineage, flock.island, kin.island))
  nearest = straits.min() else return 0.0
  ((nearest - visiting_km) / (isolated_km - visiting_km)).clamp(0.0, 1.0)
}

fn water_between(lineage: Lineage, from: Size, to: Size) -> F64 {
  strait_km(lineage.chain.volcanoes[from], lineage.chain.volcanoes[to], lineage.now)
}
