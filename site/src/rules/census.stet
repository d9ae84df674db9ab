// What there is at one time of a history.
import ./crossing { crossings }
import ./lineage { Flock, Lineage }
import ./ticks { Tick }

pub fn living_flocks(lineage: Lineage, tick: Tick) -> List<Flock> {
  lineage.flocks.filter(flock => flock.is_alive(tick))
}

pub data Census { islands: Int, sunk: Int, living: Int, extinct: Int, crossings: Int }

pub fn Census.at(lineage: Lineage, tick: Tick) -> Census {
  living = Set.of(living_flocks(lineage, tick).map(flock => flock.species)).size
  Census {
    islands: lineage.chain.volcanoes.count(volcano => volcano.is_above_water(tick)),
    sunk: lineage.chain.volcanoes.count(volcano => volcano.has_sunk(tick)),
    living,
    extinct: lineage.species.count(species => species.born <= tick) - living,
    crossings: crossings(lineage, tick).size,
  }
}
