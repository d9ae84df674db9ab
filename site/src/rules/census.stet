// What there is at one time of a history.
import ./lineage { Flock, Lineage }
import ./ticks { Tick }

// A flight that founded a flock.
pub data Crossing { species: Size, from: Size, to: Size, tick: Tick }

// The crossings up to a tick, oldest first.
pub fn crossings(lineage: Lineage, tick: Tick) -> List<Crossing> {
  var found = List<Crossing>()
  for flock in lineage.flocks {
    source = lineage.flocks[flock.source else continue]
    if flock.from <= tick and source.island != flock.island {
      found.push(Crossing {
        species: flock.species,
        from: source.island,
        to: flock.island,
        tick: flock.from,
      })
    }
  }

  found
}

pub fn living_flocks(lineage: Lineage, tick: Tick) -> List<Flock> {
  lineage.flocks.filter(flock => flock.is_alive(tick))
}

pub data Census { islands: Int, sunk: Int, living: Int, extinct: Int, crossings: Int }

pub fn Census.at(lineage: Lineage, tick: Tick) -> Census {
  living = Set.of(living_flocks(lineage, tick).map(flock => flock.species)).size
  Census {
    islands: lineage.chain.volcanoes.count(volcano => volcano.is_above_water(tick)),
    sunk: lineage.chain.volcanoes.count(volcano => volcano.has_sunk(tick)),
    living,
    extinct: lineage.species.count(species => species.born <= tick) - living,
    crossings: crossings(lineage, tick).size,
  }
}
