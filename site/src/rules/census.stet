// What there is at one time of a history.
import ./chain { Chain }
import ./ecology { settling_ticks }
import ./flight { can_fly }
import ./lineage { Flock, Lineage }
import ./ticks { Tick }
import ./volcano { sinks_slowly }

// A flight that founded a flock. It's shown from `tick` up to `lands`.
pub data Crossing { species: Size, from: Size, to: Size, tick: Tick, lands: Int }

// A flight is shown for this long after it's recorded, while its flock settles in.
const flight_ticks = settling_ticks

// A flock that starves sooner than that has to be seen to arrive first.
pub fn lands_at(flock: Flock) -> Int { min(flock.from + flight_ticks, flock.until) }

// The flight that founded a flock, from the one that it came from.
pub fn crossing_from(source: Flock, flock: Flock) -> Crossing {
  Crossing {
    species: flock.species,
    from: source.island,
    to: flock.island,
    tick: flock.from,
    lands: lands_at(flock),
  }
}

// The crossings up to a tick, oldest first.
pub fn crossings(lineage: Lineage, tick: Tick) -> List<Crossing> {
  claim never panics
  claim result == lineage.flocks.filter_map(flock => flight_of(lineage, flock, tick))
  claim every crossing in result { is_in_range(lineage.chain, crossing) }
  claim every later in 0..result.size {
    every earlier in 0..later { result[earlier] != result[later] }
  }

  // No bird is seen flying from or to an island that's under water.
  claim every crossing in result { stays_dry(lineage.chain, crossing) }
  claim every crossing in result {
    crossing.tick < crossing.lands <= crossing.tick + flight_ticks
  }

  var found = List<Crossing>()
  for flock in lineage.flocks {
    invariant every crossing in found { stays_dry(lineage.chain, crossing) }

    source = lineage.flocks[flock.source else continue]
    if flock.from <= tick and source.island != flock.island {
      // Both islands feed finches, so they're high enough to outlast the flight.
      proof sinks_slowly(lineage.chain.volcanoes[source.island], flock.from - 1)
      proof sinks_slowly(lineage.chain.volcanoes[flock.island], flock.from)
      found.push(crossing_from(source, flock))
    }
  }

  found
}

// The flight that brought a flock, if it came from another island by this tick.
spec fn flight_of(lineage: Lineage, flock: Flock, tick: Tick) -> Crossing? {
  source = try lineage.flocks.get(try flock.source)
  if flock.from > tick or flock.island == source.island { return none }
  Crossing {
    species: flock.species,
    from: source.island,
    to: flock.island,
    tick: flock.from,
    lands: lands_at(flock),
  }
}

// Whether this crossing is one that founded a flock.
pub spec fn is_flown(lineage: Lineage, crossing: Crossing) -> Bool {
  any flock in lineage.flocks { flight_of(lineage, flock, crossing.tick) == some(crossing) }
}

spec fn is_in_range(chain: Chain, crossing: Crossing) -> Bool {
  crossing.from < chain.volcanoes.size
    and crossing.to < chain.volcanoes.size
    and can_fly(
      chain.plate,
      chain.volcanoes[crossing.from],
      chain.volcanoes[crossing.to],
      crossing.tick,
    )
}

spec fn stays_dry(chain: Chain, crossing: Crossing) -> Bool {
  crossing.from < chain.volcanoes.size and crossing.to < chain.volcanoes.size and every tick: Tick {
    if crossing.tick <= tick <= crossing.tick + flight_ticks {
      chain.volcanoes[crossing.from].height(tick) > 0
        and chain.volcanoes[crossing.to].height(tick) > 0
    }
  }
}

pub fn living_flocks(lineage: Lineage, tick: Tick) -> List<Flock> {
  lineage.flocks.filter(flock => flock.is_alive(tick))
}

pub data Census { islands: Int, sunk: Int, living: Int, extinct: Int, crossings: Int }

pub fn Census.at(lineage: Lineage, tick: Tick) -> Census {
  living = Set.of(living_flocks(lineage, tick).map(flock => flock.species)).size
  Census {
    islands: lineage.chain.volcanoes.count(volcano => volcano.is_above_water(tick)),
    sunk: lineage.chain.volcanoes.count(volcano => volcano.has_sunk(tick)),
    living,
    extinct: lineage.species.count(species => species.born <= tick) - living,
    crossings: crossings(lineage, tick).size,
  }
}
