// The flights that finches made in a history, and when each one lands.
import ./chain { Chain }
import ./flight { can_fly }
import ./lineage { Flock, Lineage }
import ./ticks { Tick, last_tick }
import ./volcano { sinks_slowly }

// A flight that founded a flock. It's shown from `tick` up to `lands`.
pub data Crossing { species: Size, from: Size, to: Size, tick: Tick, lands: Int }

pub fn Crossing.founded(self, flock: Flock) -> Bool {
  flock.species == @species and flock.island == @to and flock.from == @tick
}

// A flight is shown for this long after it's recorded, unless something hurries it.
const flight_ticks = 20

// When the flock `id` is seen to land, after flying from the island `home`. The end of time hurries
// no flight, so this can be after the last tick.
fn lands_at(lineage: Lineage, home: Size, id: Size) -> Int {
  proved require comes_from(lineage, home, id)

  // It lands after 20 ticks, or in the first tick that it has to.
  spec flier = lineage.flocks[id]
  claim flier.from < result <= flier.from + 20
  claim result == flier.from + 20
    or (result <= last_tick and has_to_land(lineage, home, id, result))
  claim every tick: Tick {
    if flier.from <= tick < result { not has_to_land(lineage, home, id, tick) }
  }

  claim every tick: Tick {
    if flier.from <= tick <= result { lineage.chain.volcanoes[home].height(tick) > 0 }
  }

  flock = lineage.flocks[id]
  var lands = flock.from + flight_ticks

  // It has to be seen to arrive before it starves, sends out a flight or gives rise to a species.
  if flock.until <= last_tick { lands = min(lands, flock.until) }
  for at, heir in lineage.flocks {
    invariant every other in lineage.flocks[..at] {
      if other.source == some(id) { lands <= other.from }
    }

    if heir.source == id { lands = min(lands, heir.from) }
  }

  // And the island that it left has to outlast the flight. It fed finches, so it isn't sunk at
  // once.
  proof sinks_slowly(lineage.chain.volcanoes[home], flock.from - 1)
  for tick in flock.from + 1..=min(lands, last_tick) {
    invariant every earlier: Tick {
      if flock.from <= earlier < tick { lineage.chain.volcanoes[home].height(earlier) > 0 }
    }

    if not lineage.chain.volcanoes[home].is_above_water(tick) { return tick - 1 }
  }

  lands
}

spec fn comes_from(lineage: Lineage, home: Size, id: Size) -> Bool {
  id < lineage.flocks.size
    and lineage.flocks[id].source is some(source)
    and lineage.flocks[source].island == home
}

spec fn has_to_land(lineage: Lineage, home: Size, id: Size, tick: Tick) -> Bool {
  lineage.flocks[id].until == tick
    or (any heir in lineage.flocks { heir.source == some(id) and heir.from == tick })
    or (tick < last_tick and lineage.chain.volcanoes[home].height(tick + 1) <= 0)
}

// The flight that founded the flock `id`, from the one that it came from.
pub fn crossing_from(lineage: Lineage, source: Flock, id: Size) -> Crossing {
  proved require comes_from(lineage, source.island, id)

  flock = lineage.flocks[id]
  Crossing {
    species: flock.species,
    from: source.island,
    to: flock.island,
    tick: flock.from,
    lands: lands_at(lineage, source.island, id),
  }
}

// The crossings up to a tick, oldest first.
pub fn crossings(lineage: Lineage, tick: Tick) -> List<Crossing> {
  claim never panics
  claim result == range_list(0, lineage.flocks.size).filter_map(id => flight_of(lineage, id, tick))
  claim every crossing in result { is_in_range(lineage.chain, crossing) }
  claim every later in 0..result.size {
    every earlier in 0..later { result[earlier] != result[later] }
  }

  // No bird is seen flying from or to an island that's under water.
  claim every crossing in result { stays_dry(lineage.chain, crossing) }
  claim every crossing in result {
    crossing.tick < crossing.lands <= crossing.tick + flight_ticks
  }

  // A flock that's in the air is alive, and hasn't yet sent out a flight or given rise to a
  // species.
  claim every crossing in result { is_only_flying(lineage, crossing) }

  var found = List<Crossing>()
  for id, flock in lineage.flocks {
    invariant every crossing in found { is_only_flying(lineage, crossing) }

    source = lineage.flocks[flock.source else continue]
    if flock.from <= tick and source.island != flock.island {
      // The new island feeds the flock until it has landed, so it's high enough to outlast the
      // flight.
      proof sinks_slowly(lineage.chain.volcanoes[flock.island], flock.until - 1)
      found.push(crossing_from(lineage, source, id))
    }
  }

  found
}

// The flight that brought a flock, if it came from another island by this tick.
spec fn flight_of(lineage: Lineage, id: Int, tick: Tick) -> Crossing? {
  flock = try lineage.flocks.get(id)
  source = try lineage.flocks.get(try flock.source)
  if flock.from > tick or flock.island == source.island { return none }
  Crossing {
    species: flock.species,
    from: source.island,
    to: flock.island,
    tick: flock.from,
    lands: lands_at(lineage, source.island, id),
  }
}

// Whether this crossing is one that founded a flock.
pub spec fn is_flown(lineage: Lineage, crossing: Crossing) -> Bool {
  any id in 0..lineage.flocks.size { flight_of(lineage, id, crossing.tick) == some(crossing) }
}

spec fn is_in_range(chain: Chain, crossing: Crossing) -> Bool {
  crossing.from < chain.volcanoes.size
    and crossing.to < chain.volcanoes.size
    and can_fly(
      chain.plate,
      chain.volcanoes[crossing.from],
      chain.volcanoes[crossing.to],
      crossing.tick,
    )
}

spec fn stays_dry(chain: Chain, crossing: Crossing) -> Bool {
  crossing.from < chain.volcanoes.size and crossing.to < chain.volcanoes.size and every tick: Tick {
    if crossing.tick <= tick <= crossing.lands {
      chain.volcanoes[crossing.from].height(tick) > 0
        and chain.volcanoes[crossing.to].height(tick) > 0
    }
  }
}

spec fn is_only_flying(lineage: Lineage, crossing: Crossing) -> Bool {
  every id, flock in lineage.flocks {
    if crossing.founded(flock) {
      (crossing.lands <= flock.until or flock.until > last_tick) and every heir in lineage.flocks {
        if heir.source == some(id) { crossing.lands <= heir.from }
      }
    }
  }
}
