// The record of every flock and species that has lived on a chain. Nothing else can write it, and
// it refuses whatever would break a rule. ecology.stet decides what the finches try.
import ./chain { Chain }
import ./flight { are_within, can_fly, can_visit }
import ./food { Food }
import ./ticks { Tick, last_tick }
import ./volcano { Volcano }

// Islands, species and flocks are known by their places in their lists, which only grow.
pub data Species { parent: Size?, origin: Size, born: Tick, food: Food }

// The birds of one species on one island, from the tick `from` up to `until`. They descend from the
// flock `source`. Only the founders have none, and only their species has no parent.
pub data Flock { species: Size, island: Size, from: Tick, until: Int, source: Size? }

pub fn Flock.is_alive(self, tick: Int) -> Bool { @from <= tick < @until }

pub type Lineage {
  pub readonly chain: Chain,
  pub readonly now: Tick,
  pub readonly species: List<Species>,
  pub readonly flocks: List<Flock>,
}
  // The founders are on the first island from the start.
  claim @species.size >= 1
    and @species[0] == Species { parent: none, origin: 0, born: 0, food: :seeds }
  claim @flocks.size >= 1
    and @flocks[0].species == 0
    and @flocks[0].island == 0
    and @flocks[0].from == 0
    and @flocks[0].source is none
  claim every flock in @flocks {
    flock.species < @species.size and flock.island < @chain.volcanoes.size and flock.from <= @now
  }
  // Finches live only on islands that are above water.
  claim every flock in @flocks { is_on_land(flock, @chain.volcanoes[flock.island]) }
  // A flock lives only while its island is high enough for its food.
  claim every flock in @flocks {
    is_fed(flock, @chain.volcanoes[flock.island], @species[flock.species].food)
  }
  // A band feeds one flock at a time.
  claim every later in 0..@flocks.size {
    every earlier in 0..later {
      if share_a_band(@species, @flocks[earlier], @flocks[later]) {
        @flocks[earlier].until <= @flocks[later].from
      }
    }
  }
  // A flock lasts until its band wears away, unless it has become a new species.
  claim every id, flock in @flocks {
    lasts_while_fed(flock, @chain.volcanoes[flock.island], @species[flock.species].food)
      or any heir in @flocks {
        heir.source == some(id) and heir.from == flock.until and share_a_band(@species, flock, heir)
      }
  }
  // Every flock but the founders comes from an earlier one, and can't have come by any other way.
  claim every id in 1..@flocks.size {
    @flocks[id].source is some(source)
      and source < id
      and descends(@chain, @species, @flocks[id], @flocks[source])
  }
  // Every species but the founders' has one older parent, which was living on its island of origin.
  claim every id in 1..@species.size {
    @species[id].parent is some(parent)
      and parent < id
      and @species[id].born <= @now
      and any flock in @flocks { flock.species == parent and is_cradle(flock, @species[id]) }
  }
  // A species with no new food is over 18 km from every flock that its parent has in the tick of
  // its birth, whichever of the two came first in that tick.
  claim every kind in @species {
    every flock in @flocks {
      if has_parents_food(@species, kind, flock.species) and flock.is_alive(kind.born) {
        not are_within(
          18_000,
          @chain.volcanoes[kind.origin],
          @chain.volcanoes[flock.island],
          kind.born,
        )
      }
    }
  }
  // Species are listed in the order of their birth.
  claim every later in 0..@species.size {
    every earlier in 0..later { @species[earlier].born <= @species[later].born }
  }
  // Every species begins as a flock on its island of origin, and has none before that.
  claim every id, species in @species {
    any flock in @flocks { flock.species == id and is_first(flock, species) }
  }
  claim every flock in @flocks { @species[flock.species].born <= flock.from < flock.until }
  // A species that has died out never comes back.
  claim every flock in @flocks {
    every tick: Tick {
      if @species[flock.species].born <= tick < flock.from {
        has_flock(@flocks, flock.species, tick)
      }
    }
  }
  // Nothing changes the islands, or what has already happened.
  claim every method { keeps_the_past(old self, self) }

spec fn keeps_the_past(was: Lineage, later: Lineage) -> Bool {
  later.chain == was.chain
    and later.now >= was.now
    and later.species.size >= was.species.size
    and later.species[..was.species.size] == was.species
    and later.flocks.size >= was.flocks.size
    and (every id, flock in was.flocks {
      later.flocks[id] == flock
        or (flock.is_alive(was.now) and later.flocks[id] == Flock { ..flock, until: was.now })
    })
    and every flock in later.flocks[was.flocks.size..] { flock.from >= was.now }
}

spec fn is_on_land(flock: Flock, island: Volcano) -> Bool {
  every tick: Tick {
    if flock.is_alive(tick) { island.height(tick) > 0 }
  }
}

spec fn is_fed(flock: Flock, island: Volcano, food: Food) -> Bool {
  flock.until <= last_tick + 1 and every tick: Tick {
    if flock.from <= tick < flock.until { island.height(tick) >= food.lowest }
  }
}

spec fn lasts_while_fed(flock: Flock, island: Volcano, food: Food) -> Bool {
  every tick: Tick {
    if tick == flock.until { island.height(tick) < food.lowest }
  }
}

spec fn share_a_band(species: [Species], a: Flock, b: Flock) -> Bool {
  a.island == b.island and species[a.species].food == species[b.species].food
}

// A flock either flew in from its source's island, or became a new species where its source lived.
spec fn descends(chain: Chain, species: [Species], flock: Flock, source: Flock) -> Bool {
  (from, to) = (chain.volcanoes[source.island], chain.volcanoes[flock.island])
  kind = species[flock.species]
  source.is_alive(flock.from - 1)
    and if flock.island != source.island {
      flock.species == source.species and can_fly(chain.plate, from, to, flock.from)
    } else {
      kind.parent == some(source.species)
        and kind.origin == flock.island
        and kind.born == flock.from
    }
}

spec fn has_parents_food(species: [Species], child: Species, parent: Size) -> Bool {
  child.parent == some(parent) and child.food == species[parent].food
}

spec fn is_cradle(flock: Flock, species: Species) -> Bool {
  flock.island == species.origin and flock.is_alive(species.born - 1)
}

pub spec fn has_flock(flocks: [Flock], species: Size, tick: Tick) -> Bool {
  any flock in flocks {
    flock.species == species and flock.from <= tick < flock.until
  }
}

spec fn is_first(flock: Flock, species: Species) -> Bool {
  flock.island == species.origin and flock.from == species.born
}

// One flock of seed eaters is on the first island when the plate is shoved.
pub fn Lineage.new(chain: Chain) -> Lineage {
  claim result.chain == chain and result.now == 0
  claim result.species.size == 1 and result.flocks.size == 1

  until = starves_at(chain.volcanoes[0], :seeds, 0)
  Lineage {
    chain,
    now: 0,
    species: [Species { parent: none, origin: 0, born: 0, food: :seeds }],
    flocks: [Flock { species: 0, island: 0, from: 0, until, source: none }],
  }
}

// The first tick from `start` on when an island is too low for a food, or else one past the last.
fn starves_at(island: Volcano, food: Food, start: Tick) -> Int {
  claim start <= result <= last_tick + 1
  claim every tick: Tick {
    if start <= tick < result { island.height(tick) >= food.lowest }
  }

  claim result > last_tick or island.height(result) < food.lowest

  for tick in start..=last_tick {
    if island.height(tick) < food.lowest { return tick }
  }

  last_tick + 1
}

pub fn Lineage.pass_tick(edit self) {
  require @now < last_tick
  claim @now == old @now + 1 and @species == old @species and @flocks == old @flocks

  @now += 1
}

pub fn Lineage.food_of(self, flock: Flock) -> Food { @species[flock.species].food }

// Whether an island has this food now, and no flock that eats it.
pub fn Lineage.has_room(self, island: Size, food: Food) -> Bool {
  require island < @chain.volcanoes.size
  claim never panics
  claim result
    == (@chain.volcanoes[island].height(@now) >= food.lowest and every flock in @flocks {
      flock.island != island or @species[flock.species].food != food or flock.until <= @now
    })

  @chain.volcanoes[island].height(@now) >= food.lowest
    and not @flocks.any(
      flock => flock.island == island and flock.is_alive(@now) and @food_of(flock) == food
    )
}

// Whether a flock is alive, and wasn't founded in this tick. Until then it has no offshoots, so
// nothing can hop along two straits at once. Settling in takes longer, and is ecology.stet's rule.
pub fn Lineage.is_past_first_tick(self, flock: Flock) -> Bool { flock.from < @now < flock.until }

// Whether a species has a flock within visiting range of an island, besides the one that's on it.
fn Lineage.has_kin_near(self, species: Size, island: Size) -> Bool {
  @flocks.any(kin => {
    kin.species == species
      and kin.island != island
      and kin.is_alive(@now)
      and can_visit(@chain.volcanoes[island], @chain.volcanoes[kin.island], @now)
  })
}

// Whether the sea has cut a new species off from this one in this tick, within visiting range of an
// island.
fn Lineage.has_split_near(self, species: Size, island: Size) -> Bool {
  @species.any(child => {
    child.born == @now
      and child.parent == some(species)
      and child.food == @species[species].food
      and can_visit(@chain.volcanoes[child.origin], @chain.volcanoes[island], @now)
  })
}

spec fn is_offshoot(flock: Flock, source: Int, species: Int, island: Int, now: Tick) -> Bool {
  flock.source is some(id)
    and id == source
    and flock.species == species
    and flock.island == island
    and flock.from == now
}

// Some of a flock fly to another island, and found a flock there. Returns false if they can't.
pub fn Lineage.cross(edit self, source: Size, island: Size) -> Bool {
  require source < @flocks.size and island < @chain.volcanoes.size
  spec flier = old @flocks[source]
  claim result
    == (flier.island != island
      and flier.from < @now < flier.until
      and can_fly(@chain.plate, @chain.volcanoes[flier.island], @chain.volcanoes[island], @now)
      and old @has_room(island, @species[flier.species].food)
      and not old @has_split_near(flier.species, island))
  claim @species == old @species and @flocks[..old @flocks.size] == old @flocks
  claim if not result { identical(self, old self) }
  claim @now == old @now
  claim if result {
    @flocks.size == old @flocks.size + 1
      and is_offshoot(@flocks[old @flocks.size], source, flier.species, island, @now)
  }

  flock = @flocks[source]
  (from, to) = (@chain.volcanoes[flock.island], @chain.volcanoes[island])
  food = @food_of(flock)
  if flock.island == island or not @is_past_first_tick(flock) { return false }
  if not can_fly(@chain.plate, from, to, @now) or not @has_room(island, food) { return false }
  if @has_split_near(flock.species, island) { return false }
  until = starves_at(to, food, @now)
  @flocks.push(Flock { species: flock.species, island, from: @now, until, source })
  true
}

// A flock gives rise to a species that eats `food`, on its own island. If that's what it eats
// already, the whole flock becomes the new species, and has to be cut off from its kin. Returns
// false if it can't.
pub fn Lineage.branch(edit self, source: Size, food: Food) -> Bool {
  require source < @flocks.size
  spec parent = old @flocks[source]
  spec is_same_food = food == old @species[parent.species].food
  spec is_cut_off = not old @has_kin_near(parent.species, parent.island)
  claim result
    == (parent.from < @now < parent.until
      and if is_same_food { is_cut_off } else { old @has_room(parent.island, food) })
  claim if not result { identical(self, old self) }
  claim if result {
    @species
      == old @species
        + [Species { parent: parent.species, origin: parent.island, born: @now, food }]
  }

  // It adds one flock. The only one that it can end is the parent, and it leaves the rest alone.
  claim @now == old @now
  claim if result {
    @flocks.size == old @flocks.size + 1
      and is_offshoot(@flocks[old @flocks.size], source, old @species.size, parent.island, @now)
  }

  claim every id, flock in old @flocks {
    if result and id == source and is_same_food {
      @flocks[id] == Flock { ..flock, until: @now }
    } else {
      @flocks[id] == flock
    }
  }

  flock = @flocks[source]
  is_replaced = food == @food_of(flock)
  if not @is_past_first_tick(flock) or not (is_replaced or @has_room(flock.island, food)) {
    return false
  }

  if is_replaced and @has_kin_near(flock.species, flock.island) { return false }
  until = starves_at(@chain.volcanoes[flock.island], food, @now)
  if is_replaced { @flocks[source].until = @now }
  @flocks.push(Flock { species: @species.size, island: flock.island, from: @now, until, source })
  @species.push(Species { parent: flock.species, origin: flock.island, born: @now, food })
  true
}
