// A history as a list of what happened, with a sentence for each event.
import ./crossing { Crossing, crossings, is_flown }
import ./family { dies_out_at }
import ./flight { whole_strait_km }
import ./lineage { Lineage, has_flock }
import ./names { island_name, species_name }
import ./ticks { Tick }

pub type Event =
  | begins
  | rises(island: Size)
  | flies(Crossing)
  | arises(species: Size)
  | dies_out(species: Size)
  | sinks(island: Size)

pub data Entry { tick: Tick, event: Event }

// The order of the events within a tick.
table rank(event: Event) -> Int {
  :begins      => 0
  :rises(_)    => 1
  :flies(_)    => 2
  :arises(_)   => 3
  :dies_out(_) => 4
  :sinks(_)    => 5
}

// The story up to the latest tick that's been reached.
pub fn entries(lineage: Lineage, reached: Tick) -> List<Entry> {
  // It has each event exactly once, and none from after that tick.
  claim every entry: Entry {
    copies(result, entry) == one_if(happens(lineage, entry) and entry.tick <= reached)
  }

  claim every at in 1..result.size {
    (result[at - 1].tick, rank(result[at - 1].event)) <= (result[at].tick, rank(result[at].event))
  }

  var found: List<Entry> = [Entry { tick: 0, event: :begins }]
  found.append(island_entries(lineage, reached))
  found.append(flight_entries(lineage, reached))
  found.append(species_entries(lineage, reached))
  found.sorted_by(entry => (entry.tick, rank(entry.event), sentence(lineage, entry.event)))
}

spec fn copies(story: [Entry], entry: Entry) -> Int { story.count(other => other == entry) }

spec fn one_if(is_so: Bool) -> Int {
  if is_so { 1 } else { 0 }
}

spec fn happens(lineage: Lineage, entry: Entry) -> Bool {
  (tick, volcanoes) = (entry.tick, lineage.chain.volcanoes)
  match entry.event {
    :begins => tick == 0
    :rises(id) => id < volcanoes.size
      and tick > 0
      and volcanoes[id].height(tick - 1) <= 0 < volcanoes[id].height(tick)
    :flies(crossing) => crossing.tick == tick and is_flown(lineage, crossing)
    :arises(id) => 0 < id < lineage.species.size and lineage.species[id].born == tick
    :dies_out(id) => tick > 0
      and has_flock(lineage.flocks, id, tick - 1)
      and not has_flock(lineage.flocks, id, tick)
    :sinks(id) => id < volcanoes.size
      and tick > 0
      and volcanoes[id].height(tick) <= 0 < volcanoes[id].height(tick - 1)
  }
}

fn island_entries(lineage: Lineage, reached: Tick) -> List<Entry> {
  claim every entry: Entry {
    copies(result, entry) == one_if(
      entry.event is :rises(_) | :sinks(_) and happens(lineage, entry) and entry.tick <= reached
    )
  }

  var found = List<Entry>()
  for island, volcano in lineage.chain.volcanoes {
    invariant every entry: Entry {
      copies(found, entry) == one_if(
        entry.event is :rises(id) | :sinks(id)
          and id < island
          and happens(lineage, entry)
          and entry.tick <= reached
      )
    }

    for tick in 1..=reached {
      invariant every entry: Entry {
        copies(found, entry) == one_if(
          entry.event is :rises(id) | :sinks(id)
            and (id < island or (id == island and entry.tick < tick))
            and happens(lineage, entry)
            and entry.tick <= reached
        )
      }

      (was_dry, is_dry) = (volcano.is_above_water(tick - 1), volcano.is_above_water(tick))
      if is_dry and not was_dry { found.push(Entry { tick, event: :rises(island) }) }
      if was_dry and not is_dry { found.push(Entry { tick, event: :sinks(island) }) }
    }
  }

  found
}

fn flight_entries(lineage: Lineage, reached: Tick) -> List<Entry> {
  claim every entry: Entry {
    copies(result, entry)
      == one_if(entry.event is :flies(_) and happens(lineage, entry) and entry.tick <= reached)
  }

  flown = crossings(lineage, reached)
  var found = List<Entry>()
  for at, crossing in flown {
    invariant every entry: Entry {
      copies(found, entry) == one_if(
        entry.event is :flies(flight) and flight.tick == entry.tick and flown[..at].has(flight)
      )
    }

    found.push(Entry { tick: crossing.tick, event: :flies(crossing) })
  }

  found
}

fn species_entries(lineage: Lineage, reached: Tick) -> List<Entry> {
  claim every entry: Entry {
    copies(result, entry) == one_if(
      entry.event is :arises(_) | :dies_out(_) and happens(lineage, entry) and entry.tick <= reached
    )
  }

  var found = List<Entry>()
  for id, species in lineage.species {
    invariant every entry: Entry {
      copies(found, entry) == one_if(
        entry.event is :arises(other) | :dies_out(other)
          and other < id
          and happens(lineage, entry)
          and entry.tick <= reached
      )
    }

    if id > 0 and species.born <= reached {
      found.push(Entry { tick: species.born, event: :arises(id) })
    }

    end = dies_out_at(lineage, id)
    if end <= reached { found.push(Entry { tick: end, event: :dies_out(id) }) }
  }

  found
}

pub fn sentence(lineage: Lineage, event: Event) -> Text {
  match event {
    :begins => "The {species_name(lineage, 0)} lives on {island_name(0)}."
    :rises(island) => "{island_name(island)} rises from the sea."
    :flies(crossing) => flight_sentence(lineage, crossing)
    :arises(id) => {
      parent = lineage.species[id].parent else panic("only the founders have no parent")
      "The {species_name(lineage, id)} arises from the {species_name(lineage, parent)}."
    }
    :dies_out(id) => "The {species_name(lineage, id)} dies out."
    :sinks(island) => "{island_name(island)} sinks."
  }
}

fn flight_sentence(lineage: Lineage, crossing: Crossing) -> Text {
  volcanoes = lineage.chain.volcanoes
  km = whole_strait_km(volcanoes[crossing.from], volcanoes[crossing.to], crossing.tick)
  water = if km > 0 { "across {km} km of sea" } else { "where their shores meet" }
  "The {species_name(lineage, crossing.species)} flies from {island_name(crossing.from)} "
    + "to {island_name(crossing.to)}, {water}."
}
