// A history as a list of what happened, with a sentence for each event.
import ./census { Crossing, crossings }
import ./family { dies_out_at }
import ./flight { strait_km }
import ./lineage { Lineage, has_flock }
import ./names { island_name, species_name }
import ./ticks { Tick }

pub type Event =
  | begins
  | rises(island: Size)
  | flies(Crossing)
  | arises(species: Size)
  | dies_out(species: Size)
  | sinks(island: Size)

pub data Entry { tick: Tick, event: Event }

// The order of the events within a tick.
table rank(event: Event) -> Int {
  :begins      => 0
  :rises(_)    => 1
  :flies(_)    => 2
  :arises(_)   => 3
  :dies_out(_) => 4
  :sinks(_)    => 5
}

// The story up to the latest tick that's been reached.
pub fn entries(lineage: Lineage, reached: Tick) -> List<Entry> {
  events(lineage, reached)
    .sorted_by(entry => (entry.tick, rank(entry.event), sentence(lineage, entry.event)))
}

fn events(lineage: Lineage, reached: Tick) -> List<Entry> {
  var found: List<Entry> = [Entry { tick: 0, event: :begins }]
  for island, volcano in lineage.chain.volcanoes {
    for tick in 1..=reached {
      (was_dry, is_dry) = (volcano.is_above_water(tick - 1), volcano.is_above_water(tick))
      if is_dry and not was_dry { found.push(Entry { tick, event: :rises(island) }) }
      if was_dry and not is_dry { found.push(Entry { tick, event: :sinks(island) }) }
    }
  }

  for crossing in crossings(lineage, reached) {
    found.push(Entry { tick: crossing.tick, event: :flies(crossing) })
  }

  for id, species in lineage.species {
    if id > 0 and species.born <= reached {
      found.push(Entry { tick: species.born, event: :arises(id) })
    }

    end = dies_out_at(lineage, id)
    if end <= reached { found.push(Entry { tick: end, event: :dies_out(id) }) }
  }

  found
}

pub fn sentence(lineage: Lineage, event: Event) -> Text {
  match event {
    :begins => "The {species_name(lineage, 0)} lives on {island_name(0)}."
    :rises(island) => "{island_name(island)} rises from the sea."
    :flies(crossing) => flight_sentence(lineage, crossing)
    :arises(id) => {
      parent = lineage.species[id].parent else panic("only the founders have no parent")
      "The {species_name(lineage, id)} arises from the {species_name(lineage, parent)}."
    }
    :dies_out(id) => "The {species_name(lineage, id)} dies out."
    :sinks(island) => "{island_name(island)} sinks."
  }
}

fn flight_sentence(lineage: Lineage, crossing: Crossing) -> Text {
  volcanoes = lineage.chain.volcanoes
  km = strait_km(volcanoes[crossing.from], volcanoes[crossing.to], crossing.tick).ceil()
  water = if km > 0.0 { "across {km.to_fixed(0)} km of sea" } else { "where their shores meet" }
  "The {species_name(lineage, crossing.species)} flies from {island_name(crossing.from)} "
    + "to {island_name(crossing.to)}, {water}."
}
