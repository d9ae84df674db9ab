// Islands and species, in words. Nothing here tells what comes after the tick that it's given.
import ./census { living_flocks }
import ./family
import ./lineage { Lineage }
import ./names { island_name }
import ./ticks { Tick, in_words }
import ./volcano { Volcano }

pub fn listed(names: [Text]) -> Text {
  last = names.last() else return ""
  if names.size == 1 { last } else { "{names[..names.size - 1].join(", ")} and {last}" }
}

pub fn meters(height: Int) -> Text { "{height.with_commas()} m" }

// The islands where a species lives, oldest first.
pub fn homes(lineage: Lineage, species: Size, tick: Tick) -> List<Size> {
  claim every flock in lineage.flocks {
    if flock.species == species and flock.is_alive(tick) { result.has(flock.island) }
  }

  claim every home in result {
    any flock in lineage.flocks {
      flock.island == home and flock.species == species and flock.is_alive(tick)
    }
  }

  living_flocks(lineage, tick)
    .filter(flock => flock.species == species)
    .map(flock => flock.island)
    .sorted()
}

// The species that live on an island, from its shore up.
pub fn residents(lineage: Lineage, island: Size, tick: Tick) -> List<Size> {
  living_flocks(lineage, tick)
    .filter(flock => flock.island == island)
    .map(flock => flock.species)
    .sorted_by(species => lineage.species[species].food.lowest)
}

// It's none while the species lives.
pub fn death(lineage: Lineage, species: Size, tick: Tick) -> Text? {
  end = family.dies_out_at(lineage, species)
  if end <= tick { "It died out at {in_words(end)} million years." } else { none }
}

pub fn fate(lineage: Lineage, species: Size, tick: Tick) -> Text {
  if death(lineage, species, tick) is some(words) { return words }
  "It lives on {listed(homes(lineage, species, tick).map(island => "{island_name(island)}"))}."
}

pub fn travels(flights: Int) -> Text {
  if flights == 0 { return "Its ancestors never left Alba." }
  "Its ancestors made {flights.with_noun("flight", "flights")} from Alba."
}

pub fn birth(volcano: Volcano) -> Text {
  if volcano.born < 0 { return "It was born just before the shove." }
  "It was born at {in_words(volcano.born)} million years."
}

fn depth(height: Int) -> Text {
  if height == 0 { "just under water" } else { "{meters(-height)} under water" }
}

pub fn condition(volcano: Volcano, tick: Tick) -> Text {
  height = volcano.height(tick)
  if volcano.is_erupting(tick) {
    if height > 0 { return "It's erupting, and is {meters(height)} high." }
    return "It's erupting, {depth(height)}."
  }

  // It has either just gone quiet, or been cut short by the end of time.
  if tick == volcano.quiet {
    if height > 0 { return "It has risen to {meters(height)}." }
    return "It's still {depth(height)}."
  }

  now = if height > 0 { "worn down to {meters(height)}" } else { "sunk {depth(height)}" }
  "It rose to {meters(volcano.peak())}, and has {now}."
}

// The map, for someone who can't see it.
pub fn chart(lineage: Lineage, tick: Tick) -> Text {
  var dry = List<Text>()
  for id, volcano in lineage.chain.volcanoes {
    if volcano.is_above_water(tick) { dry.push(island_name(id)) }
  }

  "A map of the sea round the hotspot, with {if dry.is_empty() { "no islands" } else { listed(dry) }}"
}

expect listed(["Alba", "Brisa", "Coral"]) == "Alba, Brisa and Coral"
