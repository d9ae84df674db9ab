// Tries the rules that rest on floats or dice, and so aren't proved, on every speed and spin. Each
// gets one heading here, and slow/every_shove.stet tries them all.
import parallel
import /site/src/rules/chain { Chain }
import /site/src/rules/ecology { play_out }
import /site/src/rules/ending
import /site/src/rules/journey
import /site/src/rules/lava
import /site/src/rules/lineage { Flock, Lineage }
import /site/src/rules/names { island_name, species_name }
import /site/src/rules/profile
import /site/src/rules/shove { Shove, fastest, most_spin, slowest }
import /site/src/rules/story { entries, sentence }
import /site/src/rules/ticks { Tick, last_tick }
import /site/src/rules/vector { Vector }
import /site/src/rules/volcano { shore_radius }

fn main() -> u8 { sweep(1) }

// Tries this many headings for each speed and spin, and returns the exit code.
pub fn sweep(headings: Int) -> u8 {
  var failures = 0, tried = 0
  for speed in slowest..=fastest {
    var shoves = List<Shove>()
    for spin in -most_spin..=most_spin {
      for step in 0..headings {
        shoves.push(Shove { heading: (37 * speed + 101 * spin + step).floor_mod(360), speed, spin })
      }
    }

    for at, broken in parallel.map(shoves, shove => broken_rule(play_out(shove))) {
      tried += 1
      rule = broken else continue
      failures += 1
      shove = shoves[at]
      if failures <= 20 {
        Log.line("heading={shove.heading}&speed={shove.speed}&spin={shove.spin}: {rule}")
      }
    }
  }

  Console.print("{failures} of {tried} shoves broke a rule.")
  if failures == 0 { 0 } else { 1 }
}

fn broken_rule(lineage: Lineage) -> Literal? {
  chain = lineage.chain
  if not makes_islands(chain) { return "there are too few islands" }
  if not suits_its_speed(chain) { return "slow isn't tall, or fast isn't low and scattered" }
  if chain.plate.shove.spin == 0 and not stays_in_line(chain) { return "islands changed places" }
  if not fits_side_view(chain) { return "an island is outside the side view" }
  if not is_hot_only_in_ring(chain) { return "lava is outside the ring, or missing inside it" }
  for flock in lineage.flocks {
    source = lineage.flocks[flock.source else continue]
    if flock.from < source.from + 8 { return "a flock had an offshoot before it had settled" }
    if source.island != flock.island {
      if not is_in_range(chain, source, flock) { return "a flight was too long for the wind" }
    } else if not had_cause(lineage, source, flock) {
      return "a species arose with no new food, and wasn't cut off"
    }
  }

  names = List.filled_by(lineage.species.size, id => species_name(lineage, id))
  if Set.of(names).size != names.size { return "two species have the same name" }
  if not is_told_truly(lineage) { return "the ending isn't true" }
  if not gives_true_distances(lineage) { return "the story gives a wrong distance" }
  if not waits_to_land(lineage) { return "a journey went on before a flight had landed" }
  none
}

fn makes_islands(chain: Chain) -> Bool {
  chain.volcanoes.size >= 4
    and chain.volcanoes.all(volcano => volcano.quiet == last_tick or volcano.peak() >= 600)
}

// Whatever the spin, every slow island is taller than every fast one, and they're closer together.
// The last volcano is left out, since the end may cut it short.
fn suits_its_speed(chain: Chain) -> Bool {
  (volcanoes, count) = (chain.volcanoes, chain.volcanoes.size - 1)
  peaks = volcanoes[..count].map(volcano => volcano.peak())
  gaps =
    List.filled_by(count, id => (volcanoes[id + 1].place.km() - volcanoes[id].place.km()).length())
  mean_gap_km = gaps.sum() / F64(count)
  match chain.plate.shove.speed {
    0..=30 => peaks.all(peak => peak > 2800) and mean_gap_km < 70.0
    31..=99 => true
    else => peaks.all(peak => peak < 2200) and mean_gap_km > 80.0
  }
}

// An older volcano is farther from the hotspot, at every tick.
fn stays_in_line(chain: Chain) -> Bool {
  for tick in 0..=last_tick {
    for id in 1..chain.volcanoes.count(volcano => volcano.born <= tick) {
      if on_map(chain, id - 1, tick).length() <= on_map(chain, id, tick).length() { return false }
    }
  }

  true
}

// A volcano only moves outward, so it's in view for as long as it's dry if it's in view at its
// birth and at its sinking. The view is 195 pixels wide at its narrowest, beside a scroll bar, and
// a letter up to 16.
fn fits_side_view(chain: Chain) -> Bool {
  for volcano in chain.volcanoes {
    var sinks = volcano.quiet
    while sinks < last_tick and volcano.is_above_water(sinks) { sinks += 1 }
    for tick in [max(volcano.born, 0), sinks] {
      x = profile.across(195.0, profile.km_from_hotspot(chain, volcano, F64(tick)))
      if not (8.0 <= x <= 195.0 - 8.0) { return false }
    }
  }

  true
}

// This goes in quarters of a tick, from each volcano's birth until it's proved to be cold. Lava
// shows in every tick of an eruption, and at the end if that cuts it short.
fn is_hot_only_in_ring(chain: Chain) -> Bool {
  for volcano in chain.volcanoes {
    var has_left = false, heat_before = 1.0
    for quarter in 4 * max(volcano.born, 0)..=4 * min(volcano.quiet + 3, last_tick) {
      time = F64(quarter) / 4.0
      heat = lava.heat(chain.plate, volcano, time)
      km = chain.plate.pose(time).on_map(volcano.place.km()).length()
      if km > 40.000_001 { has_left = true }
      is_fed = km < 39.999 and (quarter <= 4 * (volcano.quiet - 1) or volcano.quiet == last_tick)
      if heat > heat_before or (has_left and heat > 0.0) or (is_fed and heat == 0.0) {
        return false
      }

      heat_before = heat
    }
  }

  true
}

fn on_map(chain: Chain, island: Size, tick: Tick) -> Vector {
  chain.plate.pose(F64(tick)).on_map(chain.volcanoes[island].place.km())
}

// This measures on the map and in floats, and shares nothing with flight.stet.
fn water_km(chain: Chain, from: Size, to: Size, tick: Tick) -> F64 {
  (on_map(chain, to, tick) - on_map(chain, from, tick)).length()
    - shore_km(chain.volcanoes[from].height(tick))
    - shore_km(chain.volcanoes[to].height(tick))
}

fn shore_km(height: Int) -> F64 {
  meters = F64(height)
  if height < 500 { return meters * 0.019 }
  if height < 2000 { 6.0 + meters * 0.007 } else { 12.0 + meters * 0.004 }
}

// How much farther it is to an island than a finch can fly. It's negative for one that's in range.
fn km_too_far(chain: Chain, from: Size, to: Size, tick: Tick) -> F64 {
  step = on_map(chain, to, tick) - on_map(chain, from, tick)
  water_km(chain, from, to, tick) - (70.0 - 25.0 * step.x / step.length())
}

fn is_in_range(chain: Chain, source: Flock, flock: Flock) -> Bool {
  km_too_far(chain, source.island, flock.island, flock.from) <= 0.001
}

// A new species eats the next band's food, or else was immigrants whose kin were all over 18 km
// away once that tick was over.
fn had_cause(lineage: Lineage, parent: Flock, child: Flock) -> Bool {
  bands_apart = (Int(lineage.food_of(child)) - Int(lineage.food_of(parent))).abs()
  if bands_apart > 0 { return bands_apart == 1 }
  tick = child.from
  kin = lineage.flocks.filter(kin => kin.species == parent.species and kin.island != parent.island)
  lineage.species[parent.species].origin != parent.island
    and kin.any(flock => flock.from <= tick <= flock.until)
    and kin
      .filter(flock => flock.is_alive(tick))
      .all(flock => water_km(lineage.chain, parent.island, flock.island, tick) > 17.999)
}

// This measures in whole meters, so it would catch a float that's rounded up past a kilometer.
fn gives_true_distances(lineage: Lineage) -> Bool {
  for entry in entries(lineage, last_tick) {
    :flies(flight) = entry.event else continue
    (from, to) = (lineage.chain.volcanoes[flight.from], lineage.chain.volcanoes[flight.to])
    shores = shore_radius(from.height(entry.tick)) + shore_radius(to.height(entry.tick))
    var km = 0
    while not from.place.is_within(shores + 1000 * km, to.place) { km += 1 }
    wanted = if km == 0 { ", where their shores meet." } else { ", across {km} km of sea." }
    if not sentence(lineage, entry.event).ends_with(wanted) { return false }
  }

  true
}

// Each flight is seen to land before the next sets off, and the last before the species arises.
fn waits_to_land(lineage: Lineage) -> Bool {
  for id, species in lineage.species {
    var next = species.born
    for flight in reverse journey.flights(lineage, id) {
      if flight.lands > next { return false }
      next = flight.tick
    }
  }

  true
}

// Telling the ending mustn't panic, and one that blames the distance has to give a strait that's
// wider than the range. No finch can have come nearer than that, or had a refuge in range.
fn is_told_truly(lineage: Lineage) -> Bool {
  survives = lineage.flocks.any(flock => flock.is_alive(last_tick))
  if survives != (ending.all_gone_at(lineage) is none) { return false }
  if survives {
    return ending.survival_story(lineage).contains(" {lineage.species.size} species")
  }

  story = ending.extinction_story(lineage)
  if not blames_fairly(lineage, story) { return false }
  figures = story.words().list().filter_map(word => word.to_int())
  [strait, range] = figures else return not story.contains("At best")
  named = List
      .filled_by(lineage.chain.volcanoes.size, id => "At best, {island_name(id)} lay")
      .find_where(words => story.contains(words))
    else return false

  // Each figure is rounded by up to a kilometer.
  nearest = nearest_miss(lineage.chain, lineage.flocks, named, 1)
  strait > range
    and 45 <= range <= 95
    and max(F64(strait - range) - 2.0, 0.0) - 0.001 <= nearest <= F64(strait - range) + 0.001
    and not had_refuge(lineage, lineage.flocks)
}

// Finches only failed to find an island if a flock of the kind that's named had settled, and had it
// in range with food on it. They were only too busy settling if no settled flock had a way out.
fn blames_fairly(lineage: Lineage, story: Str) -> Bool {
  ids = List.filled_by(lineage.chain.volcanoes.size, id => id)
  named = ids.find_where(id => story.contains("{island_name(id)} came within range"))
    else return not story.contains("within range")
  meant = lineage.flocks.filter(flock => {
    story.contains("none of them") or story.contains("of the {lineage.food_of(flock).bird}es")
  })

  if story.ends_with("it in time.") { return could_reach(lineage, once_settled(meant), named) }
  if not story.ends_with("still settling in.") { return true }

  settled = once_settled(lineage.flocks)
  onward = ids.filter(id => lineage.flocks.all(flock => flock.island < id))
  could_reach(lineage, meant, named)
    and not had_refuge(lineage, settled)
    and not onward.any(island => could_reach(lineage, settled, island, margin_km: -0.001))
}

// What's left of each flock's life after its first eight ticks.
fn once_settled(flocks: [Flock]) -> List<Flock> {
  flocks.filter_map(flock => Flock { ..flock, from: try Tick.of(flock.from + 8) })
}

fn could_reach(lineage: Lineage, flocks: [Flock], island: Size, margin_km: F64 = 0.001) -> Bool {
  flocks.any(flock => {
    flock.island != island
      and nearest_miss(lineage.chain, [flock], island, lineage.food_of(flock).lowest) <= margin_km
  })
}

// The least by which a flock was too far from an island, while that was at least this high.
fn nearest_miss(chain: Chain, flocks: [Flock], island: Size, height: Int) -> F64 {
  var nearest = 10_000.0
  for flock in flocks {
    for tick in flock.from..flock.until {
      if chain.volcanoes[island].height(tick) >= height {
        nearest = min(nearest, km_too_far(chain, flock.island, island, tick))
      }
    }
  }

  nearest
}

// Whether one of these flocks had in range an island that would still have fed it when the last one
// died.
fn had_refuge(lineage: Lineage, flocks: [Flock]) -> Bool {
  end = lineage.flocks.map(flock => flock.until).max() else panic("there are always the founders")
  for flock in flocks {
    needed = lineage.food_of(flock).lowest
    for island, volcano in lineage.chain.volcanoes {
      if volcano.height(end) >= needed
          and nearest_miss(lineage.chain, [flock], island, needed) < -0.001 {
        return true
      }
    }
  }

  false
}
