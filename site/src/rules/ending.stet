// How a history ends, and why.
import ./census { Census, living_flocks }
import ./describe { meters }
import ./flight { can_fly, range_between, strait_km }
import ./lineage { Flock, Lineage }
import ./names { island_name }
import ./ticks { Tick, in_words, last_tick }

fn last_flock(lineage: Lineage) -> Flock {
  lineage.flocks.max_by(flock => flock.until) else panic("there are always the founders")
}

// The first tick with no finches, or none if they last to the end.
pub fn all_gone_at(lineage: Lineage) -> Tick? { Tick.of(last_flock(lineage).until) }

pub fn survival_story(lineage: Lineage) -> Text {
  living = Census.at(lineage, last_tick).living
  homes = Set.of(living_flocks(lineage, last_tick).map(flock => flock.island)).size
  peaks = lineage.chain.volcanoes.map(volcano => volcano.peak())
  tallest = peaks.max() else panic("a chain always has a volcano")
  "One flock became {lineage.species.size} species, with {living} still living on "
    + "{homes.with_noun("island", "islands")}. The tallest peak reached {meters(tallest)}."
}

pub fn extinction_story(lineage: Lineage) -> Text {
  last = last_flock(lineage)
  "The last of them starved as {island_name(last.island)} wore away, at {in_words(last.until)} "
    + "million years. {way_out(lineage)}"
}

// A flight that would have taken finches on to a younger island than any that they reached.
data Escape { island: Size, strait_km: F64, range_km: F64, is_in_range: Bool }

fn way_out(lineage: Lineage) -> Text {
  best = escapes(lineage).min_by(escape => escape.strait_km - escape.range_km)
    else return "No younger island rose in time."
  name = island_name(best.island)
  if best.is_in_range {
    return "{name} came within range, but none of them found it in time."
  }

  "At best, {name} lay across {best.strait_km.ceil().to_fixed(0)} km of sea, and they could fly "
    + "{best.range_km.floor().to_fixed(0)} km that way."
}

fn escapes(lineage: Lineage) -> List<Escape> {
  chain = lineage.chain
  farthest = lineage.flocks.map(flock => flock.island).max() else 0
  var found = List<Escape>()
  for flock in lineage.flocks {
    for tick in flock.from..flock.until {
      for island in farthest + 1..chain.volcanoes.size {
        (from, to) = (chain.volcanoes[flock.island], chain.volcanoes[island])
        if to.height(tick) < lineage.food_of(flock).lowest { continue }
        found.push(Escape {
          island,
          strait_km: strait_km(from, to, tick),
          range_km: F64(range_between(chain.plate, from, to, tick)) / 1000.0,
          is_in_range: can_fly(chain.plate, from, to, tick),
        })
      }
    }
  }

  found
}
