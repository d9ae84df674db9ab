// How a history ends, and why.
import ./census { Census, living_flocks }
import ./describe { meters }
import ./ecology { can_explore }
import ./flight { can_fly, range_between, strait_km }
import ./food { Food }
import ./lineage { Flock, Lineage }
import ./names { island_name }
import ./ticks { Tick, in_words, last_tick }

fn last_flock(lineage: Lineage) -> Flock {
  lineage.flocks.max_by(flock => flock.until) else panic("there are always the founders")
}

// The first tick with no finches, or none if they last to the end.
pub fn all_gone_at(lineage: Lineage) -> Tick? { Tick.of(last_flock(lineage).until) }

pub fn survival_story(lineage: Lineage) -> Text {
  living = Census.at(lineage, last_tick).living
  homes = Set.of(living_flocks(lineage, last_tick).map(flock => flock.island)).size
  peaks = lineage.chain.volcanoes.map(volcano => volcano.peak())
  tallest = peaks.max() else panic("a chain always has a volcano")
  "One flock became {lineage.species.size} species, with {living} still living on "
    + "{homes.with_noun("island", "islands")}. The tallest peak reached {meters(tallest)}."
}

pub fn extinction_story(lineage: Lineage) -> Text {
  last = last_flock(lineage)
  "The last of them starved as {island_name(last.island)} wore away, at {in_words(last.until)} "
    + "million years. {way_out(lineage)}"
}

// A flight that a flock didn't make, to an island that was above water.
data Escape {
  island: Size,
  food: Food,
  strait_km: F64,
  range_km: F64,
  is_in_range: Bool,
  has_food: Bool,
  has_settled: Bool,
}

// The finches are only to blame for a flight that they could have tried, and the distance only if
// no flight that would have helped was ever in range.
fn way_out(lineage: Lineage) -> Text {
  farthest = lineage.flocks.map(flock => flock.island).max() else 0
  onward = escapes(lineage, (island, _) => island > farthest)
  if nearest_open(onward.filter(escape => escape.has_settled)) is some(missed) {
    return "{island_name(missed.island)} came within range, but none of them found it in time."
  }

  // These would still have fed a flock when the last one starved.
  end = last_flock(lineage).until
  refuges =
    escapes(lineage, (island, food) => lineage.chain.volcanoes[island].height(end) >= food.lowest)
  if nearest_open(refuges.filter(escape => escape.has_settled)) is some(missed) {
    return "{came_in_range(missed)}, but they didn't find it in time."
  }

  if (nearest_open(onward) else nearest_open(refuges)) is some(untried) {
    return "{came_in_range(untried)}, but they were still settling in."
  }

  best = nearest(onward) else return "No younger island rose in time."
  if best.is_in_range {
    return "{came_in_range(best)}, but was too low to feed them."
  }

  "At best, {island_name(best.island)} lay across {best.strait_km.ceil().to_fixed(0)} km of sea, "
    + "and they could fly {best.range_km.floor().to_fixed(0)} km that way."
}

fn came_in_range(escape: Escape) -> Text {
  "{island_name(escape.island)} came within range of the {escape.food.bird}es"
}

fn nearest(among: [Escape]) -> Escape? {
  among.min_by(escape => escape.strait_km - escape.range_km)
}

fn nearest_open(among: [Escape]) -> Escape? {
  nearest(among.filter(escape => escape.is_in_range and escape.has_food))
}

// `would_help` is given an island, and the food of the flock that might fly there.
fn escapes(lineage: Lineage, would_help: fn(Size, Food) -> Bool) -> List<Escape> {
  chain = lineage.chain
  var found = List<Escape>()
  for flock in lineage.flocks {
    (from, food) = (chain.volcanoes[flock.island], lineage.food_of(flock))
    for tick in flock.from..flock.until {
      for island, to in chain.volcanoes {
        if not to.is_above_water(tick) or not would_help(island, food) { continue }
        found.push(Escape {
          island,
          food,
          strait_km: strait_km(from, to, tick),
          range_km: F64(range_between(chain.plate, from, to, tick)) / 1000.0,
          is_in_range: can_fly(chain.plate, from, to, tick),
          has_food: to.height(tick) >= food.lowest,
          has_settled: can_explore(flock, tick),
        })
      }
    }
  }

  found
}
