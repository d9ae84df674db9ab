// Things to try for, roughly from the easiest to the hardest.
import json { Json }
import ./census { Census }
import ./crossing { crossings }
import ./ending { all_gone_at }
import ./family { ancestry }
import ./lineage { Lineage }
import ./ticks { last_tick, per_million_years }

pub table Goal | title: Str  | task: Str {
  keep_up      | "Keep up"   | "Have finches alive at the end"
  high_life    | "High life" | "Evolve a sickle finch, above 3,200 m"
  shortcut     | "Shortcut"  | "Skip three islands in one flight"
  so_near      | "So near"   | "Lose them all, after 10 million years"
  dynasty      | "Dynasty"   | "Grow a line of descent ten species long"
  tailwind     | "Tailwind"  | "Keep up at 10 cm a year or faster"
  aviary       | "Aviary"    | "End with ten living species"
}

pub Goal is Json

pub fn is_met(goal: Goal, lineage: Lineage) -> Bool {
  living = Census.at(lineage, last_tick).living
  match goal {
    :keep_up => living > 0
    :high_life => lineage.species.any(species => species.food == :nectar)
    :shortcut => crossings(lineage, last_tick).any(flight => (flight.to - flight.from).abs() > 3)
    :so_near => all_gone_at(lineage) is some(tick) and tick >= 10 * per_million_years
    :dynasty => lineage.flocks.any(flock => ancestry(lineage, flock.species).size >= 10)
    :tailwind => living > 0 and lineage.chain.plate.shove.speed >= 100
    :aviary => living >= 10
  }
}
