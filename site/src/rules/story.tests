import ./census { Census }
import ./ecology { play_out }
import ./shove { Shove }

fn told_in(shove: Shove, tick: Tick) -> List<Text> {
  lineage = play_out(shove)
  entries(lineage, 400)
    .filter(entry => entry.tick == tick)
    .map(entry => sentence(lineage, entry.event))
}

test "within a tick, entries go by their kind, and then alphabetically" {
  expect told_in(Shove { heading: 140, speed: 95, spin: -10 }, 149) == [
    "Iris rises from the sea.",
    "The Faro cactus finch flies from Garza to Humo, across 77 km of sea.",
    "The Humo ground finch flies from Humo to Iris, across 60 km of sea.",
    "Alba sinks.",
  ]
}

test "a flight between islands that have grown together crosses no sea" {
  expect told_in(Shove { heading: 270, speed: 20, spin: 30 }, 239)
    .has("The Alba cactus finch flies from Alba to Duna, where their shores meet.")
}

test "a strait of a whole number of kilometers isn't rounded up to the next" {
  expect told_in(Shove { heading: 125, speed: 34, spin: -1 }, 170)
    .has("The Coral ground finch flies from Duna to Espuma, across 44 km of sea.")
  expect told_in(Shove { heading: 300, speed: 62, spin: 29 }, 301)
    .has("The Kelp cactus finch flies from Kelp to Luna, across 31 km of sea.")
}

// helpers.tests has this history's ticks.
test "a species dies out in its first tick with no flock, and an island sinks in its first wet one" {
  doomed = Shove { heading: 90, speed: 120, spin: 0 }
  expect told_in(doomed, 70) == ["The Brisa ground finch dies out."]
  expect told_in(doomed, 79) == ["Brisa sinks."]
}

const verbs = ["lives on", "rises from the sea", "flies", " arises", "dies out", "sinks"]

// This reads only the sentences, and takes its figures from the tally.
test "the story agrees with the tally, repeats nothing and is in order" (shove: Shove, tick: Tick) {
  lineage = play_out(shove)
  story = entries(lineage, tick)
  expect story == entries(lineage, 400).filter(entry => entry.tick <= tick)

  lines = story.map(entry => {
    words = sentence(lineage, entry.event)
    (entry.tick, verbs.find_where(verb => words.contains(verb)) else panic("{words}"), words)
  })

  for at in 1..lines.size { expect lines[at - 1] < lines[at] }
  tally = Census.at(lineage, tick)
  expect List.filled_by(verbs.size, kind => lines.count(line => line.1 == kind)) == [
    1, tally.islands + tally.sunk - 1, tally.crossings, tally.living + tally.extinct - 1,
    tally.extinct, tally.sunk,
  ]
}
