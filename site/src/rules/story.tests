import codec
import sha256 { sha256 }
import ../helpers { doomed }
import ./census { Census }
import ./ecology { play_out }
import ./shove { Shove }

fn told_in(shove: Shove, tick: Tick) -> List<Text> {
  lineage = play_out(shove)
  entries(lineage, 400)
    .filter(entry => entry.tick == tick)
    .map(entry => sentence(lineage, entry.event))
}

test "within a tick, entries go by their kind, and then alphabetically" {
  expect told_in(Shove { heading: 140, speed: 95, spin: -10 }, 149) == [
    "Iris rises from the sea.",
    "The Faro cactus finch flies from Garza to Humo, across 77 km of sea.",
    "The Humo ground finch flies from Humo to Iris, across 60 km of sea.",
    "Alba sinks.",
  ]
}

test "a flight between islands that have grown together crosses no sea" {
  expect told_in(Shove { heading: 270, speed: 20, spin: 30 }, 239)
    .has("The Alba cactus finch flies from Alba to Duna, where their shores meet.")
}

test "a strait of a whole number of kilometers isn't rounded up to the next" {
  expect told_in(Shove { heading: 125, speed: 34, spin: -1 }, 170)
    .has("The Coral ground finch flies from Duna to Espuma, across 44 km of sea.")
  expect told_in(Shove { heading: 300, speed: 62, spin: 29 }, 301)
    .has("The Kelp cactus finch flies from Kelp to Luna, across 31 km of sea.")
}

// helpers.tests has this history's ticks.
test "a species dies out in its first tick with no flock, and an island sinks in its first wet one" {
  expect told_in(doomed, 70) == ["The Brisa ground finch dies out."]
  expect told_in(doomed, 79) == ["Brisa sinks."]
}

// How many entries come before a tick, and the start of their hash.
fn told_before(shove: Shove, tick: Tick) -> (Int, Text) {
  lineage = play_out(shove)
  lines = entries(lineage, tick - 1).map(entry => "{entry.tick} {sentence(lineage, entry.event)}")
  (lines.size, codec.hex(sha256(lines.join("\n"))[..4]))
}

// In each, the parent's flock on Duna would set off for Faro, which is within 18 km of Coral.
test "a split and a flight to the land next to it don't share a tick" {
  (shove, tick, bird, before) = each(
    (Shove { heading: 176, speed: 24, spin: 28 }, Tick(355), "ground finch", (34, "cdc570c5")),
    (Shove { heading: 238, speed: 22, spin: -30 }, Tick(391), "cactus finch", (35, "fa9ee60c")),
  )
  expect told_before(shove, tick) == before
  expect told_in(shove, tick) == ["The Coral {bird} arises from the Alba {bird}."]
}

test "a split and a flight to an island 23 km from it do share a tick" {
  shove = Shove { heading: 89, speed: 54, spin: -6 }
  expect told_in(shove, 85) == [
    "The Alba cactus finch flies from Brisa to Duna, across 89 km of sea.",
    "The Coral cactus finch arises from the Alba cactus finch.",
  ]
  lineage = play_out(shove)
  expect (entries(lineage, 400).size, lineage.species.size) == (108, 30)
}

const verbs = ["lives on", "rises from the sea", "flies", " arises", "dies out", "sinks"]

// This reads only the sentences, and takes its figures from the tally.
test "the story agrees with the tally, repeats nothing and is in order" (shove: Shove, tick: Tick) {
  lineage = play_out(shove)
  story = entries(lineage, tick)
  expect story == entries(lineage, 400).filter(entry => entry.tick <= tick)

  lines = story.map(entry => {
    words = sentence(lineage, entry.event)
    (entry.tick, verbs.find_where(verb => words.contains(verb)) else panic("{words}"), words)
  })

  for at in 1..lines.size { expect lines[at - 1] < lines[at] }
  tally = Census.at(lineage, tick)
  expect List.filled_by(verbs.size, kind => lines.count(line => line.1 == kind)) == [
    1, tally.islands + tally.sunk - 1, tally.crossings, tally.living + tally.extinct - 1,
    tally.extinct, tally.sunk,
  ]
}
