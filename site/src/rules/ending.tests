import ./ecology { play_out }
import ./shove { Shove }

test "the finches are gone from just the tick that's given, and the story can be told" (
  shove: Shove,
) {
  lineage = play_out(shove)
  if all_gone_at(lineage) is some(tick) {
    expect Census.at(lineage, tick - 1).living > 0 and Census.at(lineage, tick).living == 0
    expect extinction_story(lineage).contains("at {in_words(tick)} million years")
  } else {
    expect Census.at(lineage, last_tick).living > 0
  }
}

// Brisa first feeds finches in tick 17, when it's 300 m high and Alba is 1,650 m. Two ticks later
// they're 900 m and 1,620 m, so 72.1 km between summits leave 42.5 km of sea.
test "a story doesn't blame the distance if an island was in range" {
  expect extinction_story(play_out(Shove { heading: 270, speed: 120, spin: 0 }))
    == "The last of them starved as Alba wore away, at 5.9 million years. "
      + "Brisa came within range, but none of them found it in time."
}

// When Duna peaks, it's 78.4 km upwind of Coral, and their shores take up 15.5 and 13.6 km of that.
test "a story gives the narrowest strait that was too wide" {
  expect extinction_story(play_out(Shove { heading: 270, speed: 90, spin: 0 }))
    .ends_with("At best, Duna lay across 50 km of sea, and they could fly 45 km that way.")
}

// Only cactus finches ever reached Faro. It's 450 m high when they're gone, which is enough for the
// ground finches on Espuma, and in tick 141 it's 85.8 km from those, who can fly 86.7 km that way.
test "a story doesn't blame the distance if an older island would have saved them" {
  expect extinction_story(play_out(Shove { heading: 0, speed: 100, spin: 10 }))
    .ends_with("Faro came within range of the ground finches, but they didn't find it in time.")
}

// In tick 32 the cactus finches on Brisa are 67.1 km from Coral, and can fly 67.8 km that way. But
// Coral is only 300 m high.
test "a story doesn't call an island out of range if it was only too low" {
  expect extinction_story(play_out(Shove { heading: 345, speed: 112, spin: 30 }))
    .ends_with("Coral came within range of the cactus finches, but was too low to feed them.")
}

test "a story doesn't blame finches that were still settling in" {
  expect extinction_story(play_out(Shove { heading: 90, speed: 120, spin: 20 }))
    .ends_with("Faro came within range of the ground finches, but they were still settling in.")
  expect extinction_story(play_out(Shove { heading: 303, speed: 89, spin: 4 }))
    .ends_with("Espuma came within range of the ground finches, but they were still settling in.")
}

// Humo is younger, but only a flock that was settling had it in range.
test "a story names an island that settled finches missed, before one that they couldn't try" {
  expect extinction_story(play_out(Shove { heading: 5, speed: 88, spin: -22 }))
    .ends_with("Faro came within range of the ground finches, but they didn't find it in time.")
}

test "a story of one surviving species speaks of one island" {
  expect survival_story(play_out(Shove { heading: 131, speed: 96, spin: -2 }))
    == "One flock became 23 species, with 1 still living on 1 island. The tallest peak reached 2,100 m."
}
