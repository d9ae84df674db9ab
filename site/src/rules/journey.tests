import ../helpers { default_shove, slow_east, species_named }
import ./ecology { play_out }
import ./family { ancestry }
import ./names { island_name, species_name }
import ./shove { Shove }

fn journey_of(shove: Shove, name: Str) -> List<Text> {
  lineage = play_out(shove)
  flights(lineage, species_named(lineage, name)).map(flight => {
    way = "{island_name(flight.from)} to {island_name(flight.to)}"
    "{flight.tick}: {species_name(lineage, flight.species)}, {way}"
  })
}

// The Alba cactus finch also flew to Brisa in tick 63, and to Duna in tick 79.
test "a journey leaves out the flights of its parent species' other flocks" {
  expect journey_of(default_shove, "Faro cactus finch") == [
    "66: Alba cactus finch, Alba to Coral",
    "110: Alba cactus finch, Coral to Espuma",
    "123: Alba cactus finch, Espuma to Faro",
  ]
  expect journey_of(default_shove, "Alba cactus finch").is_empty()
  expect journey_of(default_shove, "Alba ground finch").is_empty()
}

test "a journey can come back to where it began" {
  expect journey_of(slow_east, "Alba warbler finch")
    == ["78: Alba ground finch, Alba to Brisa", "138: Brisa cactus finch, Brisa to Alba"]
  expect journey_of(slow_east, "Brisa parrot finch").size == 1
}

// This goes forward in time, and hands each flock the flights of the one that it came from.
test "every journey is the one that its first flock inherited" (shove: Shove) {
  lineage = play_out(shove)
  var inherited: List<List<(Size, Size, Int)>> = [[]]
  for flock in lineage.flocks[1..] {
    source = flock.source else panic("only the founders have no source")
    var own = copy inherited[source]
    if flock.species == lineage.flocks[source].species {
      own.push((flock.species, flock.island, flock.from))
    } else {
      journey = flights(lineage, flock.species)
      expect journey.map(flight => (flight.species, flight.to, Int(flight.tick))) == own
      expect journey.all(flight => ancestry(lineage, flock.species)[1..].has(flight.species))
    }

    inherited.push(own)
  }
}
