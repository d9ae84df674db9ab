import ../helpers { default_shove, doomed, slow_east }
import ./ecology { play_out }
import ./names { island_name, species_name }
import ./shove { Shove }

// The flights that set off in a tick.
fn flights_in(shove: Shove, tick: Tick) -> List<Text> {
  lineage = play_out(shove)
  crossings(lineage, tick).filter(flight => flight.tick == tick).map(flight => {
    way = "{island_name(flight.from)} to {island_name(flight.to)}"
    "{species_name(lineage, flight.species)}, {way}, lands at {flight.lands}"
  })
}

test "a flight is shown for 20 ticks" {
  expect flights_in(default_shove, 28) == ["Alba ground finch, Alba to Brisa, lands at 48"]
}

test "a flight lands once its flock sends out a flight, gives rise to a species or starves" {
  expect flights_in(default_shove, 66) == ["Alba cactus finch, Alba to Coral, lands at 79"]
  expect flights_in(default_shove, 79) == ["Alba cactus finch, Coral to Duna, lands at 93"]
  expect flights_in(default_shove, 226) == ["Garza cactus finch, Garza to Humo, lands at 236"]
  expect flights_in(default_shove, 300) == ["Humo ground finch, Kelp to Luna, lands at 308"]
  expect flights_in(doomed, 21) == ["Alba cactus finch, Alba to Brisa, lands at 33"]
}

test "the end of time doesn't hurry a flight" {
  flights = crossings(play_out(slow_east), last_tick)
  expect flights.filter(it => island_name(it.to) == "Faro").map(it => (Int(it.tick), it.lands))
    == [(387, 407), (391, 411), (391, 411)]
}

// Nothing else would land this flight before tick 140.
test "a flight lands before the island that it left sinks" {
  shove = Shove { heading: 70, speed: 109, spin: 1 }
  espuma = play_out(shove).chain.volcanoes[4]
  expect espuma.is_above_water(138) and espuma.has_sunk(139)
  expect flights_in(shove, 120) == ["Brisa ground finch, Espuma to Faro, lands at 138"]
}

// This follows each flock a tick at a time, by README.md's rule for when a flight lands.
test "every flight lasts until its first reason to land" (shove: Shove) {
  lineage = play_out(shove)
  var expected = List<(Int, Int)>()
  for id, flock in lineage.flocks {
    home = lineage.flocks[flock.source else continue].island
    if home == flock.island { continue }
    var tick: Int = flock.from
    while tick < flock.from + 20 {
      if tick < 400 and lineage.chain.volcanoes[home].has_sunk(tick + 1) { break }
      if tick <= 400 and not flock.is_alive(tick) { break }
      if lineage.flocks.any(heir => heir.source == id and heir.from == tick) { break }
      tick += 1
    }

    expected.push((flock.from, tick))
  }

  expect crossings(lineage, 400).map(flight => (Int(flight.tick), flight.lands)) == expected
}
