import ./chain { Chain }
import ./plate { Plate }
import ./shove { Shove }
import ./spot { Spot }

// At 6 km a tick, less a little drag, Alba is 35.9 km from the hotspot in tick 6, and 41.9 km in
// tick 7.
test "a volcano that has left the hotspot isn't said to be erupting" {
  alba = Chain(Plate(Shove { heading: 90, speed: 120, spin: 0 })).volcanoes[0]
  expect condition(alba, 6) == "It's erupting, and is 1,650 m high."
  expect condition(alba, 7) == "It has risen to 1,800 m."
}

test "a volcano is said to erupt just while it's growing, and only over the hotspot" (
  shove: Shove,
) {
  chain = Chain(Plate(shove))
  for volcano in chain.volcanoes {
    for tick in max(volcano.born, 0)..=400 {
      is_said = condition(volcano, tick).contains("erupting")
      if tick < 400 {
        expect is_said == (volcano.height(tick + 1) > volcano.height(tick))
      }

      if is_said {
        expect chain.plate.pose(F64(tick)).on_map(volcano.place.km()).length() < 40.001
      }
    }
  }
}

test "a volcano that the end cuts short isn't said to have sunk" {
  expect condition(Volcano { place: Spot {}, born: 398, quiet: 400 }, 400)
    == "It's still 1,500 m under water."
}
