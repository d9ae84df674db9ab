import ./chain { Chain }
import ./plate { Plate }
import ./shove { Shove }

// At 6 km a tick, less a little drag, Alba is 35.9 km from the hotspot in tick 6, and 41.9 km in
// tick 7.
test "a volcano that has left the hotspot isn't said to be erupting" {
  alba = Chain(Plate(Shove { heading: 90, speed: 120, spin: 0 })).volcanoes[0]
  expect condition(alba, 6) == "It's erupting, and is 1,650 m high."
  expect condition(alba, 7) == "It has risen to 1,800 m."
}
