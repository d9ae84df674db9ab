import ./shove { Shove }
import ./spot { Coordinate, Spot }

const steady = Plate(Shove { heading: 0, speed: 50, spin: 0 })

// At tick 200 this is 300 m high, and its shore is 5.7 km from its summit.
fn islet(x: Coordinate) -> Volcano { Volcano { place: Spot { x }, born: 195, quiet: 200 } }

expect [270.0, 0.0, 90.0, 180.0].map(range_toward) == [95_000, 70_000, 45_000, 70_000]

test "a finch flies 45 km into the wind and 95 km with it, from shore to shore" {
  expect can_fly(steady, islet(0), islet(56_400), 200)
  expect not can_fly(steady, islet(0), islet(56_401), 200)
  expect can_fly(steady, islet(106_400), islet(0), 200)
  expect not can_fly(steady, islet(106_401), islet(0), 200)
  expect strait_km(islet(0), islet(56_400), 200).is_near(45.0, 1e-9)
}

test "the wind doesn't turn with the plate" {
  // By tick 200 this has made a quarter turn clockwise, so the plate's south faces west.
  turning = Plate(Shove { heading: 0, speed: 50, spin: 9 })
  southern = Volcano { ..islet(0), place: Spot { y: 100_000 } }
  expect range_between(turning, islet(0), southern, 200) == 95_000
  expect range_between(turning, southern, islet(0), 200) == 45_000
}

test "no finch flies to or from a volcano that hasn't surfaced, or has sunk" {
  later = Volcano { place: Spot { x: 20_000 }, born: 214, quiet: 230 }
  expect [218, 219, 220].map(tick => can_fly(steady, islet(0), later, tick)) == [false, true, false]
  expect [218, 219, 220].map(tick => can_fly(steady, later, islet(0), tick)) == [false, true, false]
}
