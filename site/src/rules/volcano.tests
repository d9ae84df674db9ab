const volcano = Volcano { place: Spot {}, born: 10, quiet: 26 }

test "a volcano rises from the seafloor, and comes out of the water after four ticks" {
  expect [0, 10, 11, 14, 15, 26].map(tick => volcano.height(tick))
    == [-3000, -3000, -2250, 0, 300, 2250]
  expect not volcano.is_above_water(14) and not volcano.has_sunk(14)
}

test "an island loses 300 m in a million years, and a third of that once it has drowned" {
  expect [46, 175, 176, 196].map(tick => volcano.height(tick)) == [1950, 15, 0, -100]
  expect volcano.is_above_water(175) and volcano.has_sunk(176)
}

expect [-50, 1000, 4500].map(shore_radius) == [0, 13_000, 30_000]
