import ./ticks { Tick }

fn survivors(shove: Shove) -> Int { play_out(shove).flocks.count(flock => flock.is_alive(400)) }

test "the same shove always ends alike" (shove: Shove) {
  expect play_out(shove).flocks == play_out(shove).flocks
}

test "a moderate shove lets the finches keep up with the hotspot, whichever way it goes" {
  (heading, speed) = (each(0, 90, 180, 270), each(20, 40, 60))
  expect survivors(Shove { heading, speed, spin: 0 }) >= 4
}

test "a fast shove strands them, unless they have the wind behind them" {
  expect survivors(Shove { heading: 90, speed: 90, spin: 0 }) > 0
  expect survivors(Shove { heading: 270, speed: 90, spin: 0 }) == 0
  expect survivors(Shove { heading: 90, speed: 120, spin: 0 }) == 0
}

// This measures each crossing afresh, on the map and in floats.
test "each crossing is between dry islands, and within range for the wind" (shove: Shove) {
  lineage = play_out(shove)
  for flock in lineage.flocks {
    source = lineage.flocks[flock.source else continue]
    if source.island == flock.island { continue }
    (from, to) = (lineage.chain.volcanoes[source.island], lineage.chain.volcanoes[flock.island])
    (from_height, to_height) = (from.height(flock.from), to.height(flock.from))
    expect from_height >= 150 and to_height >= 150

    pose = lineage.chain.plate.pose(F64(flock.from))
    step = pose.on_map(to.place.km()) - pose.on_map(from.place.km())
    water = step.length() - shore_km(from_height) - shore_km(to_height)
    expect water <= 70.0 - 25.0 * step.x / step.length() + 0.001
  }
}

fn shore_km(height: Int) -> F64 {
  meters = F64(height)
  if height < 500 { return meters * 0.019 }
  if height < 2000 { 6.0 + meters * 0.007 } else { 12.0 + meters * 0.004 }
}

test "each flock has its food, and no other flock eats it there" (shove: Shove, tick: Tick) {
  lineage = play_out(shove)
  var taken = Set<(Int, Food)>()
  for flock in lineage.flocks.filter(flock => flock.is_alive(tick)) {
    food = lineage.food_of(flock)
    expect lineage.chain.volcanoes[flock.island].height(tick) >= food.lowest
    expect not taken.has((flock.island, food))
    taken.add((flock.island, food))
  }
}
