import ./shove { Heading, Shove, Speed }

fn straight(speed: Speed, heading: Heading = 90) -> Chain {
  Chain(Plate(Shove { heading, speed, spin: 0 }))
}

fn average_gap_km(chain: Chain) -> F64 {
  count = chain.volcanoes.size
  chain.volcanoes[count - 1].place.km().length() / F64(count - 1)
}

// At 5 km a tick, less a little drag, the first island is 40 km off during the ninth tick.
test "the first island grows until it has left the hotspot" {
  first = straight(100).volcanoes[0]
  expect first == Volcano { place: Spot {}, born: -6, quiet: 9 }
  expect first.height(0) == 600 and first.peak() == 2100
}

test "slow travel makes a few tall islands, and fast travel makes low and scattered ones" {
  (slow, fast) = (straight(20), straight(120))
  expect slow.volcanoes.size <= 6 and slow.volcanoes[1].peak() > 3500
  expect fast.volcanoes.size >= 18 and fast.volcanoes[1..].all(volcano => volcano.peak() < 1600)
  expect average_gap_km(fast) > 90.0 and average_gap_km(slow) < 75.0
}

test "a slower shove never makes a lower first island" (speed: Speed, other: Speed) {
  expect straight(min(speed, other)).volcanoes[0].peak()
    >= straight(max(speed, other)).volcanoes[0].peak()
}

test "without spin, an older volcano is always farther from the hotspot" (
  speed: Speed,
  heading: Heading,
  tick: Tick,
) {
  chain = straight(speed, heading)
  pose = chain.plate.pose(F64(tick))
  distances = chain.volcanoes
    .filter(volcano => volcano.born <= tick)
    .map(volcano => pose.on_map(volcano.place.km()).length())
  for i in 1..distances.size { expect distances[i - 1] > distances[i] }
}

test "every shove makes from 4 to 26 volcanoes, and all but the last become islands" (
  shove: Shove,
) {
  volcanoes = Chain(Plate(shove)).volcanoes
  expect 4 <= volcanoes.size <= 26
  expect volcanoes.all(volcano => volcano.quiet == last_tick or volcano.peak() >= 600)
}

test "a plate that only circles over the hotspot still gets new volcanoes" {
  volcanoes = Chain(Plate(Shove { heading: 0, speed: 20, spin: -23 })).volcanoes
  expect volcanoes.size >= 4 and volcanoes.all(volcano => volcano.peak() < 5000)
}
