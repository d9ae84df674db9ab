import ./plate { Plate }
import ./shove { Shove }

// At tick 40, the first two islands are over 1,400 m high, and the third isn't yet above water.
fn lineage_at(tick: Tick, heading: Int = 90, speed: Int = 70) -> Lineage {
  var lineage = Lineage(Chain(Plate(Shove { heading, speed, spin: 0 })))
  while lineage.now < tick { lineage.pass_tick() }
  lineage
}

// The first island stops at 2,370 m in tick 12, and is down to 150 m 148 ticks later.
test "the founders live until their island is too low to feed them" {
  lineage = lineage_at(0)
  expect (lineage.chain.volcanoes[0].quiet, lineage.chain.volcanoes[0].peak()) == (12, 2370)
  expect lineage.flocks == [Flock { species: 0, island: 0, from: 0, until: 161, source: none }]
}

test "a flock crosses to an island with room, but not twice, and not to one that's under water" {
  var lineage = lineage_at(40)
  expect not lineage.cross(0, 2) and not lineage.cross(0, 0)
  expect lineage.cross(0, 1)
  expect lineage.flocks[1] is Flock { species: 0, island: 1, from: 40, source: some(0), .. }
  expect not lineage.cross(0, 1)
}

fn reaches_third_island(heading: Int) -> Bool {
  var lineage = lineage_at(50, heading: heading, speed: 100)
  expect lineage.cross(0, 1)
  lineage.pass_tick()
  lineage.cross(1, 2)
}

test "a strait that's crossed with the wind can be too wide against it" {
  expect reaches_third_island(90) and not reaches_third_island(270)
}

test "birds that have just landed can't fly on until the next tick" {
  var lineage = lineage_at(60)
  expect lineage.cross(0, 1) and not lineage.cross(1, 2)
  lineage.pass_tick()
  expect lineage.cross(1, 2)
}

test "a flock that takes up a new food makes a second species beside it" {
  var lineage = lineage_at(40)
  expect not lineage.branch(0, :nectar)
  expect lineage.branch(0, :cactus) and not lineage.branch(0, :cactus)
  expect lineage.species[1] == Species { parent: 0, origin: 0, born: 40, food: :cactus }
  expect lineage.flocks.map(flock => flock.is_alive(40)) == [true, true]
}

test "a flock that drifts apart from its kin becomes the new species itself" {
  var lineage = lineage_at(40)
  expect lineage.cross(0, 1)
  lineage.pass_tick()
  expect lineage.branch(1, :seeds) and not lineage.branch(1, :seeds)
  expect lineage.species[1] == Species { parent: 0, origin: 1, born: 41, food: :seeds }
  expect lineage.flocks.map(flock => flock.is_alive(41)) == [true, false, true]
}

// The founders have a second flock on Coral, in tick 260. That's 28 km from Alba, just under 18
// from Brisa, and 9 from Duna.
fn curled_lineage() -> Lineage {
  var lineage = Lineage(Chain(Plate(Shove { heading: 270, speed: 20, spin: 30 })))
  while lineage.now < 259 { lineage.pass_tick() }
  expect lineage.cross(0, 2)
  lineage.pass_tick()
  lineage
}

test "kin that set off for an island within 18 km stop a split, unless it's for a new food" {
  var lineage = curled_lineage()
  expect lineage.cross(0, each(1, 3))
  expect not lineage.branch(1, :seeds) and lineage.branch(1, :cactus)
}

test "a split with no new food stops a flight to within 18 km of it, for that tick alone" {
  var lineage = curled_lineage()
  island = each(1, 3)
  expect lineage.branch(1, :seeds) and not lineage.cross(0, island)
  lineage.pass_tick()
  expect lineage.cross(0, island)
}

test "a split for a new food stops no flight" {
  var lineage = curled_lineage()
  expect lineage.branch(1, :cactus) and lineage.cross(0, 3)
}

test "a flock that has died out has no offshoots" {
  var lineage = lineage_at(161)
  expect not lineage.branch(0, :seeds) and not lineage.cross(0, 1)
}
