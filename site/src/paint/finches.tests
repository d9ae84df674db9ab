import test_tabs { BrowserTab, TestColor, css, wait }
import ../helpers {
  close_up, color, default_shove, doomed, is_land, is_near, on_screen, open_shoved, scene_through,
  slow_east, wind_to,
}
import ../rules/ecology
import ../rules/food { Food }
import ../rules/shove { Shove }
import ../rules/ticks

with test_tabs

// That flight is from tick 40 to tick 52, when its flock sends one on to Duna.
test "a finch in its species' color is halfway from Brisa to Coral six ticks after it set off" {
  tab = open_shoved(doomed)
  wind_to(tab, 46)

  // The route bows to the south, by a fifth of its length.
  halfway = on_screen(tab, 46, 115.7 - 2.6, -2.5 + 17.6)
  expect color(tab, halfway) == TestColor { r: 247, g: 206, b: 110, a: 255 }
  wind_to(tab, 39)
  expect not is_land(color(tab, on_screen(tab, 39, 115.7 - 2.6, -2.5 + 17.6)))
}

// A quarter of the way along, and three quarters, the route has bowed by 0.15 of its length.
test "a flight goes from the old home to the new, and its route isn't drawn ahead of it" {
  tab = open_shoved(doomed)
  wind_to(tab, 43)
  expect is_founder(color(tab, on_screen(tab, 43, 93.7 - 2.0, -5.8 + 13.2)))
  expect color(tab, on_screen(tab, 43, 137.8 - 2.0, 0.8 + 13.2)).r < 80
}

const cactus_finch = TestColor { r: 110, g: 247, b: 245 }
const brisa_finch = TestColor { r: 247, g: 110, b: 208 }

// The brightest pixel where a route from Alba to Brisa is at its middle. It bows to the south by
// this share of its length.
fn middle_of_route(tab: BrowserTab, tick: Int, bow: F64) -> TestColor {
  middle = on_screen(tab, tick, 35.8 + 9.0 * bow, -4.5 + 71.6 * bow)
  seen = [-1.0, 0.0, 1.0].map(y => color(tab, middle + Vector { y }))
  seen.max_by(pixel => pixel.g) else panic("there are three")
}

// The cactus finches set off in tick 21, and the founders in tick 30. Both islands have sunk by
// tick 130.
test "each route is in the color of the species that flew it, and stays on the map" {
  tab = open_shoved(doomed)
  wind_to(tab, 27)
  expect is_near(middle_of_route(tab, 27, 0.3125), cactus_finch)
  expect middle_of_route(tab, 27, 0.2).g < 100
  for tick in [39, 130] {
    wind_to(tab, tick)
    (gold, cyan) = (middle_of_route(tab, tick, 0.2), middle_of_route(tab, tick, 0.3125))
    expect gold.r > 80 and gold.r > gold.b - 10
    expect cyan.g > 100 and cyan.b > cyan.r + 60
  }
}

// The pixels on a circle just off an island's shore.
fn off_shore(tab: BrowserTab, tick: Int, west: F64, south: F64, shore_km: F64) -> List<TestColor> {
  wind_to(tab, tick)
  summit = on_screen(tab, tick, west, south)
  radius = shore_km * close_up(tab, doomed, tick).zoom + 6.0
  List.filled_by(60, step => color(tab, summit + Vector.toward(F64(step) * 6.0, radius)))
}

fn is_founder(seen: TestColor) -> Bool { seen.r > 225 and 185 < seen.g < 215 and seen.b < 125 }

// Whether a bird in the founders' color is anywhere just off Coral's shore.
fn has_founders(tab: BrowserTab, tick: Int, shore_km: F64) -> Bool {
  off_shore(tab, tick, 159.8, 4.0, shore_km).any(is_founder)
}

test "a flock wheels round its island only while it lives there" {
  tab = open_shoved(doomed)
  expect not has_founders(tab, 39, 11.8)
  expect has_founders(tab, 60, 9.6)
  expect not has_founders(tab, 86, 2.3)
}

test "a flock doesn't wheel round its new island until it has flown there" {
  tab = open_shoved(doomed)
  expect not has_founders(tab, 44, 11.3) and not has_founders(tab, 48, 10.8)
  expect has_founders(tab, 52, 10.4)
}

test "a flock that becomes a new species takes that one's color" {
  tab = open_shoved(doomed)
  before = off_shore(tab, 57, 71.6, -9.0, 6.3)
  expect before.any(is_founder) and not before.any(seen => is_near(seen, brisa_finch))
  after = off_shore(tab, 58, 71.6, -9.0, 6.0)
  expect after.any(seen => is_near(seen, brisa_finch)) and not after.any(is_founder)
}

// A shove's map in a tick, with nothing moving, and the crossings that are on it.
data Still { tab: BrowserTab, scene: Scene, lineage: Lineage, flown: List<Crossing> }

fn open_still(made: Shove, tick: ticks.Tick) -> Still {
  tab = open_shoved(made)
  tab.set_reduced_motion(true)
  still_at(tab, made, tick)
}

fn still_at(tab: BrowserTab, made: Shove, tick: ticks.Tick) -> Still {
  wind_to(tab, tick)
  lineage = ecology.play_out(made)
  if tick == 400 {
    tab.click("Close up")
    wait(1s)
  }

  scene = scene_through(tab, close_up(tab, made, tick), made, tick)
  Still { tab, scene, lineage, flown: crossings(lineage, tick) }
}

fn Still.wind_to(edit self, tick: ticks.Tick) {
  self = still_at(@tab, @lineage.chain.plate.shove, tick)
}

fn Still.flight(self, tick: Int) -> Crossing {
  @flown.first_where(it => it.tick == tick) else panic("nothing flew then")
}

fn Still.choose(self, name: Str) {
  @tab.click(css(".tree button", showing: name))
  wait(1s)
}

// The pixels on a line across a route. The line is this share of the way along, and then so many
// pixels straight ahead.
fn Still.across(self, flight: Crossing, share: F64, ahead: F64 = 0.0) -> List<TestColor> {
  at = along(@scene, @lineage, flight, share)
  bearing = (along(@scene, @lineage, flight, share + 0.001) - at).bearing()
  List.filled_by(
    17,
    step => color(@tab, at + Vector { x: F64(step - 8), y: -ahead }.turned(bearing)),
  )
}

fn width_of(line: [TestColor], wanted: TestColor) -> Int {
  line.count(seen => is_near(seen, wanted))
}

fn brightness(line: [TestColor]) -> Int { line.sum(seen => seen.g) }

// The Alba cactus finch flew in ticks 63, 66, 79, 110 and 123, and the Faro cactus finch in 151.
test "a chosen species' journey is bold, its own routes stay as they were, and the rest fade" {
  still = open_still(default_shove, 170)
  journey = [66, 110, 123].map(tick => still.flight(tick))
  (others, own) = ([63, 79].map(tick => still.flight(tick)), still.flight(151))
  before = others.map(flight => brightness(still.across(flight, 0.5)))
  own_before = still.across(own, 0.5)
  expect journey.all(flight => width_of(still.across(flight, 0.4), cactus_finch) < 2)

  still.choose("Faro cactus finch")
  expect journey.all(flight => width_of(still.across(flight, 0.4), cactus_finch) >= 2)
  for at, flight in others {
    expect brightness(still.across(flight, 0.5)) < before[at] - 25
  }

  expect still.across(own, 0.5)[6..11] == own_before[6..11]

  still.choose("Faro cactus finch")
  expect others.map(flight => brightness(still.across(flight, 0.5))) == before
}

// An arrowhead is wide at its back, and no wider than its route at its tip.
test "each flight has an arrowhead that points its way, in the color of the species that flew it" {
  still = open_still(slow_east, 200)
  still.choose("Alba warbler finch")

  // The founders flew from Alba to Brisa, and the second species flew back.
  for (tick, plumage) in [(78, TestColor { r: 247, g: 206, b: 110 }), (138, cactus_finch)] {
    flight = still.flight(tick)
    widths = [-4.0, 6.0].map(ahead => width_of(still.across(flight, 0.6, ahead: ahead), plumage))
    expect widths[0] >= 9 and 2 <= widths[1] <= 5
  }
}

// A bird is solid, where a route lets a little of the sea through.
fn is_bird(seen: TestColor) -> Bool { [seen.r, seen.g, seen.b].sorted() is [110, _, 247] }

// Whether a bird is this share of the way along a route, with a wing out on each side of it.
fn Still.has_flier(self, flight: Crossing, share: F64) -> Bool {
  at = along(@scene, @lineage, flight, share)
  bearing = (along(@scene, @lineage, flight, share + 0.02) - at).bearing()
  [-6.0, 0.0, 6.0].all(x => is_bird(color(@tab, at + Vector { x, y: -1.0 }.turned(bearing))))
}

// Whether a route's line has been drawn as far as this.
fn Still.has_line(self, flight: Crossing, share: F64) -> Bool {
  shades = @across(flight, share).map(seen => seen.r + seen.g + seen.b)
  shades[7..10].any(shade => shade > max(shades[4], shades[12]) + 40)
}

// Whether the outer bird of an island's flock is in its place. Each food has its own.
fn Still.wheels(self, island: Size, food: Food) -> Bool {
  volcano = @lineage.chain.volcanoes[island]
  wingspan = (3.0 + 3.0 * @scene.camera.zoom).clamp(4.5, 11.0)
  bearing = 72.0 * F64(Int(food)) + 360.0 * scatter(island, 0) - 28.0
  out = Vector.toward(bearing, @scene.shore_pixels(volcano) + 1.7 * wingspan)
  is_bird(color(@tab, @scene.summit(volcano) + out))
}

const brisa = 1
const coral = 2
const duna = 3
const faro = 5
const humo = 7

test "a bird flies for 20 ticks, with its line behind it, and then its flock wheels" {
  var still = open_still(default_shove, 38)
  flight = still.flight(28)
  expect still.has_flier(flight, 0.5) and not still.wheels(brisa, :seeds)
  expect still.has_line(flight, 0.3) and not still.has_line(flight, 0.65)
  still.wind_to(47)
  expect still.has_flier(flight, 0.95) and not still.wheels(brisa, :seeds)
  still.wind_to(48)
  expect not still.has_flier(flight, 1.0) and still.wheels(brisa, :seeds)
}

test "a bird lands as its flock sends a flight on, and that one as a species arises from it" {
  var still = open_still(default_shove, 78)
  expect still.has_flier(still.flight(66), 12.0 / 13.0) and not still.wheels(coral, :cactus)
  still.wind_to(79)
  expect still.has_flier(still.flight(79), 0.0) and still.wheels(coral, :cactus)
  still.wind_to(86)
  expect still.has_flier(still.flight(79), 0.5)
  still.wind_to(92)
  expect not still.wheels(duna, :cactus)
  still.wind_to(93)
  expect not still.has_flier(still.flight(79), 1.0) and still.wheels(duna, :cactus)
}

test "a flock and the species that arises from it start to wheel together" {
  var still = open_still(default_shove, 231)
  expect still.has_flier(still.flight(226), 0.5)
  still.wind_to(235)
  expect not still.wheels(humo, :cactus) and not still.wheels(humo, :insects)
  still.wind_to(236)
  expect still.wheels(humo, :cactus) and still.wheels(humo, :insects)
}

test "a bird whose flock starves flies its whole route first, and is then gone" {
  var still = open_still(doomed, 27)
  flight = still.flight(21)
  expect still.has_flier(flight, 0.5) and not still.has_line(flight, 0.7)
  still.wind_to(32)
  expect still.has_flier(flight, 11.0 / 12.0)
  still.wind_to(33)
  expect still.has_line(flight, 0.7) and still.has_line(flight, 0.96)
  expect not still.has_flier(flight, 1.0) and not still.wheels(brisa, :cactus)
}

// Whether a wing of this color reaches out anywhere beside a route that runs south.
fn Still.has_wing_beside(self, flight: Crossing, plumage: TestColor) -> Bool {
  List
    .filled_by(33, step => along(@scene, @lineage, flight, F64(step) / 32.0) + Vector { x: 5.0 })
    .any(at => is_near(color(@tab, at), plumage))
}

// The last flight is the third species', from Duna to Espuma in tick 137. That flock starves in
// tick 143, and no finch is left.
test "no bird is still flying once the finches are gone" {
  var still = open_still(Shove { heading: 75, speed: 92, spin: -15 }, 140)
  flight = still.flight(137)
  expect still.has_wing_beside(flight, brisa_finch)
  still.wind_to(143)
  expect not still.has_wing_beside(flight, brisa_finch)
  expect still.tab.is_visible("The finches are gone")
}

test "the flights that are in the air at the end are drawn as finished" {
  var still = open_still(slow_east, 399)
  flights = still.flown.filter(flight => flight.to == faro)
  foods = flights.map(flight => still.lineage.species[flight.species].food)
  shares = [0.6, 0.4, 0.4]
  expect flights.map(flight => Int(flight.tick)) == [387, 391, 391]
  for at, flight in flights {
    expect still.has_flier(flight, shares[at]) and not still.wheels(faro, foods[at])
    expect not still.has_line(flight, 0.85)
  }

  still.wind_to(400)
  for at, flight in flights {
    expect not still.has_flier(flight, shares[at] + 0.05) and still.wheels(faro, foods[at])
    expect still.has_line(flight, 0.85)
  }
}
