import test_tabs { BrowserTab, TestColor, css, wait }
import ../helpers {
  close_up, color, default_shove, doomed, is_land, is_near, map_size, on_screen, open_doomed,
  open_page, open_shoved, scene_through, wind_to,
}
import ../rules/ecology
import ../rules/shove { Shove }
import ../rules/ticks

with test_tabs

test "a finch in its species' color is halfway from Brisa to Coral four ticks after it set off" {
  tab = open_doomed()
  wind_to(tab, 44)

  // The route bows to the south, by a fifth of its length.
  halfway = on_screen(tab, 44, 115.7 - 2.6, -2.5 + 17.6)
  expect color(tab, halfway) == TestColor { r: 247, g: 206, b: 110, a: 255 }
  wind_to(tab, 39)
  expect not is_land(color(tab, on_screen(tab, 39, 115.7 - 2.6, -2.5 + 17.6)))
}

// A quarter of the way along, and three quarters, the route has bowed by 0.15 of its length.
test "a flight goes from the old home to the new, and its route isn't drawn ahead of it" {
  tab = open_doomed()
  wind_to(tab, 42)
  expect is_founder(color(tab, on_screen(tab, 42, 93.7 - 2.0, -5.8 + 13.2)))
  expect color(tab, on_screen(tab, 42, 137.8 - 2.0, 0.8 + 13.2)).r < 80
}

const cactus_finch = TestColor { r: 110, g: 247, b: 245 }
const brisa_finch = TestColor { r: 247, g: 110, b: 208 }

// The brightest pixel where a route from Alba to Brisa is at its middle. It bows to the south by
// this share of its length.
fn middle_of_route(tab: BrowserTab, tick: Int, bow: F64) -> TestColor {
  middle = on_screen(tab, tick, 35.8 + 9.0 * bow, -4.5 + 71.6 * bow)
  seen = [-1.0, 0.0, 1.0].map(y => color(tab, middle + Vector { y }))
  seen.max_by(pixel => pixel.g) else panic("there are three")
}

// The cactus finches set off in tick 21, and the founders in tick 30. Both islands have sunk by
// tick 130.
test "each route is in the color of the species that flew it, and stays on the map" {
  tab = open_doomed()
  wind_to(tab, 25)
  expect is_near(middle_of_route(tab, 25, 0.3125), cactus_finch)
  expect middle_of_route(tab, 25, 0.2).g < 100
  for tick in [39, 130] {
    wind_to(tab, tick)
    (gold, cyan) = (middle_of_route(tab, tick, 0.2), middle_of_route(tab, tick, 0.3125))
    expect gold.r > 80 and gold.r > gold.b - 10
    expect cyan.g > 100 and cyan.b > cyan.r + 60
  }
}

// The pixels on a circle just off an island's shore.
fn off_shore(tab: BrowserTab, tick: Int, west: F64, south: F64, shore_km: F64) -> List<TestColor> {
  wind_to(tab, tick)
  summit = on_screen(tab, tick, west, south)
  radius = shore_km * close_up(tab, doomed, tick).zoom + 6.0
  List.filled_by(60, step => color(tab, summit + Vector.toward(F64(step) * 6.0, radius)))
}

fn is_founder(seen: TestColor) -> Bool { seen.r > 225 and 185 < seen.g < 215 and seen.b < 125 }

// Whether a bird in the founders' color is anywhere just off Coral's shore.
fn has_founders(tab: BrowserTab, tick: Int, shore_km: F64) -> Bool {
  off_shore(tab, tick, 159.8, 4.0, shore_km).any(is_founder)
}

test "a flock wheels round its island only while it lives there" {
  tab = open_doomed()
  expect not has_founders(tab, 39, 11.8)
  expect has_founders(tab, 60, 9.6)
  expect not has_founders(tab, 86, 2.3)
}

test "a flock doesn't wheel round its new island until it has flown there" {
  tab = open_doomed()
  expect not has_founders(tab, 44, 11.3)
  expect has_founders(tab, 48, 10.8)
}

test "a flock that becomes a new species takes that one's color" {
  tab = open_doomed()
  before = off_shore(tab, 57, 71.6, -9.0, 6.3)
  expect before.any(is_founder) and not before.any(seen => is_near(seen, brisa_finch))
  after = off_shore(tab, 58, 71.6, -9.0, 6.0)
  expect after.any(seen => is_near(seen, brisa_finch)) and not after.any(is_founder)
}

// Its last flight is the third species', from Duna to Espuma in tick 137. That flock starves in
// tick 143, and no finch is left.
const last_gasp = Shove { heading: 75, speed: 92, spin: -15 }

// Whether a wing reaches out beside that flight's route, which runs south.
fn has_flier(tab: BrowserTab, tick: Int) -> Bool {
  wind_to(tab, tick)
  (lineage, time) = (ecology.play_out(last_gasp), F64(tick))
  pose = lineage.chain.plate.pose(time)
  scene = Scene {
    size: map_size(tab),
    camera: close_up(tab, last_gasp, tick),
    pose,
    time,
    clock: 0.0,
  }

  flight = census.crossings(lineage, 137).last() else panic("there are four")
  List
    .filled_by(33, step => along(scene, lineage, flight, F64(step) / 32.0) + Vector { x: 5.0 })
    .any(at => is_near(color(tab, at), brisa_finch))
}

test "no bird is still flying once the finches are gone" {
  tab = open_page()
  helpers.shove(tab, last_gasp.heading, last_gasp.speed, last_gasp.spin)
  expect has_flier(tab, 140)
  expect not has_flier(tab, 143) and tab.is_visible("The finches are gone")
}

// A shove's map in a tick, with nothing moving, and the crossings that are on it.
data Still { tab: BrowserTab, scene: Scene, lineage: Lineage, flown: List<Crossing> }

fn open_still(made: Shove, tick: ticks.Tick) -> Still {
  tab = open_shoved(made)
  tab.set_reduced_motion(true)
  wind_to(tab, tick)
  lineage = ecology.play_out(made)
  scene = scene_through(tab, close_up(tab, made, tick), made, tick)
  Still { tab, scene, lineage, flown: census.crossings(lineage, tick) }
}

fn Still.choose(self, name: Str) {
  @tab.click(css(".tree button", showing: name))
  wait(1s)
}

// The pixels on a line across the route of the crossing in a tick. The line is this share of the
// way along, and then so many pixels straight ahead.
fn Still.across(self, tick: Int, share: F64, ahead: F64 = 0.0) -> List<TestColor> {
  flight = @flown.first_where(it => it.tick == tick) else panic("nothing flew then")
  at = along(@scene, @lineage, flight, share)
  bearing = (along(@scene, @lineage, flight, share + 0.001) - at).bearing()
  List.filled_by(
    17,
    step => color(@tab, at + Vector { x: F64(step - 8), y: -ahead }.turned(bearing)),
  )
}

fn width_of(line: [TestColor], wanted: TestColor) -> Int {
  line.count(seen => is_near(seen, wanted))
}

fn brightness(line: [TestColor]) -> Int { line.sum(seen => seen.g) }

// The Alba cactus finch flew in ticks 63, 66, 79, 110 and 123, and the Faro cactus finch in 151.
test "a chosen species' journey is bold, its own routes stay as they were, and the rest fade" {
  still = open_still(default_shove, 170)
  (journey, others, own) = ([66, 110, 123], [63, 79], 151)
  before = others.map(tick => brightness(still.across(tick, 0.5)))
  own_before = still.across(own, 0.5)
  expect journey.all(tick => width_of(still.across(tick, 0.4), cactus_finch) < 2)

  still.choose("Faro cactus finch")
  expect journey.all(tick => width_of(still.across(tick, 0.4), cactus_finch) >= 2)
  for at, tick in others { expect brightness(still.across(tick, 0.5)) < before[at] - 25 }
  expect still.across(own, 0.5)[6..11] == own_before[6..11]

  still.choose("Faro cactus finch")
  expect others.map(tick => brightness(still.across(tick, 0.5))) == before
}

// An arrowhead is wide at its back, and no wider than its route at its tip.
test "each flight has an arrowhead that points its way, in the color of the species that flew it" {
  still = open_still(Shove { heading: 90, speed: 20, spin: 0 }, 200)
  still.choose("Alba warbler finch")

  // The founders flew from Alba to Brisa, and the second species flew back.
  for (tick, plumage) in [(78, TestColor { r: 247, g: 206, b: 110 }), (138, cactus_finch)] {
    widths = [-4.0, 6.0].map(ahead => width_of(still.across(tick, 0.6, ahead: ahead), plumage))
    expect widths[0] >= 9 and 2 <= widths[1] <= 5
  }
}
