// The shoves, steps and measures that the tests share.
import test_tabs { BoundingBox, BrowserTab, TestColor, css, open_tab, wait }
import ./paint/scene { Scene }
import ./rules/camera { Camera }
import ./rules/chain { Chain }
import ./rules/lineage { Lineage }
import ./rules/names { species_name }
import ./rules/plate { Plate }
import ./rules/shove { Shove }
import ./rules/vector { Vector }

// The shove that the page starts with.
pub const default_shove = Shove { heading: 65, speed: 60, spin: 9 }

// Two shoves to the east. Both keep their finches, and the slow one has the tallest islands.
pub const slow_east = Shove { heading: 90, speed: 20, spin: 0 }
pub const fast_east = Shove { heading: 90, speed: 100, spin: 0 }

// This history is short enough to check by hand. Its ticks are these.
//
//   Island  Born  Dry  Quiet  Peak  Sinks  Flocks
//   Alba      -6    0      7  1800    127  Alba ground 0 to 118, Alba cactus 12 to 81
//   Brisa     12   17     19   900     79  Alba cactus 21 to 33, Alba ground 30 to 58, Brisa ground to 70
//   Coral     27   32     34   900     94  Alba ground 40 to 85
//   Duna      45   50     52   900    112  Alba ground 52 to 82, Duna ground to 103
//   Espuma    61   66     68   900    128  Alba ground 80 to 119
//   Faro      82   87     90  1050    160  none, and nor have the 15 islands after it
pub const doomed = Shove { heading: 90, speed: 120, spin: 0 }

// Shoves of all kinds, for a test that needs more than it could be given at random.
pub fn sampled(n: Size) -> Shove {
  Shove { heading: n * 47 % 360, speed: 20 + n * 13 % 101, spin: n * 7 % 61 - 30 }
}

pub fn species_named(lineage: Lineage, name: Str) -> Size {
  names = List.filled_by(lineage.species.size, id => species_name(lineage, id))
  names.find(name) else panic("there's no such species")
}

// The map's size in windows of 1280 by 800, 390 by 800 and 320 by 568.
pub const wide_map = Vector { x: 848.0, y: 617.0 }
pub const phone_map = Vector { x: 390.0, y: 429.0 }
pub const small_phone_map = Vector { x: 320.0, y: 318.0 }

pub fn map() -> Text { css("#map") }

// Every frame of a wait has to be painted, so these tests make do with few.
pub fn open_page(address: Str = "/") -> BrowserTab {
  tab = open_tab(address)
  tab.set_frame_rate(4)
  wait(1s)
  tab
}

// Aims with the sliders, and shoves.
pub fn make_shove(tab: BrowserTab, made: Shove) {
  tab.type("Direction", "{made.heading}")
  tab.type("Speed", "{made.speed}")
  tab.type("Spin", "{made.spin}")
  tab.click("Shove!")
}

// What the three sliders are set to.
pub fn aimed_at(tab: BrowserTab) -> List<Text> {
  ["Direction", "Speed", "Spin"].map(name => tab.value(name))
}

// Opens a page with no link, and shoves. The default window has the notebook beside the map.
pub fn open_shoved(made: Shove, width: Int = 1280, height: Int = 800) -> BrowserTab {
  tab = open_page()
  tab.resize(width, height)
  make_shove(tab, made)
  tab
}

// Winds the timeline to a tick, and lets the camera come to rest.
pub fn wind_to(tab: BrowserTab, tick: Int) {
  tab.type("Time", "{tick}")
  wait(3s)
}

pub fn map_size(tab: BrowserTab) -> Vector {
  box = tab.bounding_box(map())
  Vector { x: box.width, y: box.height }
}

// A point of the map, given in the dial's radii to the east and to the south of its center.
pub fn on_dial(tab: BrowserTab, east: F64, south: F64) -> (F64, F64) {
  box = tab.bounding_box(map())
  radius = 0.39 * min(box.width, box.height)
  (box.width / 2.0 + east * radius, box.height / 2.0 + south * radius)
}

// The card's heading and paragraphs.
pub fn card(tab: BrowserTab) -> List<Text> { tab.texts(css(".note h2, .note p")) }

// The page can only be scrolled by whole pixels, so a box may stick out by less than one.
pub fn is_on_screen(box: BoundingBox, height: Int) -> Bool {
  box.y > -1.0 and box.y + box.height < F64(height) + 1.0
}

// Turns the wheel over one part of the page, by enough to bring a target to the screen's foot.
// Returns whether that has put all of it on the screen.
pub fn wheel_to(tab: BrowserTab, target: Str, over: Str, height: Int) -> Bool {
  box = tab.bounding_box(target)
  tab.scroll_by(css(over), 0.0, (box.y + box.height - F64(height)).ceil())
  wait(0.5s)
  is_on_screen(tab.bounding_box(target), height)
}

// Where the close-up camera comes to rest.
pub fn close_up(tab: BrowserTab, made: Shove, tick: Int) -> Camera {
  (plate, size) = (Plate(made), map_size(tab))
  span = F64(camera.longest_life(Chain(plate)))
  camera.framing(plate, camera.place_hotspot(plate, size, span), size, span, F64(tick))
}

// The map as it's seen through a camera, with no zoom button.
pub fn scene_through(tab: BrowserTab, lens: Camera, made: Shove, tick: Int) -> Scene {
  time = F64(tick)
  Scene { size: map_size(tab), camera: lens, pose: Plate(made).pose(time), time, clock: 0.0 }
}

// The map once the camera has come to rest, with a button that's as large as a touch screen's.
pub fn scene_of(chain: Chain, size: Vector, span: F64, tick: Int) -> Scene {
  (plate, time) = (chain.plate, F64(tick))
  lens = camera.framing(plate, camera.place_hotspot(plate, size, span), size, span, time)
  button = Vector { x: 132.0, y: 48.0 }
  Scene { size, camera: lens, pose: plate.pose(time), time, clock: 0.0, button }
}

// No name in the pictures of the map is wider than this.
pub fn measured_width(name: Str) -> F64 { min(8.5 * F64(name.size) + 5.0, 59.0) }

// Where a point of the doomed shove's plate is on the screen. It's given in kilometers west and
// south of Alba, which has gone east by 6 km a tick, less the drag.
pub fn on_screen(tab: BrowserTab, tick: Int, west: F64, south: F64) -> Vector {
  time = F64(tick)
  close_up(tab, doomed, tick)
    .on_screen(Vector { x: 6.0 * time - 0.003 * time * time - west, y: south })
}

pub fn color(tab: BrowserTab, at: Vector) -> TestColor { tab.color_at(map(), at.x, at.y) }

pub fn is_land(seen: TestColor) -> Bool { seen.r > seen.b }

// A thin line is blended a little with what's under it.
pub fn is_near(seen: TestColor, wanted: TestColor) -> Bool {
  [seen.r - wanted.r, seen.g - wanted.g, seen.b - wanted.b].all(gap => gap.abs() < 30)
}
