import test_tabs { BrowserTab, wait }
import ../helpers { close_up, color, doomed, on_screen, open_shoved, wind_to }

with test_tabs

// The most green on an arc north of the hotspot, in tick 80. The dashes have more than the glow.
fn greenest(tab: BrowserTab, km: F64) -> Int {
  lens = close_up(tab, doomed, 80)
  arc = List.filled_by(20, step => color(tab, lens.on_screen(Vector.toward(F64(step), km))).g)
  arc.max() else panic("there are twenty")
}

test "the hotspot's dashed ring is 40 km from its center" {
  tab = open_shoved(doomed)
  tab.set_reduced_motion(true)
  wind_to(tab, 80)
  expect [37.0, 40.0, 43.0].map(km => greenest(tab, km) > 100) == [false, true, false]
}

// How blue the sea is along a line well south of the islands, from a point of the plate eastward.
fn shades(tab: BrowserTab, tick: Int, west: F64) -> List<Int> {
  wind_to(tab, tick)
  List.filled_by(20, step => color(tab, on_screen(tab, tick, west - 15.0 * F64(step), 110.0)).b)
}

fn difference(a: [Int], b: [Int]) -> Int { List.filled_by(a.size, i => (a[i] - b[i]).abs()).sum() }

// The plate goes 104.4 km between these two ticks.
test "the seafloor slides along with the islands" {
  tab = open_shoved(doomed)
  tab.set_reduced_motion(true)
  before = shades(tab, 120, 620.0)
  (carried, left_behind) = (shades(tab, 140, 620.0), shades(tab, 140, 724.4))
  expect 3 * difference(before, carried) < difference(before, left_behind)
}

// How red the sea is along a line. In tick 8 it's all open water from 400 pixels eastward, and
// during a pause nothing but a gust changes that.
fn reds(tab: BrowserTab, from: Vector, step: Vector, count: Int) -> List<Int> {
  List.filled_by(count, index => color(tab, from + step * F64(index)).r)
}

// The middle of the part of a line that has grown brighter, in steps from its start.
fn brightened(before: [Int], after: [Int]) -> Int? {
  places = List.filled_by(before.size, at => at).filter(at => after[at] > before[at] + 12)
  if places.is_empty() { none } else { places.sum() / places.size }
}

// Waits for a gust to come over a column of the map, and returns where it did.
fn next_gust(tab: BrowserTab) -> Vector {
  (top, down) = (Vector { x: 600.0, y: 50.0 }, Vector { y: 1.0 })
  calm = reds(tab, top, down, 500)
  for _ in 0..10 {
    wait(500ms)
    now = reds(tab, top, down, 500)
    y = List.filled_by(500, y => y).max_by(y => now[y] - calm[y]) else panic("there are 500")
    if now[y] - calm[y] > 20 { return top + down * F64(y) }
  }

  panic("no gust came")
}

test "a gust is farther west a moment later" {
  set_time_limit(120s)
  tab = open_shoved(doomed)
  wind_to(tab, 8)
  (start, east) = (next_gust(tab) - Vector { x: 60.0 }, Vector { x: 1.0 })
  before = reds(tab, start, east, 120)
  wait(250ms)
  after = reds(tab, start, east, 120)
  expect (brightened(before, after), brightened(after, before)) is (some(came), some(went))
    and came + 20 < went
}
