import test_tabs { BrowserTab }
import ../helpers { close_up, color, doomed, on_screen, open_doomed, wind_to }

with test_tabs

// The most green on an arc north of the hotspot, in tick 80. The dashes have more than the glow.
fn greenest(tab: BrowserTab, km: F64) -> Int {
  lens = close_up(tab, doomed, 80)
  arc = List.filled_by(20, step => color(tab, lens.on_screen(Vector.toward(F64(step), km))).g)
  arc.max() else panic("there are twenty")
}

test "the hotspot's dashed ring is 40 km from its center" {
  tab = open_doomed()
  tab.set_reduced_motion(true)
  wind_to(tab, 80)
  expect [37.0, 40.0, 43.0].map(km => greenest(tab, km) > 100) == [false, true, false]
}

// How blue the sea is along a line well south of the islands, from a point of the plate eastward.
fn shades(tab: BrowserTab, tick: Int, west: F64) -> List<Int> {
  wind_to(tab, tick)
  List.filled_by(20, step => color(tab, on_screen(tab, tick, west - 15.0 * F64(step), 110.0)).b)
}

fn difference(a: [Int], b: [Int]) -> Int { List.filled_by(a.size, i => (a[i] - b[i]).abs()).sum() }

// The plate goes 104.4 km between these two ticks.
test "the seafloor slides along with the islands" {
  tab = open_doomed()
  tab.set_reduced_motion(true)
  before = shades(tab, 120, 620.0)
  (carried, left_behind) = (shades(tab, 140, 620.0), shades(tab, 140, 724.4))
  expect 3 * difference(before, carried) < difference(before, left_behind)
}
