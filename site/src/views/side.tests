import test_tabs { BrowserTab, css, wait }
import ../helpers { open_doomed, open_page, wind_to }

with test_tabs

// Whether there's land at a height, so many kilometers from the hotspot.
fn has_land(tab: BrowserTab, km: F64, meters: F64) -> Bool {
  box = tab.bounding_box(css("#side"))
  (x, y) = ((km + 50.0) / 620.0 * box.width, 0.7 * box.height * (1.0 - meters / 5200.0))
  tab.color_at(css("#side"), x, y).a > 200
}

// By tick 20 the plate has gone 118.8 km, and Alba has worn down to 1,605 m. Brisa is 71.6 km
// behind it, and 885 m high.
test "each island stands at its height, and at its distance from the hotspot" {
  tab = open_doomed()
  wind_to(tab, 20)
  expect has_land(tab, 118.8, 1450.0) and not has_land(tab, 118.8, 1750.0)
  expect has_land(tab, 47.2, 750.0) and not has_land(tab, 47.2, 1050.0)
  expect not has_land(tab, 85.0, 300.0)
}

// The slowest shove takes Alba 147.2 km in 8 million years, when it's still 2,205 m high.
test "the forecast follows the aim" {
  tab = open_page()
  tab.type("Spin", "0")
  tab.type("Speed", "120")
  wait(1s)
  expect not has_land(tab, 147.2, 1800.0)
  tab.type("Speed", "20")
  wait(1s)
  expect has_land(tab, 147.2, 1800.0)
}
