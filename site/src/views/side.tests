import test_tabs { BrowserTab, css, wait }
import ../helpers { doomed, open_page, open_shoved, wind_to }
import ../rules/shove { Shove }

with test_tabs

// Whether there's land at a height, so many kilometers from the hotspot.
fn has_land(tab: BrowserTab, km: F64, meters: F64) -> Bool {
  box = tab.bounding_box(css("#side"))
  (x, y) = ((km + 50.0) / 820.0 * box.width, 0.7 * box.height * (1.0 - meters / 5200.0))
  tab.color_at(css("#side"), x, y).a > 200
}

// By tick 20 the plate has gone 118.8 km, and Alba has worn down to 1,605 m. Brisa is 71.6 km
// behind it, and 885 m high.
test "each island stands at its height, and at its distance from the hotspot" {
  tab = open_shoved(doomed)
  wind_to(tab, 20)
  expect has_land(tab, 118.8, 1450.0) and not has_land(tab, 118.8, 1750.0)
  expect has_land(tab, 47.2, 750.0) and not has_land(tab, 47.2, 1050.0)
  expect not has_land(tab, 85.0, 300.0)
}

// The slowest shove takes Alba 147.2 km in 8 million years, when it's still 2,205 m high.
test "the forecast follows the aim" {
  tab = open_page()
  tab.type("Spin", "0")
  tab.type("Speed", "120")
  wait(1s)
  expect not has_land(tab, 147.2, 1800.0)
  tab.type("Speed", "20")
  wait(1s)
  expect has_land(tab, 147.2, 1800.0)
}

// The columns of pixels that a letter takes up.
data Letter { left: Int, right: Int }

// The letters under the islands, from the hotspot outward.
fn letters(tab: BrowserTab) -> List<Letter> {
  box = tab.bounding_box(css("#side"))
  var found = List<Letter>()
  for x in 0..box.width.to_int_clamped(0, 2000) {
    inks = [7.0, 14.0].map(depth => tab.color_at(css("#side"), F64(x), 0.7 * box.height + depth))
    if not inks.any(ink => ink.r > 130 and ink.b > 150) { continue }
    if found.last() is some(last) and x - last.right < 10 {
      found[found.size - 1].right = x
    } else {
      found.push(Letter { left: x, right: x })
    }
  }

  found
}

// Garza, Faro, Espuma, Duna and Alba are above water in tick 112. No island gets farther along its
// chain than this Alba, which sinks in tick 138.
test "an island is in the side view, with its whole letter, until it sinks" {
  set_time_limit(120s)
  tab = open_shoved(Shove { heading: 0, speed: 114, spin: -30 }, width: each(1280, 896, 390))
  wind_to(tab, 112)
  early = letters(tab)
  expect early.size == 5

  wind_to(tab, 137)
  late = letters(tab)
  expect tab.name_of(css("#map")).ends_with("with Alba, Espuma, Faro, Garza and Humo")
  expect late.size == 5
  expect ((late[4].right - late[4].left) - (early[4].right - early[4].left)).abs() <= 1
  expect F64(late[4].right) < tab.bounding_box(css("#side")).width - 3.0

  wind_to(tab, 138)
  expect letters(tab).size == 4
}

test "islands that are far along the chain stand on the same scale as the near ones" {
  tab = open_shoved(Shove { heading: 0, speed: 114, spin: -30 })
  wind_to(tab, 112)
  expect has_land(tab, 602.6, 250.0) and not has_land(tab, 602.6, 550.0)
  km_per_pixel = 820.0 / tab.bounding_box(css("#side")).width
  written = letters(tab).map(it => F64(it.left + it.right + 1) / 2.0 * km_per_pixel - 50.0)
  for i, km in [66.3, 154.4, 265.6, 351.9, 602.6] { expect written[i].is_near(km, 4.0) }
}

test "the caption says that the chain is straightened out" {
  tab = open_page()
  expect tab.texts(css("figcaption"))
    == ["From the side, chain straightened out, 8 million years on"]
  tab.click("Shove!")
  expect tab.texts(css("figcaption")) == ["From the side, chain straightened out"]
}
