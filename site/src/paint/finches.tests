import test_tabs { BrowserTab, TestColor }
import ../helpers { close_up, color, doomed, is_land, on_screen, open_doomed, wind_to }

with test_tabs

test "a finch in its species' color is halfway from Brisa to Coral four ticks after it set off" {
  tab = open_doomed()
  wind_to(tab, 44)

  // The route bows to the south, by a fifth of its length.
  halfway = on_screen(tab, 44, 115.7 - 2.6, -2.5 + 17.6)
  expect color(tab, halfway) == TestColor { r: 247, g: 206, b: 110, a: 255 }
  wind_to(tab, 39)
  expect not is_land(color(tab, on_screen(tab, 39, 115.7 - 2.6, -2.5 + 17.6)))
}

// Whether a bird in the founders' color is anywhere on a circle just off Coral's shore.
fn has_founders(tab: BrowserTab, tick: Int, shore_km: F64) -> Bool {
  wind_to(tab, tick)
  summit = on_screen(tab, tick, 159.8, 4.0)
  radius = shore_km * close_up(tab, doomed, tick).zoom + 6.0
  List
    .filled_by(60, step => color(tab, summit + Vector.toward(F64(step) * 6.0, radius)))
    .any(seen => seen.r > 225 and 185 < seen.g < 215 and seen.b < 125)
}

test "a flock wheels round its island only while it lives there" {
  tab = open_doomed()
  expect not has_founders(tab, 39, 11.8)
  expect has_founders(tab, 60, 9.6)
  expect not has_founders(tab, 86, 2.3)
}
