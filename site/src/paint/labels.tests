import test_tabs
import ../helpers { close_up, color, doomed, map_size, open_doomed, wind_to }

test "the scale bar is as long as 50 km of the map" with test_tabs {
  tab = open_doomed()
  wind_to(tab, 60)
  end = Vector { x: 18.0 + 50.0 * close_up(tab, doomed, 60).zoom, y: map_size(tab).y - 16.0 }
  expect color(tab, end - Vector { x: 3.0 }).r > 120 and color(tab, end + Vector { x: 3.0 }).r < 60
}
