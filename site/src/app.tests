import test_tabs { css, open_tab, wait }

with test_tabs

test "the first island starts over the hotspot, and a shove carries it off" {
  tab = open_tab("/")
  tab.set_frame_rate(4)
  wait(1s)
  map = tab.bounding_box(css("#map"))
  (x, y) = (map.width / 2.0, map.height / 2.0)
  expect tab.color_at(css("#map"), x, y).r > 200
  tab.click("Shove!")
  wait(33s)
  expect tab.color_at(css("#map"), x, y).r < 100
}
