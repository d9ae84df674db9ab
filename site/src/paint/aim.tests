import test_tabs { wait }
import ../helpers { color, map_size, open_page }

// With less motion the dots stand still, and one is where Alba will be after two million years.
test "the dotted path goes where the shove will send the first island" with test_tabs {
  tab = open_page()
  tab.set_reduced_motion(true)
  tab.type("Direction", "90")
  tab.type("Spin", "0")
  wait(1s)
  size = map_size(tab)
  step = Vector { x: 117.6 * size.y / 240.0 }
  expect color(tab, size / 2.0 + step).r > 150 and color(tab, size / 2.0 - step).r < 100
}
