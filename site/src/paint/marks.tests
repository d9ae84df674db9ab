import test_tabs { wait }
import ../helpers { color, on_screen, open_doomed, wind_to }

test "a chosen species' island of origin gets a star in its color" with test_tabs {
  tab = open_doomed()
  wind_to(tab, 110)
  tab.click("Duna ground finch †")
  wait(1s)

  // This is hsl(94 90% 75%).
  star = color(tab, on_screen(tab, 110, 263.9, -5.0))
  expect (star.r, star.g, star.b) == (184, 249, 134)
}
