import test_tabs { css }
import ../helpers { doomed, open_shoved }

test "the figures are those of the time that's shown" with test_tabs {
  tab = open_shoved(doomed)
  expect tab.texts(css(".tally dt")) == ["Islands", "Sunk", "Crossings", "Living", "Extinct"]
  for (tick, figures) in [
    (1, "1 0 0 1 0"),
    (16, "1 0 0 2 0"),
    (60, "4 0 4 3 0"),
    (80, "4 1 5 2 1"),
    (400, "5 16 5 0 4"),
  ] {
    tab.type("Time", "{tick}")
    expect tab.texts(css(".tally dd")).join(" ") == figures
  }
}
