import test_tabs { css, role }
import ../helpers { default_shove, doomed, open_shoved }

with test_tabs

test "the table lists the volcanoes so far in birth order, and can be sorted by height" {
  tab = open_shoved(doomed)
  tab.type("Time", "83")
  tab.click(role(:tab, "Islands"))
  expect tab.texts(css("tbody tr")) == [
    "Alba 0.0 660 m 1",
    "Brisa 0.6 -20 m 0",
    "Coral 1.3 165 m 1",
    "Duna 2.2 435 m 1",
    "Espuma 3.0 675 m 1",
    "Faro 4.1 -2,250 m 0",
  ]
  tab.click(css("th button", showing: "Height"))
  expect tab.texts(css("tbody button")) == ["Faro", "Brisa", "Coral", "Duna", "Alba", "Espuma"]
}

test "the keyboard can choose an island from the table" {
  tab = open_shoved(doomed)
  tab.type("Time", "83")
  tab.click(role(:tab, "Islands"))
  tab.press_in(css("tbody button", text: "Duna"), "enter")
  expect tab.texts(css(".note h2")) == ["Duna"]
}

test "the key above the table gives the height at which each habitat starts" {
  tab = open_shoved(default_shove)
  tab.type("Time", "0")
  tab.click(role(:tab, "Islands"))
  expect tab.texts(css(".habitats li")) == [
    "Dry scrub 150 m up",
    "Cactus 700 m up",
    "Woodland 1,400 m up",
    "Rain forest 2,200 m up",
    "Cloud heath 3,200 m up",
  ]
}
