import test_tabs { BrowserTab, css }
import ../helpers { doomed, open_shoved, slow_east }

with test_tabs

fn names(tab: BrowserTab) -> List<Text> { tab.texts(css(".tree .name")) }

test "the tree has the species that have been born, and marks those that have died out" {
  tab = open_shoved(doomed)
  tab.type("Time", "11")
  expect names(tab) == ["Alba ground finch"]
  tab.type("Time", "81")
  expect names(tab) == ["Alba ground finch", "Brisa ground finch †", "Alba cactus finch †"]
  tab.type("Time", "82")
  expect names(tab)
    == ["Alba ground finch", "Duna ground finch", "Brisa ground finch †", "Alba cactus finch †"]
}

test "each bar spans its species' life, and hangs from its parent's" {
  tab = open_shoved(doomed)
  tab.type("Time", "110")
  lane = tab.bounding_boxes(css(".lane"))[0]
  (bars, descents) = (tab.bounding_boxes(css(".life")), tab.bounding_boxes(css(".descent")))
  for row, (from, until) in [(0.0, 110.0), (82.0, 103.0), (58.0, 70.0), (12.0, 81.0)] {
    expect bars[row].x.is_near(lane.x + lane.width * from / 400.0, 0.5)
    expect bars[row].width.is_near(lane.width * (until - from) / 400.0, 0.5)
  }

  eldest_child = descents[descents.size - 1]
  expect eldest_child.x.is_near(bars[3].x, 0.5) and eldest_child.y.is_near(bars[0].y + 3.0, 1.0)
}

// The map's tests find these same hues on the birds and the rings.
test "each row has its species' color, which is the key to the map" {
  tab = open_shoved(doomed)
  tab.type("Time", "60")
  for at, (hue, bar) in [(42, "207, 159, 48"), (317, "207, 48, 162"), (179, "48, 207, 204")] {
    row = ".tree li:nth-child({at + 1})"
    expect tab.attribute(css("{row} circle[r='19']"), "fill") == "hsl({hue} 62% 56%)"
    expect tab.attribute(css("{row} .life"), "style") is some(style) and style.contains(bar)
  }
}

test "choosing a species marks its line of descent, until it's chosen again" {
  tab = open_shoved(doomed)
  tab.type("Time", "60")
  tab.click("Brisa ground finch")
  expect tab.texts(css(".in-line")) == ["Alba ground finch", "Brisa ground finch"]
  tab.click("Brisa ground finch")
  expect tab.count(css(".in-line")) == 0
}

test "a choice lapses before its species is born, and is forgotten at a new shove" {
  tab = open_shoved(doomed)
  tab.type("Time", "60")
  tab.click("Brisa ground finch")
  tab.type("Time", "57")
  expect tab.count(css(".in-line")) == 0
  tab.type("Time", "58")
  expect tab.count(css(".in-line")) == 2
  tab.click("New shove")
  tab.click("Shove!")
  tab.type("Time", "60")
  expect tab.count(css(".in-line")) == 0
}

test "in a deep tree, each line hangs from the parent that its species' card names" {
  tab = open_shoved(slow_east)
  tab.click("Skip to the end")
  listed = names(tab).map(name => name.replace(" †", ""))
  for row in 1..listed.size {
    tab.click(css(".tree li:nth-child({row + 1}) button"))
    parent_row = listed.find(tab.texts(css(".note .link"))[1]) else panic("the parent has no row")
    line = tab.bounding_box(css(".tree li:nth-child({row + 1}) .descent"))
    bar = tab.bounding_boxes(css(".life"))[parent_row]
    expect line.y.is_near(bar.y + 3.0, 1.0) and bar.x <= line.x <= bar.x + bar.width + 0.5
  }
}
