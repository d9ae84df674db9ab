// How the page is laid out in windows of every size, and where the card sits in them.
import test_tabs { BoundingBox, BrowserTab, css, role, wait }
import ./helpers {
  card, default_shove, is_on_screen, make_shove, map, map_size, on_dial, open_page, open_shoved,
  wheel_to,
}
import ./rules/shove { Shove }

with test_tabs

test "the page fits its window, and the button to shove is in view from the start" {
  (width, height) = each((360, 700), (800, 1000), (1000, 640))
  tab = open_page()
  tab.resize(width, height)
  button = tab.bounding_box("Shove!")
  expect button.y + button.height <= F64(height)
  make_shove(tab, Shove { heading: 90, speed: 60, spin: 0 })
  expect tab.bounding_box(map()).y >= -1.0
  tab.click("Skip to the end")
  for sheet in ["Story", "Islands", "Goals", "Family tree"] {
    tab.click(role(:tab, sheet))
    expect not tab.overflows_horizontally(css("html, .sheet, .timeline"))
  }

  tab.click(css(".tree li:last-child button"))
  card = tab.bounding_box(css(".note"))
  expect card.y >= 0.0 and card.y + card.height <= F64(height)
}

// Whether N, E, S and W are all on the map, and none is under the button to shove. Each is 16
// pixels outside the rim, and reaches 8 from its middle.
fn has_whole_dial(tab: BrowserTab) -> Bool {
  (box, button) = (tab.bounding_box(map()), tab.bounding_box("Shove!"))
  near = [0.0, -1.0, 1.0, -2.0, 2.0]
  reach = 1.0 + 16.0 / (0.39 * min(box.width, box.height))
  [(0.0, -reach), (reach, 0.0), (0.0, reach), (-reach, 0.0)].all(((east, south)) => {
    (x, y) = on_dial(tab, east, south)
    letter = BoundingBox { x: box.x + x - 8.0, y: box.y + y - 8.0, width: 16.0, height: 16.0 }
    8.0 <= x <= box.width - 8.0
      and 8.0 <= y <= box.height - 8.0
      and not letter.overlaps(button)
      and near.any(down => near.any(across => tab.color_at(map(), x + across, y + down).r > 110))
  })
}

test "a low, wide window has a map 240 pixels high, and scrolls to the rest" {
  set_time_limit(120s)
  (width, height) = each((932, 340), (1280, 400))
  tab = open_page()
  tab.resize(width, height)
  wait(1s)
  expect map_size(tab).y >= 240.0 and has_whole_dial(tab)
  expect wheel_to(tab, "Shove!", ".notebook", height)
  tab.click("Shove!")
  tab.type("Time", "200")
  expect map_size(tab).y >= 240.0 and is_on_screen(tab.bounding_box(map()), height)
  for part in [".timeline", ".note", ".side-view", "#map"] {
    expect wheel_to(tab, css(part), ".stage", height)
  }

  for sheet in ["Story", "Islands", "Goals", "Family tree"] {
    expect wheel_to(tab, role(:tab, sheet), ".tally", height)
    tab.click(role(:tab, sheet))
  }
}

// The widths are on each side of every change in the layout.
test "any window from 280 pixels high can show a map of 240 whole, with the whole dial on it" {
  set_time_limit(5m)
  width = each(1152, 1151, 896, 895, 576, 575, 320)
  tab = open_page()
  for is_shoved in [false, true] {
    if is_shoved { make_shove(tab, Shove { heading: 65, speed: 60, spin: 0 }) }

    for height in [280, 340, 383, 384, 420, 460] {
      tab.resize(width, height)
      tab.scroll_by(css("html"), 0.0, tab.bounding_box(map()).y)
      wait(0.5s)
      expect map_size(tab).y >= 240.0 and is_on_screen(tab.bounding_box(map()), height)
      expect is_shoved or has_whole_dial(tab)
    }
  }
}

fn holds(outer: BoundingBox, inner: BoundingBox) -> Bool {
  outer.x <= inner.x
    and inner.x + inner.width <= outer.x + outer.width
    and outer.y <= inner.y
    and inner.y + inner.height <= outer.y + outer.height
}

test "a long card can be read whole, and doesn't hide the tree's last row" {
  set_time_limit(120s)
  width = each(320, 390, 896, 1152)
  tab = open_shoved(Shove { heading: 195, speed: 95, spin: -25 }, width: width)
  tab.click("Skip to the end")
  for (name, flights) in [("Sol warbler finch", 18), ("Espuma ground finch †", 4)] {
    tab.press_in(name, "enter")
    expect card(tab)[1].ends_with("Its ancestors made {flights} flights from Alba.")
    note = tab.bounding_box(css(".note"))
    expect holds(BoundingBox { x: 0.0, y: 0.0, width: F64(width), height: 800.0 }, note)
    expect tab.bounding_boxes(css(".note :is(h2, p, button)")).all(part => holds(note, part))
    tab.scroll_by(css("html"), 0.0, 5000.0)
    expect not tab.bounding_box(css(".tree li:last-child")).overlaps(note)
  }
}

// Whether these are all on the screen, each starting where the one before ends.
fn are_stacked(tab: BrowserTab, parts: Str, height: Int) -> Bool {
  boxes = tab.bounding_boxes(css(parts))
  var edge = boxes[0].y
  for box in boxes {
    if (box.y - edge).abs() > 1.0 { return false }
    edge = box.y + box.height
  }

  boxes[0].y > -1.0 and edge < F64(height) + 1.0
}

const stage = "#map, .timeline, .note, .side-view"

fn choose_from_story(width: Int, height: Int) -> BrowserTab {
  tab = open_shoved(default_shove, width: width, height: height)
  tab.type("Time", "200")
  tab.click(role(:tab, "Story"))
  sentence = "The Garza ground finch arises from the Espuma ground finch."
  tab.click(css(".story button", showing: sentence))
  wait(1s)
  tab
}

fn scroll(tab: BrowserTab, pixels: F64) {
  tab.scroll_by(css("html"), 0.0, pixels)
  wait(0.5s)
}

fn is_at_foot(tab: BrowserTab, height: Int) -> Bool {
  note = tab.bounding_box(css(".note"))
  (note.y + note.height).is_near(F64(height), 1.0)
}

// The lower screen has no room for the title as well.
test "on a phone, an entry or Show journey shows the map, the card and the side view together" {
  set_time_limit(120s)
  height = each(800, 750)
  tab = choose_from_story(390, height)
  expect card(tab)[0] == "Garza ground finch" and are_stacked(tab, stage, height)
  note = tab.bounding_box(css(".note"))
  expect tab.bounding_boxes(css(".note :is(h2, p, button)")).all(part => holds(note, part))

  scroll(tab, 900.0)
  expect is_at_foot(tab, height) and tab.bounding_box(css(".story")).y < note.y
  tab.click("Show journey")
  wait(1s)
  expect are_stacked(tab, stage, height)

  scroll(tab, -900.0)
  tab.click("Show journey")
  wait(1s)
  expect are_stacked(tab, stage, height)
}

test "on a phone with no room for the side view, the map and the card are still shown" {
  tab = choose_from_story(320, 568)
  expect are_stacked(tab, "#map", 568) and is_at_foot(tab, 568)
}

test "on a phone with no room for the card either, that starts where the map ends" {
  tab = choose_from_story(667, 375)
  (box, note) = (tab.bounding_box(map()), tab.bounding_box(css(".note")))
  expect is_on_screen(box, 375) and note.y.is_near(box.y + box.height, 0.1)
}

// Whether the whole map is on the screen, with none of it under the card or the side view.
fn shows_whole_map(tab: BrowserTab, height: Int) -> Bool {
  box = tab.bounding_box(map())
  is_on_screen(box, height)
    and tab.bounding_boxes(css(".note, .side-view")).all(it => it.y > box.y + box.height - 0.1)
}

const due_north = Shove { heading: 0, speed: 40, spin: 0 }

test "on a phone held sideways, Show journey shows the whole map, and the card takes a scroll" {
  set_time_limit(120s)
  (width, height) = each((844, 340), (800, 280), (932, 340))
  tab = open_shoved(due_north, width: width, height: height)
  tab.click("Skip to the end")
  tab.click(css(".tree button", showing: "Humo parrot finch"))
  wait(1s)
  expect is_on_screen(tab.bounding_box(css(".note")), height)
  tab.click("Show journey")
  wait(1s)
  expect shows_whole_map(tab, height)
  expect wheel_to(tab, css(".note"), "#map", height) and card(tab)[0] == "Humo parrot finch"
}

test "on a phone held sideways, an entry shows the whole map, and the card is back at the story" {
  tab = open_shoved(due_north, width: 844, height: 340)
  tab.click("Skip to the end")
  tab.click(role(:tab, "Story"))
  tab.click(css(".story button", showing: "The Humo parrot finch arises"))
  wait(1s)
  expect shows_whole_map(tab, 340)
  scroll(tab, tab.bounding_box(css(".story")).y - 50.0)
  expect is_on_screen(tab.bounding_box(css(".story")), 340) and is_at_foot(tab, 340)
  expect card(tab)[0] == "Humo parrot finch"
}

test "on a phone held sideways, the next choice brings the whole card back" {
  width = each(844, 932)
  tab = open_shoved(due_north, width: width, height: 340)
  tab.click("Skip to the end")
  tab.click(css(".tree button", showing: "Humo parrot finch"))
  tab.click("Show journey")
  wait(1s)
  expect not is_on_screen(tab.bounding_box(css(".note")), 340)
  tab.fire_event(css(".note button", text: "Humo"), "click")
  wait(1s)
  expect card(tab)[0] == "Humo" and is_at_foot(tab, 340)
}

// The cards are a species' with a long journey, and an island's.
test "in any window, an entry or Show journey shows the whole map, and the whole card can follow" {
  set_time_limit(5m)
  width = each(320, 568, 895, 896, 1152)
  tab = open_shoved(Shove { heading: 195, speed: 95, spin: -25 }, width: width)
  tab.click("Skip to the end")
  tab.click(role(:tab, "Story"))
  for height in [280, 420, 560] {
    tab.resize(width, height)
    for button in [
      css(".story button", showing: "The Sol warbler finch arises"),
      "Show journey",
      css(".story button", showing: "Sol rises"),
    ] {
      if height == 420 {
        scroll(tab, 5000.0)
        tab.click(button)
      } else {
        tab.press_in(button, "enter")
      }

      wait(0.5s)
      expect shows_whole_map(tab, height) and wheel_to(tab, css(".note"), "#map", height)
    }
  }
}

test "however far a phone is scrolled, the whole card is in view, and leaves no empty band" {
  set_time_limit(120s)
  tab = choose_from_story(390, 800)
  for _ in 0..10 {
    scroll(tab, 90.0)
    [bar, note, side] =
      tab.bounding_boxes(css(".timeline, .note, .side-view")) else panic("there's one of each")
    expect are_stacked(tab, ".note", 800)
    above_side = if is_at_foot(tab, 800) { bar } else { note }
    expect side.y.is_near(above_side.y + above_side.height, 1.0)
  }

  // Down in the notebook, the card comes and goes without moving anything.
  before = tab.bounding_box(css(".story"))
  tab.click("Close the card")
  wait(1s)
  expect tab.bounding_box(css(".story")) == before
}
