import test_tabs { BoundingBox, BrowserTab, css, role, wait }
import ./helpers { aimed_at, is_on_screen, make_shove, map, map_size, open_page, wheel_to }
import ./rules/shove { Shove }

with test_tabs

fn readings(tab: BrowserTab) -> List<Text> { tab.texts(css(".reading")) }

const first_readings: List<Text> = ["northeast, 65°", "6.0 cm a year", "9° right per million years"]

// A point of the map, given in the dial's radii to the east and to the south of its center.
fn on_dial(tab: BrowserTab, east: F64, south: F64) -> (F64, F64) {
  box = tab.bounding_box(map())
  radius = 0.39 * min(box.width, box.height)
  (box.width / 2.0 + east * radius, box.height / 2.0 + south * radius)
}

fn point_on_dial(tab: BrowserTab, east: F64, south: F64) {
  (x, y) = on_dial(tab, east, south)
  tab.point_at(map(), x, y)
}

test "the first island starts over the hotspot, and a shove carries it off" {
  tab = open_page()
  (x, y) = on_dial(tab, 0.0, 0.0)
  expect tab.color_at(map(), x, y).r > 200
  tab.click("Shove!")
  tab.click("Skip to the end")
  wait(3s)
  expect tab.color_at(map(), x, y).r < 100
}

test "the sliders aim the shove, and the arrow on the map follows them" {
  tab = open_page()
  expect readings(tab) == first_readings
  (x, y) = on_dial(tab, 0.0, 0.8)
  expect tab.color_at(map(), x, y).r < 100
  tab.type("Direction", "180")
  tab.type("Speed", "120")
  tab.type("Spin", "-12")
  wait(1s)
  expect readings(tab) == ["south, 180°", "12.0 cm a year", "12° left per million years"]
  expect tab.color_at(map(), x, y).r == 255
}

test "a drag aims the arrow, a drag of the knob spins, and a pointer that's up does neither" {
  tab = open_page()
  point_on_dial(tab, 0.1, 0.1)
  tab.pointer_down()
  point_on_dial(tab, -0.58, 0.0)
  tab.pointer_up()
  point_on_dial(tab, 0.5, 0.5)
  expect readings(tab) == ["west, 270°", "7.0 cm a year", "9° right per million years"]

  // Nine degrees of spin put the knob 36 degrees north of west.
  point_on_dial(tab, -0.809, -0.588)
  tab.pointer_down()
  point_on_dial(tab, -0.7, 0.0)
  tab.pointer_up()
  expect readings(tab) == ["west, 270°", "7.0 cm a year", "no spin"]
  expect aimed_at(tab) == ["270", "70", "0"]
}

test "a second finger doesn't take over, and an interrupted drag is undone" {
  tab = open_page()
  (x, y) = on_dial(tab, 0.0, 0.58)
  tab.finger_down(map(), x, y)
  tab.finger_down(map(), 30.0, 200.0, finger: 2)
  tab.finger_move(map(), 60.0, 220.0, finger: 2)
  tab.finger_up(finger: 2)
  expect readings(tab)[..2] == ["south, 180°", "7.0 cm a year"]
  tab.cancel_touch()
  expect readings(tab) == first_readings
}

test "the right button doesn't aim" {
  tab = open_page()
  point_on_dial(tab, 0.0, 0.58)
  tab.right_click(map())
  expect readings(tab) == first_readings
}

test "the page fits its window, and the button to shove is in view from the start" {
  (width, height) = each((360, 700), (800, 1000), (1000, 640))
  tab = open_page()
  tab.resize(width, height)
  button = tab.bounding_box("Shove!")
  expect button.y + button.height <= F64(height)
  make_shove(tab, Shove { heading: 90, speed: 60, spin: 0 })
  expect tab.bounding_box(map()).y >= -1.0
  tab.click("Skip to the end")
  for sheet in ["Story", "Islands", "Goals", "Family tree"] {
    tab.click(role(:tab, sheet))
    expect not tab.overflows_horizontally(css("html, .sheet, .timeline"))
  }

  tab.click(css(".tree li:last-child button"))
  card = tab.bounding_box(css(".note"))
  expect card.y >= 0.0 and card.y + card.height <= F64(height)
}

// Whether N, E, S and W are all on the map, and none is under the button to shove. Each is 16
// pixels outside the rim, and reaches 8 from its middle.
fn has_whole_dial(tab: BrowserTab) -> Bool {
  (box, button) = (tab.bounding_box(map()), tab.bounding_box("Shove!"))
  near = [0.0, -1.0, 1.0, -2.0, 2.0]
  reach = 1.0 + 16.0 / (0.39 * min(box.width, box.height))
  [(0.0, -reach), (reach, 0.0), (0.0, reach), (-reach, 0.0)].all(((east, south)) => {
    (x, y) = on_dial(tab, east, south)
    letter = BoundingBox { x: box.x + x - 8.0, y: box.y + y - 8.0, width: 16.0, height: 16.0 }
    8.0 <= x <= box.width - 8.0
      and 8.0 <= y <= box.height - 8.0
      and not letter.overlaps(button)
      and near.any(down => near.any(across => tab.color_at(map(), x + across, y + down).r > 110))
  })
}

test "a low, wide window has a map 240 pixels high, and scrolls to the rest" {
  set_time_limit(120s)
  (width, height) = each((932, 340), (1280, 400))
  tab = open_page()
  tab.resize(width, height)
  wait(1s)
  expect map_size(tab).y >= 240.0 and has_whole_dial(tab)
  expect wheel_to(tab, "Shove!", ".notebook", height)
  tab.click("Shove!")
  tab.type("Time", "200")
  expect map_size(tab).y >= 240.0 and is_on_screen(tab.bounding_box(map()), height)
  for part in [".timeline", ".note", ".side-view", "#map"] {
    expect wheel_to(tab, css(part), ".stage", height)
  }

  for sheet in ["Story", "Islands", "Goals", "Family tree"] {
    expect wheel_to(tab, role(:tab, sheet), ".tally", height)
    tab.click(role(:tab, sheet))
  }
}

// The widths are on each side of every change in the layout.
test "any window from 280 pixels high can show a map of 240 whole, with the whole dial on it" {
  set_time_limit(5m)
  width = each(1152, 1151, 896, 895, 576, 575, 320)
  tab = open_page()
  for is_shoved in [false, true] {
    if is_shoved { make_shove(tab, Shove { heading: 65, speed: 60, spin: 0 }) }

    for height in [280, 340, 383, 384, 420, 460] {
      tab.resize(width, height)
      tab.scroll_by(css("html"), 0.0, tab.bounding_box(map()).y)
      wait(0.5s)
      expect map_size(tab).y >= 240.0 and is_on_screen(tab.bounding_box(map()), height)
      expect is_shoved or has_whole_dial(tab)
    }
  }
}

test "nothing panics under random use" {
  set_time_limit(120s)
  tab = open_page()
  tab.run_random_steps(80)
}
