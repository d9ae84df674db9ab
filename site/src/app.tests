import test_tabs { BrowserTab, css, wait }
import ./helpers { aimed_at, map, on_dial, open_page }

with test_tabs

fn readings(tab: BrowserTab) -> List<Text> { tab.texts(css(".reading")) }

const first_readings: List<Text> = ["northeast, 65°", "6.0 cm a year", "9° right per million years"]

fn point_on_dial(tab: BrowserTab, east: F64, south: F64) {
  (x, y) = on_dial(tab, east, south)
  tab.point_at(map(), x, y)
}

test "the first island starts over the hotspot, and a shove carries it off" {
  tab = open_page()
  (x, y) = on_dial(tab, 0.0, 0.0)
  expect tab.color_at(map(), x, y).r > 200
  tab.click("Shove!")
  tab.click("Skip to the end")
  wait(3s)
  expect tab.color_at(map(), x, y).r < 100
}

test "the sliders aim the shove, and the arrow on the map follows them" {
  tab = open_page()
  expect readings(tab) == first_readings
  (x, y) = on_dial(tab, 0.0, 0.8)
  expect tab.color_at(map(), x, y).r < 100
  tab.type("Direction", "180")
  tab.type("Speed", "120")
  tab.type("Spin", "-12")
  wait(1s)
  expect readings(tab) == ["south, 180°", "12.0 cm a year", "12° left per million years"]
  expect tab.color_at(map(), x, y).r == 255
}

test "a drag aims the arrow, a drag of the knob spins, and a pointer that's up does neither" {
  tab = open_page()
  point_on_dial(tab, 0.1, 0.1)
  tab.pointer_down()
  point_on_dial(tab, -0.58, 0.0)
  tab.pointer_up()
  point_on_dial(tab, 0.5, 0.5)
  expect readings(tab) == ["west, 270°", "7.0 cm a year", "9° right per million years"]

  // Nine degrees of spin put the knob 36 degrees north of west.
  point_on_dial(tab, -0.809, -0.588)
  tab.pointer_down()
  point_on_dial(tab, -0.7, 0.0)
  tab.pointer_up()
  expect readings(tab) == ["west, 270°", "7.0 cm a year", "no spin"]
  expect aimed_at(tab) == ["270", "70", "0"]
}

test "a second finger doesn't take over, and an interrupted drag is undone" {
  tab = open_page()
  (x, y) = on_dial(tab, 0.0, 0.58)
  tab.finger_down(map(), x, y)
  tab.finger_down(map(), 30.0, 200.0, finger: 2)
  tab.finger_move(map(), 60.0, 220.0, finger: 2)
  tab.finger_up(finger: 2)
  expect readings(tab)[..2] == ["south, 180°", "7.0 cm a year"]
  tab.cancel_touch()
  expect readings(tab) == first_readings
}

test "the right button doesn't aim" {
  tab = open_page()
  point_on_dial(tab, 0.0, 0.58)
  tab.right_click(map())
  expect readings(tab) == first_readings
}

test "nothing panics under random use" {
  set_time_limit(120s)
  tab = open_page()
  tab.run_random_steps(80)
}
