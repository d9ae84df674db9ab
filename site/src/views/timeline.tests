import test_tabs { BrowserTab, css, wait }
import ../helpers { default_shove, make_shove, map, open_page, open_shoved, wind_to }
import ../rules/shove { Shove }

with test_tabs

fn years(tab: BrowserTab) -> Text { tab.texts(css(".years"))[0] }

test "twenty million years take 32 seconds, and can then be replayed" {
  set_time_limit(120s)
  tab = open_shoved(default_shove)
  expect years(tab) == "0.0 million years" and tab.is_focused("Pause")
  wait(31s)
  expect years(tab).starts_with("19.")
  wait(2s)
  expect years(tab) == "20.0 million years" and tab.is_disabled("Skip to the end")
  tab.click("Replay")
  wait(1s)
  expect years(tab).starts_with("0.") and tab.is_visible("Pause")
}

fn tick(tab: BrowserTab) -> Int { tab.value("Time").to_int() else panic("it's a number") }

// The last finch dies in tick 140. The clock starts at the first frame, a tenth of a second late.
test "time plays four times as fast once the finches are gone, and not before" {
  set_time_limit(120s)
  tab = open_page()
  tab.set_frame_rate(10)
  make_shove(tab, Shove { heading: 270, speed: 90, spin: 0 })
  wait(11.2s)
  expect 138 <= tick(tab) <= 140
  wait(5.1s)
  expect 390 <= tick(tab) <= 395
  wait(0.2s)
  expect tick(tab) == 400

  wind_to(tab, 100)
  tab.click("Play")
  wait(2s)
  expect 123 <= tick(tab) <= 125
}

test "a pause holds the time, winding pauses, and Play goes on from there" {
  tab = open_shoved(default_shove)
  wait(2s)
  tab.click("Pause")
  paused_at = years(tab)
  wait(2s)
  expect years(tab) == paused_at and paused_at.starts_with("1.")
  tab.click("Play")
  wind_to(tab, 250)
  expect years(tab) == "12.5 million years"
  tab.click("Play")
  wait(2s)
  expect years(tab).starts_with("13.")
}

test "no time passes while the tab is hidden" {
  tab = open_shoved(default_shove)
  tab.hide()
  wait(1m)
  tab.show()
  wait(1s)
  expect years(tab).starts_with("0.")
}

test "a shove can't be changed once it's made" {
  tab = open_shoved(Shove { heading: 180, speed: 45, spin: -3 })
  tab.point_at(map(), 100.0, 200.0)
  tab.pointer_down()
  tab.point_at(map(), 200.0, 200.0)
  tab.pointer_up()
  expect tab.is_visible("Shoved south at 4.5 cm a year, turning 3° left per million years.")
}

test "a drag that's still held at the shove can't change it, by moving on or by being undone" {
  tab = open_page()
  box = tab.bounding_box(map())
  tab.finger_down(map(), box.width / 2.0, box.height - 20.0)
  tab.press_in("Shove!", "enter")
  made = "Shoved south at 12.0 cm a year, turning 9° right per million years."
  expect tab.is_visible(made)
  tab.finger_move(map(), 100.0, 200.0)
  expect tab.is_visible(made)
  tab.cancel_touch()
  expect tab.is_visible(made)
}

test "a new shove in the middle of one keeps the aim, and starts from the beginning" {
  tab = open_shoved(Shove { heading: 180, speed: 45, spin: 0 })
  expect tab.is_visible("Shoved south at 4.5 cm a year, with no spin.")
  wait(3s)
  tab.click("New shove")
  wait(3s)
  expect tab.value("Speed") == "45" and tab.is_focused("Shove!")
  tab.click("Shove!")
  expect years(tab) == "0.0 million years"
  tab.click("Skip to the end")
  expect years(tab) == "20.0 million years" and tab.is_focused("Replay")
}
