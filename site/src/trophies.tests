import test_tabs { BrowserTab, css, open_blank_tab, role, wait }
import ./helpers { aimed_at, fast_east, make_shove, open_page, open_shoved, slow_east }
import ./rules/ecology
import ./rules/shove { Speed }

with test_tabs

fn met(tab: BrowserTab) -> List<Text> { tab.texts(css(".met b")) }

test "goals are met at the end and not before, once each, and are kept" {
  tab = open_shoved(slow_east)
  tab.click(role(:tab, "Goals"))
  tab.type("Time", "399")
  expect tab.is_visible("Goals: 0 of 7 met")
  tab.click("Skip to the end")
  expect met(tab) == ["Keep up", "High life"] and tab.is_visible("Goal met: Keep up and High life")
  tab.click("Replay")
  tab.click("Skip to the end")
  expect tab.count(css(".toast")) == 1

  tab.reload()
  expect met(tab) == ["Keep up", "High life"] and tab.is_visible("Goals: 2 of 7 met")
}

test "a goal remembers the shove that first met it" {
  tab = open_shoved(slow_east)
  tab.click("Skip to the end")
  tab.click("New shove")
  make_shove(tab, fast_east)
  tab.click("Skip to the end")
  tab.click(role(:tab, "Goals"))
  expect met(tab) == ["Keep up", "High life", "Tailwind"]
  tab.click("Met. Aim again for Keep up")
  expect tab.value("Speed") == "20"
  tab.click("Met. Aim again for Tailwind")
  expect tab.value("Speed") == "100"
}

// This shove met High life until a flight in tick 276 had to give way to a split.
test "a goal stays won, even if its shove no longer meets it" {
  made = Shove { heading: 40, speed: 24, spin: -28 }
  expect not goals.is_met(:high_life, ecology.play_out(made))
  tab = open_blank_tab()
  tab.store(
    :local,
    "goals",
    `{"trophies":[{"goal":"high_life","shove":{"heading":40,"speed":24,"spin":-28}}]}`,
  )
  tab.visit("/")
  tab.click("Met. Aim again for High life")
  tab.click("Shove!")
  tab.click("Skip to the end")
  tab.reload()
  expect saved(tab)
    == [Trophy { goal: :high_life, shove: made }, Trophy { goal: :keep_up, shove: made }]
  expect met(tab) == ["Keep up", "High life"]
}

test "saved goals that make no sense are ignored" {
  tab = open_blank_tab()
  tab.store(
    :local,
    "goals",
    `{"trophies":[{"goal":"aviary","shove":{"heading":9,"speed":900,"spin":0}}]}`,
  )
  tab.visit("/")
  expect tab.is_visible("Goals: 0 of 7 met")
}

fn covers_title_or_button(tab: BrowserTab) -> Bool {
  toast = tab.bounding_box(css(".toast"))
  tab.bounding_boxes(css("h1, .zoom")).any(box => box.overlaps(toast))
}

test "on a phone, the toast covers neither the title nor the zoom button" {
  tab = open_shoved(fast_east, width: 390)
  tab.click("Skip to the end")
  wait(1s)
  expect tab.is_visible("Goal met: Keep up and Tailwind") and not covers_title_or_button(tab)
}

// A toast stays put as the page scrolls, and a touch screen has larger buttons. The layout changes
// at 896 pixels.
test "in any window, however far it's scrolled, the toast is in view and clear of those" {
  set_time_limit(5m)
  (width, height) = each((320, 568), (480, 800), (667, 375), (895, 600), (896, 600), (1280, 800))
  tab = open_blank_tab()
  if each(true, false) { tab.add_touch_screen() }
  tab.resize(width, height)
  tab.set_frame_rate(4)
  tab.visit("/?heading=90&speed=20&spin=0")
  tab.click("Shove!")
  tab.click("Skip to the end")
  wait(1s)
  tab.scroll_by(css("html"), 0.0, -2000.0)
  expect tab.bounding_box(css("h1")).y == 0.0
  for _ in 0..6 {
    toast = tab.bounding_box(css(".toast"))
    expect toast.y >= 0.0 and toast.y + toast.height <= F64(height)
    expect not covers_title_or_button(tab)
    tab.scroll_by(css("html"), 0.0, 20.0)
  }
}

// Three toasts are the most that show at once, unless they're warnings.
test "where the notebook is beside the map, toasts stay off the map, the title and New shove" {
  set_time_limit(5m)
  (width, height) = each((896, 320), (896, 600), (1280, 800))
  tab = open_blank_tab()
  if each(true, false) { tab.add_touch_screen() }
  tab.resize(width, height)
  tab.set_frame_rate(4)
  tab.visit("/")
  tab.click("Shove!")
  tab.click("Skip to the end")
  for count in 1..=3 {
    wait(500ms)
    expect tab.count(css(".toast")) == count
    list = tab.bounding_box(css(".toasts"))
    expect not tab.bounding_boxes(css("#map, h1, .shove-made")).any(box => box.overlaps(list))
    expect list.x + list.width <= F64(width) and list.y + list.height <= F64(height)
    tab.click("Copy link")
  }
}

fn finish_again(tab: BrowserTab) {
  tab.click("Replay")
  tab.click("Skip to the end")
}

test "goals that couldn't be saved are saved by a replay, without a second toast" {
  tab = open_page()
  tab.set_storage_full(true)
  make_shove(tab, slow_east)
  tab.click("Skip to the end")
  expect tab.is_visible("Your changes couldn't be saved on this device.")
  expect tab.count(css(".toast")) == 1
  wait(6s)
  tab.set_storage_full(false)
  finish_again(tab)
  expect tab.count(css(".toast")) == 0

  tab.reload()
  expect met(tab) == ["Keep up", "High life"]
  for title in ["Keep up", "High life"] {
    tab.type("Speed", "77")
    tab.click("Met. Aim again for {title}")
    expect aimed_at(tab) == ["90", "20", "0"]
  }
}

// Three shoves to the east, and the goals that each one meets.
table East | speed: Speed | goals: List<Goal> {
  slow     | 20           | [:keep_up, :high_life]
  fast     | 100          | [:keep_up, :tailwind]
  doomed   | 120          | []
}

fn saved(tab: BrowserTab) -> List<Trophy> {
  (json.decode<Cabinet>(tab.stored(:local, "goals") else `{}`)).trophies
}

// The storage is full for two shoves, and has room for the third.
test "any end saves every goal so far, with its first shove, and none is announced twice" {
  set_time_limit(5m)
  played: List<East> = [:slow, each(East.fast, East.doomed), each(East.all)]
  has_other_tab = each(false, true)
  tab = open_page()
  var wanted = List<Trophy>()
  for turn, east in played {
    tab.set_storage_full(turn < 2)
    if turn == 2 and has_other_tab {
      theirs = Trophy { goal: :aviary, shove: Shove { heading: 1, speed: 50, spin: 2 } }
      tab.store(:local, "goals", json.encode(Cabinet { trophies: [theirs] }))
      wanted.push(theirs)
    }

    made = Shove { heading: 90, speed: east.speed, spin: 0 }
    make_shove(tab, made)
    tab.click("Skip to the end")
    won = east.goals.filter(goal => not wanted.any(trophy => trophy.goal == goal))
    for goal in won { wanted.push(Trophy { goal, shove: made }) }

    expect tab.count(css(".toast")) == min(won.size, 1)
    if not won.is_empty() { tab.click(css(".toast button")) }
    tab.click("New shove")
  }

  expect saved(tab).sorted_by(it => Int(it.goal)) == wanted.sorted_by(it => Int(it.goal))
  expect not tab.is_visible("Your changes couldn't be saved on this device.")
}

test "while the storage stays full, goals stay met, and another tab's are left as they are" {
  (tab, other) = (open_page(), open_shoved(fast_east))
  other.click("Skip to the end")
  other.close()
  before = saved(tab)
  tab.set_storage_full(true)
  make_shove(tab, slow_east)
  tab.click("Skip to the end")
  tab.click(css(".toast button"))
  finish_again(tab)
  tab.click(role(:tab, "Goals"))
  expect met(tab) == ["Keep up", "High life", "Tailwind"] and saved(tab) == before
  expect tab.is_visible("Your changes couldn't be saved on this device.")
  expect tab.count(css(".toast")) == 0
}
