import test_tabs { BrowserTab, css, role, wait }
import ../helpers { default_shove, doomed, map, open_shoved }
import ../rules/shove { Shove }

with test_tabs

fn open_story(made: Shove, width: Int = 1280) -> BrowserTab {
  tab = open_shoved(made, width: width)
  tab.click(role(:tab, "Story"))
  tab
}

fn line(sentence: Str) -> Text { css(".story button", showing: sentence) }

// How many entries there are, and how many of those are dimmed.
fn counts(tab: BrowserTab) -> (Int, Int) {
  (tab.count(css(".story li")), tab.count(css(".story .later")))
}

fn moment(tab: BrowserTab) -> (Text, Text) { (tab.value("Time"), tab.texts(css(".chosen h2"))[0]) }

test "the story has what has happened so far, oldest first, even after a jump" {
  tab = open_story(Shove { heading: 270, speed: 90, spin: 0 })
  expect tab.texts(role(:tab)) == ["Family tree", "Story", "Islands", "Goals"]
  tab.type("Time", "66")
  expect tab.texts(css(".story li")) == [
    "0.0 The Alba ground finch lives on Alba.",
    "0.9 Brisa rises from the sea.",
    "1.1 The Alba ground finch flies from Alba to Brisa, across 31 km of sea.",
    "1.5 The Brisa ground finch arises from the Alba ground finch.",
    "1.7 Coral rises from the sea.",
    "2.1 The Brisa ground finch flies from Brisa to Coral, across 40 km of sea.",
    "2.6 Duna rises from the sea.",
    "3.3 The Coral ground finch arises from the Brisa ground finch.",
  ]
  tab.click("Skip to the end")
  expect counts(tab) == (40, 0)
}

test "going back keeps the story and dims what's later, and a new shove starts it afresh" {
  tab = open_story(default_shove)
  tab.type("Time", "200")
  expect counts(tab) == (47, 0)
  for _ in 0..2 {
    tab.click(line("The Duna warbler finch arises from the Duna cactus finch."))
    wait(1s)
    expect moment(tab) == ("123", "Duna warbler finch") and counts(tab) == (47, 27)
    expect tab.count(css(".story li:nth-child(n + 21).later")) == 27
  }

  tab.click("Skip to the end")
  expect counts(tab) == (98, 0)
  tab.click("Replay")
  expect counts(tab) == (98, 97)
  tab.click("New shove")
  tab.click("Shove!")
  tab.click(role(:tab, "Story"))
  expect counts(tab) == (1, 0)
}

test "the story and the tally count a flight from when it sets off" {
  tab = open_story(default_shove)
  tab.click("Skip to the end")
  expect counts(tab) == (98, 0) and tab.texts(css(".tally dd")).join(" ") == "5 9 26 8 21"
  tab.click(line("The Alba ground finch flies from Alba to Brisa"))
  expect moment(tab) == ("28", "Alba ground finch")
  expect tab.texts(css(".tally dd")).join(" ") == "2 0 1 1 0"
}

// The first three events are in ticks 12, 17 and 21, and the fourth in tick 30.
test "time that plays adds to the story, even while another tab is open" {
  tab = open_shoved(doomed)
  wait(2.25s)
  tab.type("Time", "12")
  tab.click(role(:tab, "Story"))
  expect counts(tab) == (4, 2)
}

test "each kind of entry pauses at its tick and chooses its subject, by pointer or keyboard" {
  tab = open_story(doomed)
  by_keyboard = each(false, true)
  tab.type("Time", "100")
  for (sentence, tick, subject) in [
    ("Brisa rises", "17", "Brisa"),
    ("Brisa sinks", "79", "Brisa"),
    ("The Alba cactus finch flies", "21", "Alba cactus finch"),
    ("The Brisa ground finch arises", "58", "Brisa ground finch"),
    ("The Duna ground finch arises", "82", "Duna ground finch"),
    ("The Brisa ground finch dies", "70", "Brisa ground finch"),
    ("lives on Alba", "0", "Alba ground finch"),
  ] {
    tab.click("Play")
    if by_keyboard { tab.press_in(line(sentence), "enter") } else { tab.click(line(sentence)) }
    expect moment(tab) == ("{tick}", "{subject}") and tab.is_visible("Play")
  }
}

test "on a phone, choosing an entry brings the map into view" {
  tab = open_story(default_shove, width: 390)
  tab.click("Skip to the end")
  tab.scroll_by(css("html"), 0.0, 2000.0)
  expect tab.bounding_box(map()).y < -200.0
  tab.click(line("Nube rises"))
  wait(1s)
  box = tab.bounding_box(map())
  expect box.y >= -1.0 and box.y + box.height <= tab.bounding_box(css(".note")).y
}

// Whether the last entry that isn't dimmed is wholly inside the list's box.
fn keeps_up(tab: BrowserTab) -> Bool {
  list = tab.bounding_box(css(".story"))
  latest = tab.bounding_boxes(css(".story li:not(.later)")).last() else panic("there's always one")
  list.y - 1.0 <= latest.y and latest.y + latest.height <= list.y + list.height + 1.0
}

// In the low window, the notebook could scroll too.
test "while time plays or replays, the list scrolls to keep up, and nothing else does" {
  set_time_limit(5m)
  (width, height) = each((1280, 800), (1000, 340), (390, 800))
  tab = open_shoved(default_shove, width: width, height: height)
  tab.click(role(:tab, "Story"))
  tab.type("Time", "350")
  for button in ["Play", "Replay"] {
    tab.click(button)
    before = tab.bounding_boxes(css("html, h1, .tally, .story"))
    for _ in 0..5 {
      wait(1s)
      expect keeps_up(tab) and tab.bounding_boxes(css("html, h1, .tally, .story")) == before
    }
  }
}

test "the list opens at the time that's shown, and stays still when an entry is chosen" {
  tab = open_shoved(Shove { heading: 140, speed: 95, spin: -10 })
  tab.click("Skip to the end")
  tab.type("Time", "149")
  tab.click(role(:tab, "Story"))
  expect keeps_up(tab)

  // This hides the last three of that tick's four entries.
  tab.type("Time", "400")
  tab.scroll_by(css(".story"), 0.0, -5000.0)
  (list, iris) = (tab.bounding_box(css(".story")), line("Iris rises"))
  tab.scroll_by(css(".story"), 0.0, tab.bounding_box(iris).y - list.y - list.height + 30.0)
  before = tab.bounding_box(iris)
  tab.click(iris)
  wait(1s)
  expect tab.value("Time") == "149" and tab.bounding_box(iris) == before and not keeps_up(tab)
}

test "just the flights of the chosen species' journey are marked, with an icon" {
  tab = open_story(default_shove)
  tab.click("Skip to the end")
  marked = css(".story li:has([aria-label='Part of the journey'] svg)")
  expect tab.count(marked) == 0
  tab.click(line("The Faro cactus finch dies out."))
  expect tab.texts(marked).map(text => "{text.cut(',').0}") == [
    "3.3 The Alba cactus finch flies from Alba to Coral",
    "5.5 The Alba cactus finch flies from Coral to Espuma",
    "6.1 The Alba cactus finch flies from Espuma to Faro",
  ]
  tab.press("escape")
  expect tab.count(marked) == 0
}
