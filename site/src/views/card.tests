import test_tabs { BoundingBox, BrowserTab, css, role, wait }
import ../helpers { default_shove, doomed, is_on_screen, map, open_page, open_shoved, slow_east, wheel_to }
import ../rules/ecology
import ../rules/shove { Shove }

with test_tabs

fn card(tab: BrowserTab) -> List<Text> { tab.texts(css(".note h2, .note p")) }

fn follow(tab: BrowserTab, link: Str) { tab.click(css(".note button", text: link)) }

test "a species' card gives its parent, its island of origin and its fate" {
  tab = open_shoved(doomed)
  tab.type("Time", "60")
  tab.click("Brisa ground finch")
  origin = "It cracks seeds with a heavy beak. It arose on Brisa at 2.9 million years, from the Alba ground finch."
  travels = "Its ancestors made 1 flight from Alba."
  expect card(tab) == ["Brisa ground finch", "{origin} It lives on Brisa. {travels}"]
  tab.type("Time", "70")
  expect card(tab)[1] == "{origin} It died out at 3.5 million years. {travels}"

  follow(tab, "Alba ground finch")
  expect card(tab)[1].ends_with("all the others descend from it. It lives on Alba, Coral and Duna.")
  tab.press("escape")
  expect not tab.is_visible("Close the card")
}

test "a species' card counts its ancestors' flights" {
  tab = open_shoved(default_shove)
  tab.click("Skip to the end")
  tab.click("Faro cactus finch †")
  expect card(tab)[1].ends_with("million years. Its ancestors made 3 flights from Alba.")
  expect tab.is_visible("Show journey")
  follow(tab, "Alba cactus finch")
  expect card(tab)[1].ends_with("million years. Its ancestors never left Alba.")
  expect not tab.is_visible("Show journey")
  follow(tab, "Alba ground finch")
  expect not card(tab)[1].contains("ancestors") and not tab.is_visible("Show journey")
}

fn holds(outer: BoundingBox, inner: BoundingBox) -> Bool {
  outer.x <= inner.x
    and inner.x + inner.width <= outer.x + outer.width
    and outer.y <= inner.y
    and inner.y + inner.height <= outer.y + outer.height
}

test "a long card can be read whole, and doesn't hide the tree's last row" {
  set_time_limit(120s)
  width = each(320, 390, 896, 1152)
  tab = open_shoved(Shove { heading: 195, speed: 95, spin: -25 }, width: width)
  tab.click("Skip to the end")
  for (name, flights) in [("Sol warbler finch", 18), ("Espuma ground finch †", 4)] {
    tab.press_in(name, "enter")
    expect card(tab)[1].ends_with("Its ancestors made {flights} flights from Alba.")
    note = tab.bounding_box(css(".note"))
    expect holds(BoundingBox { x: 0.0, y: 0.0, width: F64(width), height: 800.0 }, note)
    expect tab.bounding_boxes(css(".note :is(h2, p, button)")).all(part => holds(note, part))
    tab.scroll_by(css("html"), 0.0, 5000.0)
    expect not tab.bounding_box(css(".tree li:last-child")).overlaps(note)
  }
}

// Whether these are all on the screen, each starting where the one before ends.
fn are_stacked(tab: BrowserTab, parts: Str, height: Int) -> Bool {
  boxes = tab.bounding_boxes(css(parts))
  var edge = boxes[0].y
  for box in boxes {
    if (box.y - edge).abs() > 1.0 { return false }
    edge = box.y + box.height
  }

  boxes[0].y > -1.0 and edge < F64(height) + 1.0
}

const stage = "#map, .timeline, .note, .side-view"

fn choose_from_story(width: Int, height: Int) -> BrowserTab {
  tab = open_shoved(default_shove, width: width, height: height)
  tab.type("Time", "200")
  tab.click(role(:tab, "Story"))
  sentence = "The Garza ground finch arises from the Espuma ground finch."
  tab.click(css(".story button", showing: sentence))
  wait(1s)
  tab
}

fn scroll(tab: BrowserTab, pixels: F64) {
  tab.scroll_by(css("html"), 0.0, pixels)
  wait(0.5s)
}

fn is_at_foot(tab: BrowserTab, height: Int) -> Bool {
  note = tab.bounding_box(css(".note"))
  (note.y + note.height).is_near(F64(height), 1.0)
}

// The lower screen has no room for the title as well.
test "on a phone, an entry or Show journey shows the map, the card and the side view together" {
  set_time_limit(120s)
  height = each(800, 750)
  tab = choose_from_story(390, height)
  expect card(tab)[0] == "Garza ground finch" and are_stacked(tab, stage, height)
  note = tab.bounding_box(css(".note"))
  expect tab.bounding_boxes(css(".note :is(h2, p, button)")).all(part => holds(note, part))

  scroll(tab, 900.0)
  expect is_at_foot(tab, height) and tab.bounding_box(css(".story")).y < note.y
  tab.click("Show journey")
  wait(1s)
  expect are_stacked(tab, stage, height)

  scroll(tab, -900.0)
  tab.click("Show journey")
  wait(1s)
  expect are_stacked(tab, stage, height)
}

test "on a phone with no room for the side view, the map and the card are still shown" {
  tab = choose_from_story(320, 568)
  expect are_stacked(tab, "#map", 568) and is_at_foot(tab, 568)
}

test "on a phone with no room for the card either, that starts where the map ends" {
  tab = choose_from_story(667, 375)
  (box, note) = (tab.bounding_box(map()), tab.bounding_box(css(".note")))
  expect is_on_screen(box, 375) and note.y.is_near(box.y + box.height, 0.1)
}

// Whether the whole map is on the screen, with none of it under the card or the side view.
fn shows_whole_map(tab: BrowserTab, height: Int) -> Bool {
  box = tab.bounding_box(map())
  is_on_screen(box, height)
    and tab.bounding_boxes(css(".note, .side-view")).all(it => it.y > box.y + box.height - 0.1)
}

const due_north = Shove { heading: 0, speed: 40, spin: 0 }

test "on a phone held sideways, Show journey shows the whole map, and the card takes a scroll" {
  set_time_limit(120s)
  (width, height) = each((844, 340), (800, 280), (932, 340))
  tab = open_shoved(due_north, width: width, height: height)
  tab.click("Skip to the end")
  tab.click(css(".tree button", showing: "Humo parrot finch"))
  wait(1s)
  expect is_on_screen(tab.bounding_box(css(".note")), height)
  tab.click("Show journey")
  wait(1s)
  expect shows_whole_map(tab, height)
  expect wheel_to(tab, css(".note"), "#map", height) and card(tab)[0] == "Humo parrot finch"
}

test "on a phone held sideways, an entry shows the whole map, and the card is back at the story" {
  tab = open_shoved(due_north, width: 844, height: 340)
  tab.click("Skip to the end")
  tab.click(role(:tab, "Story"))
  tab.click(css(".story button", showing: "The Humo parrot finch arises"))
  wait(1s)
  expect shows_whole_map(tab, 340)
  scroll(tab, tab.bounding_box(css(".story")).y - 50.0)
  expect is_on_screen(tab.bounding_box(css(".story")), 340) and is_at_foot(tab, 340)
  expect card(tab)[0] == "Humo parrot finch"
}

test "on a phone held sideways, the next choice brings the whole card back" {
  width = each(844, 932)
  tab = open_shoved(due_north, width: width, height: 340)
  tab.click("Skip to the end")
  tab.click(css(".tree button", showing: "Humo parrot finch"))
  tab.click("Show journey")
  wait(1s)
  expect not is_on_screen(tab.bounding_box(css(".note")), 340)
  tab.fire_event(css(".note button", text: "Humo"), "click")
  wait(1s)
  expect card(tab)[0] == "Humo" and is_at_foot(tab, 340)
}

// The cards are a species' with a long journey, and an island's.
test "in any window, an entry or Show journey shows the whole map, and the whole card can follow" {
  set_time_limit(5m)
  width = each(320, 568, 895, 896, 1152)
  tab = open_shoved(Shove { heading: 195, speed: 95, spin: -25 }, width: width)
  tab.click("Skip to the end")
  tab.click(role(:tab, "Story"))
  for height in [280, 420, 560] {
    tab.resize(width, height)
    for button in [
      css(".story button", showing: "The Sol warbler finch arises"),
      "Show journey",
      css(".story button", showing: "Sol rises"),
    ] {
      if height == 420 {
        scroll(tab, 5000.0)
        tab.click(button)
      } else {
        tab.press_in(button, "enter")
      }

      wait(0.5s)
      expect shows_whole_map(tab, height) and wheel_to(tab, css(".note"), "#map", height)
    }
  }
}

test "however far a phone is scrolled, the whole card is in view, and leaves no empty band" {
  set_time_limit(120s)
  tab = choose_from_story(390, 800)
  for _ in 0..10 {
    scroll(tab, 90.0)
    [bar, note, side] =
      tab.bounding_boxes(css(".timeline, .note, .side-view")) else panic("there's one of each")
    expect are_stacked(tab, ".note", 800)
    above_side = if is_at_foot(tab, 800) { bar } else { note }
    expect side.y.is_near(above_side.y + above_side.height, 1.0)
  }

  // Down in the notebook, the card comes and goes without moving anything.
  before = tab.bounding_box(css(".story"))
  tab.click("Close the card")
  wait(1s)
  expect tab.bounding_box(css(".story")) == before
}

// Whether what has the focus is on the screen, and clear of the card and of Shove!, unless it's in
// one.
fn shows_focus(tab: BrowserTab, height: Int) -> Bool {
  box = tab.bounding_box(css(":focus"))
  covers = tab.bounding_boxes(css(".note, .shove")).count(cover => box.overlaps(cover))
  is_on_screen(box, height) and covers == tab.count(css(".note :focus, .shove:focus"))
}

// Goes from the first of a list's buttons to the last, and back.
fn tab_through(tab: BrowserTab, list: Str, count: Int, height: Int) {
  for (key, end) in [("tab", "last"), ("shift+tab", "first")] {
    for _ in 1..count {
      expect shows_focus(tab, height)
      tab.press(key)
    }

    expect shows_focus(tab, height) and tab.is_focused(css("{list} li:{end}-child button"))
  }
}

test "Tab shows each of the tree's rows and the story's entries, clear of the card" {
  set_time_limit(5m)
  (width, height) = each((800, 600), (853, 533))
  tab = open_shoved(default_shove, width: width, height: height)
  tab.click("Skip to the end")
  tab.press_in("Alba ground finch †", "enter")
  tab_through(tab, ".tree", 29, height)
  tab.press_in(role(:tab, "Family tree"), "right")
  tab.focus(css(".story li:first-child button"))
  tab_through(tab, ".story", 98, height)
  expect card(tab)[0] == "Alba ground finch"
}

// Presses a key until the focus is on a target, and looks at every stop on the way.
fn walk_to(tab: BrowserTab, key: Str, target: Str, height: Int) {
  for _ in 0..40 {
    tab.press(key)
    wait(0.5s)
    expect shows_focus(tab, height)
    if tab.is_focused(target) { return }
  }

  panic("the focus never got there")
}

test "in any window, every stop of Tab and Shift+Tab is on the screen, with nothing over it" {
  set_time_limit(5m)
  (width, height) = each((320, 280), (320, 568), (800, 280), (932, 340))
  tab = open_page("/?heading=90&speed=120&spin=0")
  tab.resize(width, height)
  tab.focus("Shove!")
  walk_to(tab, "shift+tab", "Direction", height)
  walk_to(tab, "tab", "Shove!", height)
  tab.press("enter")
  tab.type("Time", "60")

  // The card that Enter opens mustn't cover that row either.
  walk_to(tab, "tab", "Brisa ground finch", height)
  tab.press("enter")
  wait(0.5s)
  expect card(tab)[0] == "Brisa ground finch" and shows_focus(tab, height)
  for sheet in ["Family tree", "Story", "Islands"] {
    tab.press_in(role(:tab, sheet), "enter")
    walk_to(tab, "shift+tab", css(".zoom"), height)
    walk_to(tab, "tab", css(".sheet :is(ol, tbody) > :last-child button"), height)
  }
}

test "an island's card follows it from its eruption to its drowning" {
  tab = open_shoved(doomed)
  tab.type("Time", "60")
  tab.click("Brisa ground finch")
  follow(tab, "Brisa")
  for (tick, condition, residents) in [
    (14, "It's erupting, 1,500 m under water.", "No finches live here."),
    (16, "It's erupting, just under water.", "No finches live here."),
    (18, "It's erupting, and is 600 m high.", "No finches live here."),
    (
      31,
      "It rose to 900 m, and has worn down to 720 m.",
      "Home to: Alba ground finch, Alba cactus finch",
    ),
    (99, "It rose to 900 m, and has sunk 100 m under water.", "No finches live here."),
  ] {
    tab.type("Time", "{tick}")
    expect card(tab) == ["Brisa", "It was born at 0.6 million years. {condition}", residents]
  }

  tab.click("Close the card")
  expect card(tab)[0] != "Brisa"
}

fn choose_island(tab: BrowserTab, name: Str) {
  tab.click(role(:tab, "Islands"))
  tab.click(css("tbody button", text: name))
}

test "an island's card lapses before its birth, and is back from that tick" {
  tab = open_shoved(doomed)
  tab.type("Time", "60")
  choose_island(tab, "Coral")
  tab.type("Time", "26")
  expect card(tab)[..2] == ["Newest species", "Alba cactus finch"]
  expect not tab.is_visible("Close the card")
  tab.type("Time", "27")
  expect card(tab)[..2]
    == ["Coral", "It was born at 1.3 million years. It's erupting, 3,000 m under water."]
  expect tab.is_visible("Close the card")
}

test "Alba's card has it erupting at the shove, with the founders on it" {
  tab = open_shoved(default_shove)
  tab.type("Time", "0")
  choose_island(tab, "Alba")
  expect card(tab) == [
    "Alba",
    "It was born just before the shove. It's erupting, and is 600 m high.",
    "Home to: Alba ground finch",
  ]
}

test "with nothing chosen, the card tells of the newest species, and then of the end" {
  tab = open_shoved(doomed)
  tab.type("Time", "11")
  expect card(tab)[0] == "One flock, on one volcano"
  tab.type("Time", "12")
  expect card(tab)[1..]
    == ["Alba cactus finch", "Found a new food, and split from the Alba ground finch."]
  tab.type("Time", "118")
  expect card(tab)[1..] == [
    "Duna ground finch",
    "Cut off by the sea from the Alba ground finch. It died out at 5.1 million years.",
  ]

  // When Faro peaks, 117.7 km between summits less shores of 13.4 and 10.0 km leave 94.4 km of sea.
  tab.type("Time", "119")
  expect card(tab)[0] == "The finches are gone"
  expect card(tab)[1]
    == "The last of them starved as Espuma wore away, at 5.9 million years. "
      + "Faro came within range, but none of them found it in time."
}

test "the news of the newest species says when it died out, once it has" {
  tab = open_shoved(Shove { heading: 0, speed: 114, spin: -30 })
  tab.type("Time", "80")
  [tip, name, news] = card(tab) else panic("the card has three parts")
  expect tip == "Newest species" and not news.contains("died")
  for tick in [81, 84] {
    tab.type("Time", "{tick}")
    expect card(tab) == [tip, name, "{news} It died out at 4.0 million years."]
  }
}

test "the news of a species names its own parent, and shows its own color and beak" {
  tab = open_shoved(slow_east)
  tab.type("Time", "194")
  expect card(tab)[1..]
    == ["Brisa parrot finch", "Found a new food, and split from the Brisa warbler finch."]
  expect tab.attribute(css(".note .portrait circle[r='19']"), "fill") == "hsl(232 62% 56%)"
  hooked = tab.attribute(css(".note .beak"), "d")
  tab.click("Brisa parrot finch")
  expect tab.attribute(css(".note .beak"), "d") == hooked
  expect tab.attribute(css(".note .portrait circle[r='19']"), "fill") == "hsl(232 62% 56%)"
  follow(tab, "Brisa warbler finch")
  expect tab.attribute(css(".note .beak"), "d") != hooked
}

test "if the finches survive, the ending agrees with the tree" {
  tab = open_shoved(slow_east)
  tab.click("Skip to the end")
  expect (tab.count(css(".tree li")), tab.count(css(".tree .extinct"))) == (10, 5)
  expect card(tab)[0] == "The finches made it"
  expect card(tab)[1]
    == "One flock became 10 species, with 5 still living on 4 islands. The tallest peak reached 4,200 m."
}

test "if the last finch starves in the very last tick, the finches are gone" {
  tab = open_shoved(Shove { heading: 25, speed: 103, spin: 19 })
  tab.type("Time", "399")
  expect card(tab)[0] == "Newest species"
  tab.type("Time", "400")
  expect card(tab)[..2] == [
    "The finches are gone",
    "The last of them starved as Perla wore away, at 20.0 million years. "
      + "Quilla came within range, but none of them found it in time.",
  ]
}

// The founders spread to five more islands before their first split, in tick 129.
test "the card doesn't speak of one flock once the founders have spread" {
  tab = open_shoved(Shove { heading: 345, speed: 64, spin: -24 })
  tab.type("Time", "128")
  expect card(tab) == [
    "One species, on 6 islands",
    "The Alba ground finch has crossed the sea. It lives on Alba, Brisa, Coral, Duna, Espuma and Faro.",
  ]
}

test "until the first split, the card counts the islands that have finches in the table" {
  set_time_limit(120s)
  made = Shove { heading: each(90, 345), speed: each(20, 64, 120), spin: each(-24, 30) }
  tab = open_shoved(made)
  tab.click(role(:tab, "Islands"))
  lineage = ecology.play_out(made)
  for tick in lineage.flocks.flat_map(flock => [Int(flock.from), flock.until]) {
    if lineage.species.count(species => species.born <= tick) > 1 or tick > 400 { continue }
    tab.type("Time", "{tick}")
    homes = tab.texts(css("tbody tr")).filter(row => not row.ends_with(" 0"))
    expect card(tab)[0] == match homes {
      [] => "The finches are gone"
      [home] if home.starts_with("Alba") => "One flock, on one volcano"
      else => "One species, on {homes.size.with_noun("island", "islands")}"
    }
  }
}
