import test_tabs { BrowserTab, css, role }
import ../helpers { card, default_shove, doomed, open_shoved, slow_east }
import ../rules/ecology
import ../rules/shove { Shove }

with test_tabs

fn follow(tab: BrowserTab, link: Str) { tab.click(css(".note button", text: link)) }

test "a species' card gives its parent, its island of origin and its fate" {
  tab = open_shoved(doomed)
  tab.type("Time", "60")
  tab.click("Brisa ground finch")
  origin = "It cracks seeds with a heavy beak. It arose on Brisa at 2.9 million years, from the Alba ground finch."
  travels = "Its ancestors made 1 flight from Alba."
  expect card(tab) == ["Brisa ground finch", "{origin} It lives on Brisa. {travels}"]
  tab.type("Time", "70")
  expect card(tab)[1] == "{origin} It died out at 3.5 million years. {travels}"

  follow(tab, "Alba ground finch")
  expect card(tab)[1].ends_with("all the others descend from it. It lives on Alba, Coral and Duna.")
  tab.press("escape")
  expect not tab.is_visible("Close the card")
}

test "a species' card counts its ancestors' flights" {
  tab = open_shoved(default_shove)
  tab.click("Skip to the end")
  tab.click("Faro cactus finch †")
  expect card(tab)[1].ends_with("million years. Its ancestors made 3 flights from Alba.")
  expect tab.is_visible("Show journey")
  follow(tab, "Alba cactus finch")
  expect card(tab)[1].ends_with("million years. Its ancestors never left Alba.")
  expect not tab.is_visible("Show journey")
  follow(tab, "Alba ground finch")
  expect not card(tab)[1].contains("ancestors") and not tab.is_visible("Show journey")
}

test "an island's card follows it from its eruption to its drowning" {
  tab = open_shoved(doomed)
  tab.type("Time", "60")
  tab.click("Brisa ground finch")
  follow(tab, "Brisa")
  for (tick, condition, residents) in [
    (14, "It's erupting, 1,500 m under water.", "No finches live here."),
    (16, "It's erupting, just under water.", "No finches live here."),
    (18, "It's erupting, and is 600 m high.", "No finches live here."),
    (
      31,
      "It rose to 900 m, and has worn down to 720 m.",
      "Home to: Alba ground finch, Alba cactus finch",
    ),
    (99, "It rose to 900 m, and has sunk 100 m under water.", "No finches live here."),
  ] {
    tab.type("Time", "{tick}")
    expect card(tab) == ["Brisa", "It was born at 0.6 million years. {condition}", residents]
  }

  tab.click("Close the card")
  expect card(tab)[0] != "Brisa"
}

fn choose_island(tab: BrowserTab, name: Str) {
  tab.click(role(:tab, "Islands"))
  tab.click(css("tbody button", text: name))
}

test "an island's card lapses before its birth, and is back from that tick" {
  tab = open_shoved(doomed)
  tab.type("Time", "60")
  choose_island(tab, "Coral")
  tab.type("Time", "26")
  expect card(tab)[..2] == ["Newest species", "Alba cactus finch"]
  expect not tab.is_visible("Close the card")
  tab.type("Time", "27")
  expect card(tab)[..2]
    == ["Coral", "It was born at 1.3 million years. It's erupting, 3,000 m under water."]
  expect tab.is_visible("Close the card")
}

test "Alba's card has it erupting at the shove, with the founders on it" {
  tab = open_shoved(default_shove)
  tab.type("Time", "0")
  choose_island(tab, "Alba")
  expect card(tab) == [
    "Alba",
    "It was born just before the shove. It's erupting, and is 600 m high.",
    "Home to: Alba ground finch",
  ]
}

test "with nothing chosen, the card tells of the newest species, and then of the end" {
  tab = open_shoved(doomed)
  tab.type("Time", "11")
  expect card(tab)[0] == "One flock, on one volcano"
  tab.type("Time", "12")
  expect card(tab)[1..]
    == ["Alba cactus finch", "Found a new food, and split from the Alba ground finch."]
  tab.type("Time", "118")
  expect card(tab)[1..] == [
    "Duna ground finch",
    "Cut off by the sea from the Alba ground finch. It died out at 5.1 million years.",
  ]

  // When Faro peaks, 117.7 km between summits less shores of 13.4 and 10.0 km leave 94.4 km of sea.
  tab.type("Time", "119")
  expect card(tab)[0] == "The finches are gone"
  expect card(tab)[1]
    == "The last of them starved as Espuma wore away, at 5.9 million years. "
      + "Faro came within range, but none of them found it in time."
}

test "the news of the newest species says when it died out, once it has" {
  tab = open_shoved(Shove { heading: 0, speed: 114, spin: -30 })
  tab.type("Time", "80")
  [tip, name, news] = card(tab) else panic("the card has three parts")
  expect tip == "Newest species" and not news.contains("died")
  for tick in [81, 84] {
    tab.type("Time", "{tick}")
    expect card(tab) == [tip, name, "{news} It died out at 4.0 million years."]
  }
}

test "the news of a species names its own parent, and shows its own color and beak" {
  tab = open_shoved(slow_east)
  tab.type("Time", "194")
  expect card(tab)[1..]
    == ["Brisa parrot finch", "Found a new food, and split from the Brisa warbler finch."]
  expect tab.attribute(css(".note .portrait circle[r='19']"), "fill") == "hsl(232 62% 56%)"
  hooked = tab.attribute(css(".note .beak"), "d")
  tab.click("Brisa parrot finch")
  expect tab.attribute(css(".note .beak"), "d") == hooked
  expect tab.attribute(css(".note .portrait circle[r='19']"), "fill") == "hsl(232 62% 56%)"
  follow(tab, "Brisa warbler finch")
  expect tab.attribute(css(".note .beak"), "d") != hooked
}

test "if the finches survive, the ending agrees with the tree" {
  tab = open_shoved(slow_east)
  tab.click("Skip to the end")
  expect (tab.count(css(".tree li")), tab.count(css(".tree .extinct"))) == (10, 5)
  expect card(tab)[0] == "The finches made it"
  expect card(tab)[1]
    == "One flock became 10 species, with 5 still living on 4 islands. The tallest peak reached 4,200 m."
}

test "if the last finch starves in the very last tick, the finches are gone" {
  tab = open_shoved(Shove { heading: 25, speed: 103, spin: 19 })
  tab.type("Time", "399")
  expect card(tab)[0] == "Newest species"
  tab.type("Time", "400")
  expect card(tab)[..2] == [
    "The finches are gone",
    "The last of them starved as Perla wore away, at 20.0 million years. "
      + "Quilla came within range, but none of them found it in time.",
  ]
}

// The founders spread to five more islands before their first split, in tick 129.
test "the card doesn't speak of one flock once the founders have spread" {
  tab = open_shoved(Shove { heading: 345, speed: 64, spin: -24 })
  tab.type("Time", "128")
  expect card(tab) == [
    "One species, on 6 islands",
    "The Alba ground finch has crossed the sea. It lives on Alba, Brisa, Coral, Duna, Espuma and Faro.",
  ]
}

test "until the first split, the card counts the islands that have finches in the table" {
  set_time_limit(120s)
  made = Shove { heading: each(90, 345), speed: each(20, 64, 120), spin: each(-24, 30) }
  tab = open_shoved(made)
  tab.click(role(:tab, "Islands"))
  lineage = ecology.play_out(made)
  for tick in lineage.flocks.flat_map(flock => [Int(flock.from), flock.until]) {
    if lineage.species.count(species => species.born <= tick) > 1 or tick > 400 { continue }
    tab.type("Time", "{tick}")
    homes = tab.texts(css("tbody tr")).filter(row => not row.ends_with(" 0"))
    expect card(tab)[0] == match homes {
      [] => "The finches are gone"
      [home] if home.starts_with("Alba") => "One flock, on one volcano"
      else => "One species, on {homes.size.with_noun("island", "islands")}"
    }
  }
}
