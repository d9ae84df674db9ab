import test_tabs { BrowserTab, css, role, wait }
import ../helpers { close_up, color, doomed, is_land, map, on_screen, open_shoved, wind_to }
import ../rules/chain { Chain }
import ../rules/plate { Plate }

with test_tabs

fn click_map(tab: BrowserTab, at: Vector) {
  tab.point_at(map(), at.x, at.y)
  tab.pointer_down()
  tab.pointer_up()
  wait(1s)
}

test "a click on an island opens its card, and a click on open water closes it" {
  tab = open_shoved(doomed)
  wind_to(tab, 60)
  click_map(tab, on_screen(tab, 60, 159.8, 4.0))
  expect tab.texts(css(".note h2")) == ["Coral"]

  // Espuma will be born here in the next tick.
  click_map(tab, on_screen(tab, 60, 354.8, 10.0))
  expect not tab.is_visible("Close the card")
}

test "a chosen island's flying range reaches 95 km downwind of its shore, and 45 km upwind" {
  tab = open_shoved(doomed)
  wind_to(tab, 60)

  // Coral is 510 m high, so its shore is 9.6 km from its summit. The range is tinted white,
  // which adds blue to both land and sea.
  probes = [98.0, 111.0, -48.0, -61.0].map(west => on_screen(tab, 60, 159.8 + west, -8.0))
  before = probes.map(at => color(tab, at).b)
  click_map(tab, on_screen(tab, 60, 159.8, 4.0))
  expect List.filled_by(4, i => color(tab, probes[i]).b > before[i] + 4)
    == [true, false, true, false]
}

test "an island that has sunk has no flying range" {
  tab = open_shoved(doomed)
  tab.set_reduced_motion(true)
  wind_to(tab, 80)
  probe = on_screen(tab, 80, 71.6, -9.0 + 55.0)
  before = color(tab, probe)
  click_map(tab, on_screen(tab, 80, 71.6, -9.0))
  expect tab.texts(css(".note h2")) == ["Brisa"] and color(tab, probe) == before
  expect not tab.is_visible("The dashed line is a finch's flying range.")

  // It was still above water two ticks earlier.
  wind_to(tab, 78)
  expect tab.is_visible("The dashed line is a finch's flying range.")
}

test "the map draws back at the end, and a button overrides that until the next shove" {
  tab = open_shoved(doomed)
  wind_to(tab, 400)
  roca = Chain(Plate(doomed)).volcanoes[17].place.km()
  in_close_up = on_screen(tab, 400, -roca.x, roca.y)
  expect not is_land(color(tab, in_close_up))
  tab.click("Close up")
  wait(3s)
  expect is_land(color(tab, in_close_up))
  tab.click("Whole chain")
  tab.type("Time", "60")
  expect tab.is_visible("Close up")
  tab.click("New shove")
  tab.click("Shove!")
  expect tab.is_visible("Whole chain")
}

test "the map's name lists the islands that are above water" {
  tab = open_shoved(doomed)
  tab.type("Time", "80")
  expect tab.name_of(map())
    == "A map of the sea round the hotspot, with Alba, Coral, Duna and Espuma"
}

test "someone who has asked for less motion gets a still map during a pause" {
  tab = open_shoved(doomed)
  tab.set_reduced_motion(true)
  wind_to(tab, 120)
  hotspot_glow = on_screen(tab, 120, 676.8, 20.0)
  before = color(tab, hotspot_glow)
  wait(1s)
  expect before.r > before.b and color(tab, hotspot_glow) == before
}

// In tick 150 the hotspot glows on the west of the usual view, and the journey is far to its east.
test "Show journey pauses, and lasts until the time, the zoom or the choice is touched" {
  set_time_limit(120s)
  tab = open_shoved(doomed)
  tab.set_reduced_motion(true)
  tab.type("Time", "150")
  glow = close_up(tab, doomed, 150).hotspot + Vector { y: 20.0 }
  for way_out in ["play", "wind", "zoom", "parent", "island", "again", "close", "escape", "sea"] {
    tab.press("escape")
    tab.type("Time", "150")
    tab.click("Duna ground finch †")
    tab.click("Play")
    tab.click("Show journey")
    wait(500ms)
    expect tab.is_visible("Play") and color(tab, glow).r < 80
    match way_out {
      "play" => tab.click("Play")
      "wind" => tab.type("Time", "149")
      "zoom" => tab.click("Close up")
      "parent" => tab.click(css(".note button", text: "Alba ground finch"))
      "island" => tab.click(css(".note button", text: "Duna"))
      "again" => tab.click("Duna ground finch †")
      "close" => tab.click("Close the card")
      "escape" => tab.press("escape")
      else => click_map(tab, Vector { x: 300.0, y: 30.0 })
    }

    wait(500ms)
    expect color(tab, glow).r > 120 and tab.is_visible("Whole chain")
  }
}

test "a story's entry or a new shove also ends a journey's view" {
  tab = open_shoved(doomed)
  tab.type("Time", "150")
  tab.click(role(:tab, "Story"))
  for _ in 0..2 {
    tab.click(css(".story button", showing: "The Duna ground finch dies out."))
    expect tab.is_visible("Whole chain")
    tab.click("Show journey")
    expect tab.is_visible("Close up")
  }

  tab.click("New shove")
  tab.click("Shove!")
  expect tab.is_visible("Whole chain")
}
