import test_tabs { BrowserTab, TestColor, css, wait }
import ../helpers { map, open_doomed, wind_to }
import ../rules/chain { Chain }
import ../rules/plate { Plate }

with test_tabs

// Where a point of the doomed shove's plate is on the screen. It's given in kilometers west and
// south of Alba, which has gone east by 6 km a tick, less the drag.
fn on_screen(tab: BrowserTab, tick: Int, west: F64, south: F64) -> Vector {
  box = tab.bounding_box(map())
  (pixels, time) = (Vector { x: box.width, y: box.height }, F64(tick))
  plate = Plate(Shove { heading: 90, speed: 120, spin: 0 })
  alba_life = 133.0
  center = camera.place_hotspot(plate, pixels, alba_life)
  framed = camera.framing(plate, center, pixels, alba_life, time)
  framed.on_screen(Vector { x: 6.0 * time - 0.003 * time * time - west, y: south })
}

fn color(tab: BrowserTab, at: Vector) -> TestColor { tab.color_at(map(), at.x, at.y) }

fn is_land(seen: TestColor) -> Bool { seen.r > seen.b }

test "an island is drawn where the plate has carried it, for as long as it's above water" {
  tab = open_doomed()
  for (tick, is_dry) in [(60, true), (85, true), (100, false)] {
    wind_to(tab, tick)

    // The routes leave Coral's summit toward the south, so this looks just north of it.
    expect is_land(color(tab, on_screen(tab, tick, 159.8, 2.5))) == is_dry
    expect not is_land(color(tab, on_screen(tab, tick, 210.0, -30.0)))
  }
}

test "a finch in its species' color is halfway from Brisa to Coral four ticks after it set off" {
  tab = open_doomed()
  wind_to(tab, 44)

  // The route bows to the south, by a fifth of its length.
  halfway = on_screen(tab, 44, 115.7 - 2.6, -2.5 + 17.6)
  expect color(tab, halfway) == TestColor { r: 247, g: 206, b: 110, a: 255 }
  wind_to(tab, 39)
  expect not is_land(color(tab, on_screen(tab, 39, 115.7 - 2.6, -2.5 + 17.6)))
}

fn click_map(tab: BrowserTab, at: Vector) {
  tab.point_at(map(), at.x, at.y)
  tab.pointer_down()
  tab.pointer_up()
  wait(1s)
}

test "a click on an island opens its card, and a click on open water closes it" {
  tab = open_doomed()
  wind_to(tab, 60)
  click_map(tab, on_screen(tab, 60, 159.8, 4.0))
  expect tab.texts(css(".note h2")) == ["Coral"]

  // Espuma will be born here in the next tick.
  click_map(tab, on_screen(tab, 60, 354.8, 10.0))
  expect not tab.is_visible("Close the card")
}

test "a chosen island's flying range reaches 95 km downwind of its shore, and 45 km upwind" {
  tab = open_doomed()
  wind_to(tab, 60)

  // Coral is 510 m high, so its shore is 9.6 km from its summit. The range is tinted white,
  // which adds blue to both land and sea.
  probes = [98.0, 111.0, -48.0, -61.0].map(west => on_screen(tab, 60, 159.8 + west, -8.0))
  before = probes.map(at => color(tab, at).b)
  click_map(tab, on_screen(tab, 60, 159.8, 4.0))
  expect List.filled_by(4, i => color(tab, probes[i]).b > before[i] + 4)
    == [true, false, true, false]
}

test "the map draws back at the end, and a button overrides that until the next shove" {
  tab = open_doomed()
  wind_to(tab, 400)
  roca = Chain(Plate(Shove { heading: 90, speed: 120, spin: 0 })).volcanoes[17].place.km()
  in_close_up = on_screen(tab, 400, -roca.x, roca.y)
  expect not is_land(color(tab, in_close_up))
  tab.click("Close up")
  wait(3s)
  expect is_land(color(tab, in_close_up))
  tab.click("Whole chain")
  tab.type("Time", "60")
  expect tab.is_visible("Close up")
  tab.click("New shove")
  tab.click("Shove!")
  expect tab.is_visible("Whole chain")
}

test "the map's name lists the islands that are above water" {
  tab = open_doomed()
  tab.type("Time", "80")
  expect tab.name_of(map())
    == "A map of the sea round the hotspot, with Alba, Coral, Duna and Espuma"
}

test "someone who has asked for less motion gets a still map during a pause" {
  tab = open_doomed()
  tab.set_reduced_motion(true)
  wind_to(tab, 120)
  hotspot_glow = on_screen(tab, 120, 676.8, 20.0)
  before = color(tab, hotspot_glow)
  wait(1s)
  expect before.r > before.b and color(tab, hotspot_glow) == before
}
