import test_tabs { BrowserTab, TestColor, css, wait }
import ../helpers {
  close_up, color, default_shove, doomed, is_near, map_size, measured_width, on_screen, open_shoved,
  phone_map, sampled, scene_of, small_phone_map, species_named, wide_map, wind_to,
}
import ../rules/camera
import ../rules/ecology
import ../rules/plate { Plate }
import ../rules/shove { Shove }
import ./labels { words }

test "a chosen species' island of origin gets a star in its color" with test_tabs {
  tab = open_shoved(doomed)
  wind_to(tab, 110)
  tab.click("Duna ground finch †")
  wait(1s)

  // This is hsl(94 90% 75%).
  star = color(tab, on_screen(tab, 110, 263.9, -5.0))
  expect (star.r, star.g, star.b) == (184, 249, 134)
}

// The islands that have a ring of this color in tick 60. It's looked for east of each one's shore.
fn ringed(tab: BrowserTab, wanted: TestColor) -> List<Text> {
  zoom = close_up(tab, doomed, 60).zoom
  var found = List<Text>()
  for (name, west, south, shore_km) in [
    ("Alba", 0.0, 0.0, 13.0),
    ("Brisa", 71.6, -9.0, 5.4),
    ("Coral", 159.8, 4.0, 9.6),
    ("Duna", 263.9, -5.0, 11.5),
  ] {
    at = on_screen(tab, 60, west, south) + Vector { x: shore_km * zoom * 1.2 + 9.0 }
    if is_near(color(tab, at), wanted) { found.push(name) }
  }

  found
}

test "a chosen species' homes are ringed in its color, and no other island is" with test_tabs {
  tab = open_shoved(doomed)
  wind_to(tab, 60)

  // The hues are 42, 179 and 317. The cactus finch had a flock on Brisa, until tick 33.
  species: List<(Text, TestColor, List<Text>)> = [
    ("Alba ground finch", TestColor { r: 249, g: 214, b: 134 }, ["Alba", "Coral", "Duna"]),
    ("Alba cactus finch", TestColor { r: 134, g: 249, b: 247 }, ["Alba"]),
    ("Brisa ground finch", TestColor { r: 249, g: 134, b: 216 }, ["Brisa"]),
  ]
  for (name, ring_color, homes) in species {
    tab.click(css(".tree button", showing: name))
    wait(1s)
    expect ringed(tab, ring_color) == homes
  }
}

// In pictures, the caption is 73 pixels wide, and no line of words is over 15 high.
fn touches(caption: Vector, other: Vector, width: F64) -> Bool {
  (caption.x - other.x).abs() < (73.0 + width) / 2.0 and (caption.y - other.y).abs() < 15.0
}

test "an island of origin that's in view has its caption nearby, and that overlaps no name" {
  set_time_limit(120s)
  size = each(wide_map, phone_map, small_phone_map)
  for n in 0..100 {
    chain = Chain(Plate(sampled(n)))
    for tick in [100, 250, 400] {
      scene = scene_of(chain, size, if n % 2 == 0 { 400.0 } else { 120.0 }, tick)
      for origin, volcano in chain.volcanoes {
        summit = scene.summit(volcano)
        if volcano.born > tick or not scene.shows(summit) { continue }
        at = caption_place(scene, chain, origin, []) else panic("there's no room for the caption")
        expect (at - summit).length() < 100.0 and not touches(at, summit, 16.0)
        expect not final_names(scene, chain, origin)
          .any(name => touches(at, name.tag.at, measured_width(words(name.subject))))
      }
    }
  }
}

test "every species' caption finds room nearby that's off its arrowheads, and off the names" {
  set_time_limit(120s)
  size = each(wide_map, small_phone_map)
  var moved = 0
  for n in 0..100 {
    lineage = ecology.play_out(sampled(n))
    chain = lineage.chain
    scene = scene_of(chain, size, if n % 2 == 0 { 400.0 } else { 120.0 }, 400)
    for id, species in lineage.species {
      summit = scene.summit(chain.volcanoes[species.origin])
      if not scene.shows(summit) { continue }
      heads = arrowheads(scene, lineage, id)
      at = caption_place(scene, chain, species.origin, heads) else panic("there's no room")
      if at != caption_place(scene, chain, species.origin, []) { moved += 1 }
      expect (at - summit).length() < 100.0 and not touches(at, summit, 16.0)
      expect not final_names(scene, chain, species.origin)
        .any(name => touches(at, name.tag.at, measured_width(words(name.subject))))

      // The smallest arrowhead reaches 8 pixels from its middle.
      expect heads.all(head => (head.at.x - at.x).abs() > 44.5 or (head.at.y - at.y).abs() > 15.5)
    }
  }

  expect moved > 100
}

test "a caption that has no room off the arrowheads is still written" {
  chain = Chain(Plate(default_shove))
  scene = scene_of(chain, wide_map, 400.0, 400)
  everywhere = Mark { at: scene.summit(chain.volcanoes[5]), radius: 200.0 }
  expect caption_place(scene, chain, 5, [everywhere]) is some(at)
    and caption_place(scene, chain, 5, []) == at
}

// Counts the pixels of a color within so far of a point. It looks at every other row and column.
fn count_near(tab: BrowserTab, at: Vector, reach: Int, wanted: TestColor) -> Int {
  steps = List.filled_by(reach + 1, step => F64(2 * step - reach))
  steps.sum(y => steps.count(x => is_near(color(tab, at + Vector { x, y }), wanted)))
}

test "the caption is clear of a journey's arrowheads, in the whole chain and in the journey's view"
    with test_tabs {
  set_time_limit(120s)
  (tab, lineage) = (open_shoved(default_shove), ecology.play_out(default_shove))
  tab.set_reduced_motion(true)
  tab.click("Skip to the end")
  tab.click("Faro cactus finch †")
  id = species_named(lineage, "Faro cactus finch")
  var scene = scene_of(lineage.chain, map_size(tab), 400.0, 400)
  if each(false, true) {
    tab.click("Show journey")
    scene.camera = camera.over_journey(lineage, journey.flights(lineage, id), scene.size, 400.0)
  }

  wait(1s)
  (ink, plumage) = (TestColor { r: 245, g: 249, b: 134 }, TestColor { r: 110, g: 247, b: 245 })
  heads = arrowheads(scene, lineage, id)
  at = caption_place(scene, lineage.chain, 5, heads) else panic("there's no room")
  expect heads.size == 3 and count_near(tab, at - Vector { x: 18.0 }, 8, ink) > 3
  for head in heads {
    expect count_near(tab, head.at, 8, ink) == 0 and count_near(tab, head.at, 8, plumage) > 6
  }
}

test "on a phone held sideways, a journey's view has its flights, its origin's name and its caption"
    with test_tabs {
  set_time_limit(120s)
  (width, height) = each((844, 340), (800, 280), (932, 340))
  made = Shove { heading: 0, speed: 40, spin: 0 }
  (tab, lineage) = (open_shoved(made, width: width, height: height), ecology.play_out(made))
  tab.set_reduced_motion(true)
  tab.click("Skip to the end")
  tab.click(css(".tree button", showing: "Humo parrot finch"))
  tab.click("Show journey")
  wait(1s)
  id = species_named(lineage, "Humo parrot finch")
  var scene = scene_of(lineage.chain, map_size(tab), 400.0, 400)
  scene.camera = camera.over_journey(lineage, journey.flights(lineage, id), scene.size, 400.0)
  heads = arrowheads(scene, lineage, id)
  expect heads.size == 7 and heads.all(head => scene.shows(head.at))
  expect final_names(scene, lineage.chain, 7).any(name => words(name.subject) == "Humo")

  // The star and the caption are in the same ink.
  ink = color(tab, scene.summit(lineage.chain.volcanoes[7]))
  at = caption_place(scene, lineage.chain, 7, heads) else panic("there's no room")
  expect max(ink.r, max(ink.g, ink.b)) == 249
    and count_near(tab, at - Vector { x: 18.0 }, 8, ink) > 3
}
