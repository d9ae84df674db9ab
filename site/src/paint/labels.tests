import test_tabs { BoundingBox, BrowserTab, TestColor, css, wait }
import ../helpers {
  close_up, color, default_shove, doomed, map_size, measured_width, on_screen, open_shoved,
  phone_map, sampled, scene_of, scene_through, small_phone_map, species_named, wide_map, wind_to,
}
import ../rules/camera
import ../rules/ecology
import ../rules/journey
import ../rules/lineage { Lineage }
import ../rules/route
import ../rules/plate { Plate }
import ../rules/shove { Shove }

// The pixels along the middle of the name that's north of a summit, in tick 80.
fn name_row(tab: BrowserTab, west: F64, south: F64, shore_km: F64) -> List<TestColor> {
  zoom = close_up(tab, doomed, 80).zoom
  above = max(shore_km * zoom + 8.0, 12.0 * zoom) + 4.0 * zoom + 12.0
  middle = on_screen(tab, 80, west, south) - Vector { y: above }
  List.filled_by(61, step => color(tab, middle + Vector { x: F64(step - 30) }))
}

fn is_white(seen: TestColor) -> Bool { seen.r > 170 and seen.b > 150 }

fn width_of_white(row: [TestColor]) -> Int {
  first = row.find_where(is_white) else return 0
  last = row.find_last_where(is_white) else return 0
  last - first + 1
}

// A test can't read a canvas's text, but in any font "Espuma" is the longest of these names, and
// "Alba" the shortest.
test "each island has its own name beside it, and one that has sunk has a dim one" with test_tabs {
  tab = open_shoved(doomed)
  wind_to(tab, 80)
  alba = width_of_white(name_row(tab, 0.0, 0.0, 10.9))
  coral = width_of_white(name_row(tab, 159.8, 4.0, 4.0))
  espuma = width_of_white(name_row(tab, 354.8, 10.0, 11.0))
  expect 20 < alba < coral and coral + 8 < espuma

  brisa = name_row(tab, 71.6, -9.0, 0.0)
  expect not brisa.any(is_white) and brisa.any(seen => seen.r > 90)
}

test "the hotspot's name isn't cut off by the edge of the map" with test_tabs {
  tab = open_shoved(doomed)
  wind_to(tab, 80)
  y = close_up(tab, doomed, 80).hotspot.y
  ink = List
    .filled_by(40, x => color(tab, Vector { x: F64(x), y }))
    .find_where(seen => seen.r > 150)
  expect ink is some(x) and 3 <= x < 20
}

test "the hotspot is still named when its ring touches the top of the map" with test_tabs {
  made = Shove { heading: 180, speed: 60, spin: 0 }
  tab = open_shoved(made)
  wind_to(tab, 20)
  x = close_up(tab, made, 20).hotspot.x
  row = List.filled_by(61, step => color(tab, Vector { x: x + F64(step - 30), y: 11.0 }))
  expect row.count(seen => seen.r > 230 and seen.b > 120) > 10
}

// Brisa is then 89 pixels from the right edge, and its name is on that side of it.
test "an island's name isn't cut off by the edge of the map" with test_tabs {
  tab = open_shoved(Shove { heading: 180, speed: 110, spin: 20 })
  wind_to(tab, 20)
  inward =
    List.filled_by(40, x => color(tab, Vector { x: map_size(tab).x - 1.0 - F64(x), y: 253.0 }))
  expect inward.find_where(is_white) is some(x) and 5 <= x < 30
}

fn is_hotspot_ink(seen: TestColor) -> Bool { seen.r > 230 and 170 < seen.g < 200 and seen.b > 120 }

fn is_island_ink(seen: TestColor) -> Bool { seen.r > 230 and seen.g > 225 and seen.b > 205 }

// Counts some of the pixels in a part of the map. It looks at one row in four.
fn count_in(tab: BrowserTab, box: BoundingBox, is_ink: fn(TestColor) -> Bool) -> Int {
  var found = 0
  for down in 0..box.height.to_int_clamped(0, 800) by 4 {
    for across in 0..box.width.to_int_clamped(0, 800) {
      if is_ink(color(tab, Vector { x: box.x + F64(across), y: box.y + F64(down) })) { found += 1 }
    }
  }

  found
}

// The middle of a name, in a box that's too small to hold another.
fn around(x: F64, y: F64) -> BoundingBox {
  BoundingBox { x: x - 25.0, y: y - 4.0, width: 50.0, height: 12.0 }
}

fn under_button(tab: BrowserTab) -> BoundingBox {
  button = tab.bounding_box(css(".zoom"))
  BoundingBox { ..button, y: button.y - tab.bounding_box(helpers.map()).y }
}

test "on a phone, the hotspot's name is clear of the zoom button" with test_tabs {
  tab = open_shoved(Shove { heading: 225, speed: 60, spin: 0 }, width: 390)
  wind_to(tab, 100)
  expect count_in(tab, under_button(tab), is_hotspot_ink) == 0
  expect count_in(tab, around(352.0, 48.0), is_hotspot_ink) > 15
}

test "on a phone, an island's name is clear of the zoom button" with test_tabs {
  tab = open_shoved(Shove { heading: 45, speed: 60, spin: 0 }, width: 390)
  wind_to(tab, 100)
  expect count_in(tab, under_button(tab), is_island_ink) == 0
  expect count_in(tab, around(289.0, 48.0), is_island_ink) > 10
}

test "on a phone, the hotspot's name is clear of the scale" with test_tabs {
  tab = open_shoved(Shove { heading: 45, speed: 60, spin: 0 }, width: 390)
  wind_to(tab, 100)
  scale = BoundingBox { x: 16.0, y: map_size(tab).y - 38.0, width: 110.0, height: 24.0 }
  expect count_in(tab, scale, is_hotspot_ink) == 0
  expect count_in(tab, around(38.0, 381.0), is_hotspot_ink) > 15
}

fn box_of(tag: Tag, width: F64, height: F64) -> BoundingBox {
  BoundingBox { x: tag.at.x - width / 2.0, y: tag.at.y - height / 2.0, width, height }
}

// The boxes of the button, the legend and the shortest scale were measured from pictures.
test "a name that has to move stays near its subject, and lands on no other name" {
  size = each(wide_map, phone_map)
  fixtures = [
    BoundingBox { x: size.x - 132.0, y: 12.0, width: 120.0, height: 36.0 },
    BoundingBox { x: size.x - 108.0, y: size.y - 30.0, width: 92.0, height: 16.0 },
    BoundingBox { x: 17.0, y: size.y - 36.0, width: 50.0, height: 22.0 },
  ]
  var moved = 0
  for n in 0..200 {
    made = sampled(n)
    chain = Chain(Plate(made))
    for tick in 10..=400 by 39 {
      for span in [400.0, F64(camera.longest_life(chain))] {
        scene = scene_of(chain, size, span, tick)
        names = final_names(scene, chain, none)
        wanted = names.map(name => usual_tag(scene, chain, name.subject))
        placed = names.map(name => name.tag)
        for index, tag in placed {
          expect not fixtures.any(box => box.overlaps(box_of(tag, 76.0, 20.0)))
          if tag.at == wanted[index].at { continue }
          moved += 1
          expect (tag.at - tag.anchor).length() < tag.reach.x + 65.0
          expect placed.count(other => box_of(other, 59.0, 14.0).overlaps(box_of(tag, 59.0, 14.0)))
            == 1
        }
      }
    }
  }

  expect moved > 100
}

// The chain then arches over the top of the map.
test "after a spin to the left, names are on the outside of the curve" with test_tabs {
  made = Shove { heading: 0, speed: 114, spin: -30 }
  tab = open_shoved(made)
  wind_to(tab, 112)
  (chain, lens) = (Chain(Plate(made)), close_up(tab, made, 112))
  for duna_or_espuma in chain.volcanoes[3..5] {
    summit = lens.on_screen(chain.plate.pose(112.0).on_map(duna_or_espuma.place.km()))
    north = BoundingBox { x: summit.x - 35.0, y: summit.y - 48.0, width: 70.0, height: 28.0 }
    expect count_in(tab, north, is_island_ink) > 10
    expect count_in(tab, BoundingBox { ..north, y: summit.y + 20.0 }, is_island_ink) == 0
  }
}

fn turns_right(from: Vector, to: Vector) -> Bool { from.x * to.y > from.y * to.x }

// The map here is so large that no name meets an edge.
test "a name is on the side that the chain bends away from" (made: Shove, tick: ticks.Tick) {
  chain = Chain(Plate(made))
  scene = scene_of(chain, Vector { x: 4000.0, y: 4000.0 }, 400.0, tick)
  for id, volcano in chain.volcanoes {
    if made.spin == 0 or volcano.born > tick { continue }
    since = volcano.born.clamp(0, 380)
    track =
      [0, 10, 20].map(later => scene.pose.on_map(chain.plate.over_hotspot(since + later).km()))
    (along, onward) = (track[1] - track[0], track[2] - track[1])
    aside = beside(scene, chain, id).at - scene.summit(volcano)
    expect turns_right(along, aside) != turns_right(along, onward)
  }
}

fn is_seamount_ink(seen: TestColor) -> Bool { 95 < seen.r < 150 and seen.g > 135 and seen.b > 160 }

// The pixels of a sunken island's name. Its strokes are thin, so this looks at every row.
fn ink_of(tab: BrowserTab, tag: Tag) -> Int {
  box = box_of(tag, 20.0, 8.0)
  [0.0, 1.0, 2.0, 3.0].sum(
    down => count_in(tab, BoundingBox { ..box, y: box.y + down }, is_seamount_ink)
  )
}

// Coral's name is usually written in its stead, a little to one side.
test "a chosen species' island of origin is named, ahead of a younger island" with test_tabs {
  made = Shove { heading: 270, speed: 90, spin: 0 }
  tab = open_shoved(made)
  wind_to(tab, 400)
  chain = Chain(Plate(made))
  scene = scene_of(chain, map_size(tab), 400.0, 400)
  (brisa, coral) = (beside(scene, chain, 1), beside(scene, chain, 2))
  expect ink_of(tab, brisa) == 0 and ink_of(tab, coral) > 8
  tab.click("Brisa ground finch †")
  wait(1s)
  expect ink_of(tab, brisa) > 8 and ink_of(tab, coral) == 0
}

// Which of the volcanoes from Brisa to Garza have a name in their usual place.
fn sunken_names(tab: BrowserTab, scene: Scene, chain: Chain) -> List<Text> {
  [1, 2, 3, 4, 5, 6]
    .filter(id => ink_of(tab, beside(scene, chain, id)) > 8)
    .map(id => "{island_name(id)}")
}

test "an island of origin's name takes the place of both its neighbors', and of no other"
    with test_tabs {
  made = Shove { heading: 90, speed: 60, spin: 0 }
  tab = open_shoved(made)
  wind_to(tab, 400)
  chain = Chain(Plate(made))
  scene = scene_of(chain, map_size(tab), 400.0, 400)
  expect sunken_names(tab, scene, chain) == ["Brisa", "Duna", "Faro", "Garza"]
  tab.click(css(".tree button", showing: "Espuma ground finch"))
  wait(1s)
  expect sunken_names(tab, scene, chain) == ["Brisa", "Espuma", "Garza"]
}

fn ink_box(name: Name) -> BoundingBox {
  box_of(name.tag, measured_width(words(name.subject)), 15.0)
}

test "any island of origin that's in view is named, and no name overlaps that one" {
  set_time_limit(120s)
  size = each(wide_map, small_phone_map)
  var displaced_hotspot = 0
  for n in 0..100 {
    made = sampled(n)
    chain = Chain(Plate(made))
    for tick in [100, 250, 400] {
      scene = scene_of(chain, size, if n % 2 == 0 { 400.0 } else { 120.0 }, tick)
      for origin, volcano in chain.volcanoes {
        if volcano.born > tick { continue }
        names = final_names(scene, chain, origin)
        own = names.filter(name => name.subject == :volcano(origin))
        expect own.size == if scene.shows(scene.summit(volcano)) { 1 } else { 0 }
        expect own.all(it => names.count(name => ink_box(name).overlaps(ink_box(it))) == 1)
        if own.is_empty() { expect names == final_names(scene, chain, none) }
        if not names.any(name => name.subject == :hotspot) { displaced_hotspot += 1 }
      }
    }
  }

  expect displaced_hotspot > 0
}

// A name in a corner can be moved, so this only asks about names that are outside them.
test "the hotspot is named unless the island of origin's name is in its place" {
  set_time_limit(120s)
  size = each(wide_map, small_phone_map)
  var named = 0
  for n in 0..100 {
    chain = Chain(Plate(sampled(n)))
    scene = scene_of(chain, size, if n % 2 == 0 { 400.0 } else { 120.0 }, 250)
    hotspot = beside_hotspot(scene, chain)
    for origin, volcano in chain.volcanoes {
      own = beside(scene, chain, origin)
      if volcano.born > 250 or [own, hotspot].any(tag => corners.is_covered(scene, tag.at)) {
        continue
      }

      is_displaced = scene.shows(own.anchor)
        and box_of(own, own.width, 16.0).overlaps(box_of(hotspot, hotspot.width, 16.0))
      expect final_names(scene, chain, origin).any(name => name.subject == :hotspot) != is_displaced
      if not is_displaced { named += 1 }
    }
  }

  expect named > 500
}

test "the hotspot is still named while an island of origin is in view" with test_tabs {
  tab = open_shoved(default_shove)
  wind_to(tab, 400)
  tab.click("Faro cactus finch †")
  wait(1s)
  chain = Chain(Plate(default_shove))
  scene = scene_of(chain, map_size(tab), 400.0, 400)
  at = beside_hotspot(scene, chain).at
  expect ink_of(tab, beside(scene, chain, 5)) > 8
  expect count_in(tab, around(at.x, at.y), is_hotspot_ink) > 15
}

// Chooses a species at the end, presses Show journey, and returns what the map should come to show.
fn show_journey(tab: BrowserTab, lineage: Lineage, name: Str) -> Scene {
  tab.click("Skip to the end")
  tab.press_in(css(".tree button", showing: name), "enter")
  tab.click("Show journey")
  wait(6s)
  flights = journey.flights(lineage, species_named(lineage, name))
  lens = camera.over_journey(lineage, flights, map_size(tab), 400.0)
  scene_through(tab, lens, lineage.chain.plate.shove, 400)
}

test "a journey that's far from the hotspot has its islands named, and not the hotspot"
    with test_tabs {
  made = Shove { heading: 270, speed: 90, spin: 0 }
  (tab, lineage) = (open_shoved(made), ecology.play_out(made))
  scene = show_journey(tab, lineage, "Coral ground finch")
  tags = [0, 1, 2].map(id => beside(scene, lineage.chain, id))
  expect (tags[0].anchor - tags[2].anchor).length() > 250.0
  expect tags.all(tag => ink_of(tab, tag) > 8)

  // That's where its name would be pulled in to.
  edge = beside_hotspot(scene, lineage.chain).at
  expect count_in(tab, around(edge.x, edge.y), is_hotspot_ink) == 0

  tab.press("escape")
  wait(3s)
  whole = beside_hotspot(scene_of(lineage.chain, scene.size, 400.0, 400), lineage.chain).at
  expect count_in(tab, around(whole.x, whole.y), is_hotspot_ink) > 15
}

test "on a phone, a long journey is all on the map, with its last island named" with test_tabs {
  set_time_limit(120s)
  made = Shove { heading: 195, speed: 95, spin: -25 }
  (tab, lineage) = (open_shoved(made, width: 390), ecology.play_out(made))
  scene = show_journey(tab, lineage, "Sol warbler finch")
  box = tab.bounding_box(helpers.map())
  expect box.y >= -1.0 and box.y + box.height <= tab.bounding_box(css(".note")).y

  // A name or a bird may be over a part of an arc, but not all of it.
  flights = journey.flights(lineage, lineage.species.size - 1)
  expect flights.size == 18
  for flight in flights {
    arc = route.points(lineage, scene.pose, flight).map(km => scene.camera.on_screen(km))
    expect arc.all(at => scene.shows(at))
    expect arc
      .map(at => color(tab, at))
      .any(seen => [seen.r, seen.g, seen.b].sorted() is [110, _, 247])
  }

  sol = beside(scene, lineage.chain, 18)
  expect count_in(tab, box_of(sol, 24.0, 12.0), is_island_ink) > 5
  expect count_in(
    tab,
    box_of(sol, 28.0, 16.0),
    seen => seen.r > 200 and seen.b < 140 and seen.g > 240,
  ) == 0
}
