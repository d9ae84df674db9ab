import test_tabs { BrowserTab, wait }
import ../helpers { close_up, color, doomed, is_land, on_screen, open_shoved, slow_east, wind_to }
import ../rules/shove { Shove }

with test_tabs

test "an island is drawn where the plate has carried it, for as long as it's above water" {
  tab = open_shoved(doomed)
  for (tick, is_dry) in [(60, true), (85, true), (100, false)] {
    wind_to(tab, tick)

    // The routes leave Coral's summit toward the south, so this looks just north of it.
    expect is_land(color(tab, on_screen(tab, tick, 159.8, 2.5))) == is_dry
    expect not is_land(color(tab, on_screen(tab, tick, 210.0, -30.0)))
  }
}

// At tick 20 Alba is 1,605 m high, so its woodland reaches about 4 km from its summit.
test "an island is green only where it's high enough for woodland" {
  tab = open_shoved(doomed)
  wind_to(tab, 20)
  (summit, slope) =
    (color(tab, on_screen(tab, 20, 1.5, -1.5)), color(tab, on_screen(tab, 20, 6.0, -6.0)))
  expect summit.g > summit.r + 40 and slope.g < slope.r + 30 and is_land(slope)
}

// In three million years the plate makes a quarter turn. Alba's 175 km are then an arc of a circle
// whose radius is about 111 km, and it ends up northeast of the hotspot.
test "a spin to the right carries an island round to the right of the heading" {
  made = Shove { heading: 0, speed: 60, spin: 30 }
  tab = open_shoved(made)
  wind_to(tab, 60)
  lens = close_up(tab, made, 60)
  expect is_land(color(tab, lens.on_screen(Vector { x: 122.0, y: -110.0 })))
}

// At tick 100 Faro is 900 m high, so its shore is 12.3 km from its summit. It has no finches.
test "a drawn coast stays within a third of the shore that the rules measure from" {
  tab = open_shoved(doomed)
  wind_to(tab, 100)
  for bearing in 0..360 by 30 {
    way = Vector.toward(F64(bearing), 12.3)
    is_dry = [0.67, 1.33].map(
      share => is_land(color(tab, on_screen(tab, 100, 471.8 - way.x * share, -3.0 + way.y * share)))
    )
    expect is_dry == [true, false]
  }
}

// Whether a volcano has lava at its summit, and smoke over its western slope. During a pause,
// nothing but smoke moves there.
fn lava_and_smoke(tab: BrowserTab, made: Shove, id: Size, tick: Int) -> (Bool, Bool) {
  chain = Chain(Plate(made))
  lens = close_up(tab, made, tick)
  summit = chain.plate.pose(F64(tick)).on_map(chain.volcanoes[id].place.km())
  var slope = List<Int>()
  for _ in 0..4 {
    wait(250ms)
    slope.push(color(tab, lens.on_screen(summit - Vector { x: 9.0 })).b)
  }

  top = color(tab, lens.on_screen(summit))
  (top.r > top.g + 30, slope.any(blue => blue != slope[0]))
}

// Alba is 29.9 km from the hotspot in tick 5, 41.9 km in tick 7, and 47.8 km in tick 8.
test "a volcano has lava and smoke inside the hotspot's ring, and none outside it" {
  tab = open_shoved(doomed)
  for (tick, is_hot) in [(5, true), (7, false), (8, false)] {
    wind_to(tab, tick)
    wait(3s)
    expect lava_and_smoke(tab, doomed, 0, tick) == (is_hot, is_hot)
  }
}

test "a volcano that the end cuts short still has its lava and smoke" {
  tab = open_shoved(slow_east)
  wind_to(tab, 400)
  tab.click("Close up")
  wait(3s)
  expect lava_and_smoke(tab, slow_east, 5, 400) == (true, true)
}
