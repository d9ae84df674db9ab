// The words on the map.
import browser
import ../rules/chain { Chain, hotspot_radius }
import ../rules/names { island_name }
import ../rules/ticks { millions_of_years }
import ../rules/vector { Vector }
import ../rules/volcano { Volcano }
import ./corners { is_clear }
import ./scene { Pen, Scene, fits_label, label }
import ./tags { Tag, is_place_for }

const island_font = "600 14px Georgia, 'Liberation Serif', serif"
const seamount_font = "italic 12px Georgia, 'Liberation Serif', serif"

pub fn paint_names(pen: Pen, scene: Scene, chain: Chain) {
  // A name is only ever written beside its own volcano, and only once that's born and in view.
  claim before label(_, text, at, _, _) {
    text == "hotspot" or any id, volcano in chain.volcanoes {
      volcano.born <= scene.tick()
        and scene.shows(scene.summit(volcano))
        and text == island_name(id)
        and is_place_for(scene, beside(scene, chain, volcano), at)
    }
  }

  // No name is cut off by an edge of the map, or overlaps what's in its corners.
  claim before label(_, _, at, _, _) { fits_label(scene.size, at) and is_clear(scene, at) }

  // None is dropped for that.
  claim label(text: "hotspot") called
  claim every id in named_volcanoes(scene, chain) { label(text: island_name(id)) called }

  places = placed_tags(scene, chain)
  label(pen, "hotspot", places[0].at, "#ffc08a")
  for index, id in named_volcanoes(scene, chain) {
    is_dry = chain.volcanoes[id].is_above_water(scene.tick())
    (color, font) = if is_dry { ("#fff8e6", island_font) } else { ("#8fbfd2", seamount_font) }
    label(pen, island_name(id), places[index + 1].at, color, font: font)
  }
}

// Where names would overlap, the younger island keeps its own. The corners have no say in this.
fn named_volcanoes(scene: Scene, chain: Chain) -> List<Size> {
  claim every id in result {
    id < chain.volcanoes.size
      and chain.volcanoes[id].born <= scene.tick()
      and scene.shows(scene.summit(chain.volcanoes[id]))
  }

  var named = List<Size>()
  var taken: List<Vector> = [beside_hotspot(scene, chain).at]
  for id, volcano in reverse chain.volcanoes {
    if not volcano.is_above_water(scene.tick()) and not volcano.has_sunk(scene.tick()) { continue }
    if not scene.shows(scene.summit(volcano)) { continue }
    at = beside(scene, chain, volcano).at
    if taken.any(other => (other.x - at.x).abs() < 46.0 and (other.y - at.y).abs() < 15.0) {
      continue
    }

    taken.push(at)
    named.push(id)
  }

  named
}

// The hotspot's tag, and then each named volcano's.
fn usual_tags(scene: Scene, chain: Chain) -> List<Tag> {
  [beside_hotspot(scene, chain)]
    + named_volcanoes(scene, chain).map(id => beside(scene, chain, chain.volcanoes[id]))
}

pub fn placed_tags(scene: Scene, chain: Chain) -> List<Tag> {
  tags.all_cleared(scene, usual_tags(scene, chain))
}

// A name goes on the outside of the chain's curve, and the routes on the inside.
fn beside(scene: Scene, chain: Chain, volcano: Volcano) -> Tag {
  shove = chain.plate.shove
  age = millions_of_years(scene.time - F64(max(volcano.born, 0)))
  side = if shove.spin < 0 { 90.0 } else { -90.0 }
  bearing = F64(shove.heading) + F64(shove.spin) * age + side
  clear = max(scene.shore_pixels(volcano) + 8.0, 12.0 * scene.camera.zoom) + 4.0 * scene.camera.zoom
  Tag(scene, scene.summit(volcano), Vector { x: clear + 24.0, y: clear + 12.0 }, bearing)
}

// The name goes on the side that the seafloor comes from, where there are no islands.
fn beside_hotspot(scene: Scene, chain: Chain) -> Tag {
  radius = F64(hotspot_radius) / 1000.0 * scene.camera.zoom
  reach = Vector { x: radius + 28.0, y: radius + 12.0 }
  Tag(scene, scene.camera.hotspot, reach, F64(chain.plate.shove.heading) + 180.0)
}
