// The words on the map.
import browser
import ../rules/chain { Chain, hotspot_radius }
import ../rules/names { island_name }
import ../rules/ticks { millions_of_years }
import ../rules/vector { Vector }
import ../rules/volcano { Volcano }
import ./corners { is_clear }
import ./scene { Pen, Scene, fits_label, label }

const island_font = "600 14px Georgia, 'Liberation Serif', serif"
const seamount_font = "italic 12px Georgia, 'Liberation Serif', serif"

// Where names would overlap, the younger island keeps its own.
pub fn paint_names(pen: Pen, scene: Scene, chain: Chain) {
  // A name is only ever written beside its own volcano, and only once that's born and in view.
  claim before label(_, text, at, _, _) {
    text == "hotspot" or any id, volcano in chain.volcanoes {
      volcano.born <= scene.tick()
        and scene.shows(scene.summit(volcano))
        and text == island_name(id)
        and identical(at, beside(scene, chain, volcano))
    }
  }

  // No name is cut off by an edge of the map, or overlaps what's in its corners.
  claim before label(_, _, at, _, _) { fits_label(scene.size, at) and is_clear(scene, at) }

  var taken: List<Vector> = [paint_hotspot_name(pen, scene, chain)]
  for id, volcano in reverse chain.volcanoes {
    is_dry = volcano.is_above_water(scene.tick())
    if not is_dry and not volcano.has_sunk(scene.tick()) { continue }
    if not scene.shows(scene.summit(volcano)) { continue }
    at = beside(scene, chain, volcano)
    if taken.any(other => (other.x - at.x).abs() < 46.0 and (other.y - at.y).abs() < 15.0) {
      continue
    }

    taken.push(at)
    (color, font) = if is_dry { ("#fff8e6", island_font) } else { ("#8fbfd2", seamount_font) }
    label(pen, island_name(id), at, color, font: font)
  }
}

// A name goes on the outside of the chain's curve, and the routes on the inside.
fn beside(scene: Scene, chain: Chain, volcano: Volcano) -> Vector {
  shove = chain.plate.shove
  age = millions_of_years(scene.time - F64(max(volcano.born, 0)))
  side = if shove.spin < 0 { 90.0 } else { -90.0 }
  way = Vector.toward(F64(shove.heading) + F64(shove.spin) * age + side, 1.0)
  clear = max(scene.shore_pixels(volcano) + 8.0, 12.0 * scene.camera.zoom) + 4.0 * scene.camera.zoom
  offset = Vector { x: way.x * (clear + 24.0), y: way.y * (clear + 12.0) }
  scene.pulled_in(scene.summit(volcano) + offset)
}

// The name goes on the side that the seafloor comes from, where there are no islands.
fn paint_hotspot_name(pen: Pen, scene: Scene, chain: Chain) -> Vector {
  way = Vector.toward(F64(chain.plate.shove.heading) + 180.0, 1.0)
  radius = F64(hotspot_radius) / 1000.0 * scene.camera.zoom
  offset = Vector { x: way.x * (radius + 28.0), y: way.y * (radius + 12.0) }
  at = scene.pulled_in(scene.camera.hotspot + offset)
  label(pen, "hotspot", at, "#ffc08a")
  at
}
