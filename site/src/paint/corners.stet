// The corners of the map that are taken, by the zoom button, the scale and the wind's legend.
import browser
import ../rules/vector { Vector }
import ./scene { Pen, Scene, fits_label, label, label_reach, path_through }

// How far the scale and the legend reach in from the bottom, and the legend from the right.
const keys_height = 38.0
const legend_width = 112.0

const keys_color = "#cfe6ef"

// The lowest that a label can be above those, and the highest that it can be below the button.
fn lowest(scene: Scene) -> F64 { scene.size.y - keys_height - label_reach.y }

fn highest(scene: Scene) -> F64 { scene.button.y + label_reach.y }

// Whether a label here would reach into one of the corners.
pub fn is_covered(scene: Scene, at: Vector) -> Bool {
  (left, right) = (at.x - label_reach.x, at.x + label_reach.x)
  (at.y < highest(scene) and right > scene.size.x - scene.button.x)
    or (at.y > lowest(scene) and (left < scale_width(scene) or right > scene.size.x - legend_width))
}

// A map that's too low for a label to fit between the button and the legend is let off.
pub spec fn is_clear(scene: Scene, at: Vector) -> Bool {
  if 10.0 <= highest(scene) <= lowest(scene) <= scene.size.y - 10.0 { not is_covered(scene, at) }
}

// The nearest place to this one, straight up or down, at which a label fits and isn't covered.
pub fn lifted_clear(scene: Scene, at: Vector) -> Vector {
  claim fits_label(scene.size, result) and is_clear(scene, result)

  inside = scene.pulled_in(at)
  if not is_covered(scene, inside) { return inside }
  scene.pulled_in(Vector { ..inside, y: max(min(inside.y, lowest(scene)), highest(scene)) })
}

fn scale_km(scene: Scene) -> Int {
  [500, 200, 100, 50].first_where(km => F64(km) * scene.camera.zoom < 120.0) else 20
}

// A very short bar has words that are wider than it is.
fn scale_width(scene: Scene) -> F64 { 20.0 + max(F64(scale_km(scene)) * scene.camera.zoom, 50.0) }

pub fn paint_scale(pen: Pen, scene: Scene) {
  km = scale_km(scene)
  left = Vector { x: 18.0, y: scene.size.y - 16.0 }
  right = left + Vector { x: F64(km) * scene.camera.zoom }
  up = Vector { y: -5.0 }
  pen.stroke_style = keys_color
  pen.line_width = 1.5
  path_through(pen, [left + up, left, right, right + up])
  pen.stroke()
  label(pen, "{km} km", (left + right) / 2.0 + up * 2.4, keys_color)
}

pub fn paint_wind_legend(pen: Pen, scene: Scene) {
  label(pen, "← trade wind", scene.size - Vector { x: 62.0, y: 22.0 }, keys_color)
}
