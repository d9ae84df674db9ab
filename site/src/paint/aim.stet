// The dial, and the path that the shove would send the first island along.
import browser
import ../rules/dial { Dial, knob_bearing }
import ../rules/plate { Plate }
import ../rules/shove { Shove }
import ../rules/ticks { last_tick }
import ../rules/vector { Vector }
import ./scene { Pen, Scene, circle, label, path_through }

const arrow_color = "#ffd9a0"
const spin_color = "#8fe8ff"

pub fn paint_aim(pen: Pen, scene: Scene, plate: Plate) {
  dial = Dial.filling(scene.size)
  paint_path(pen, scene, plate)
  paint_rim(pen, dial)
  paint_arrow(pen, dial, plate.shove)
  paint_knob(pen, dial, plate.shove)
}

// The dots march at the plate's pace, so they're far apart for a fast shove.
fn paint_path(pen: Pen, scene: Scene, plate: Plate) {
  gap = 4
  march = (scene.clock * 3.0).floor_mod(F64(gap))
  for tick in 0..last_tick by gap {
    time = F64(tick) + march
    pen.fill_style = "rgb(255 255 255 / {0.75 - 0.6 * time / F64(last_tick)})"
    circle(pen, scene.camera.on_screen(plate.pose(time).on_map(Vector {})), 2.2)
    pen.fill()
  }
}

fn paint_rim(pen: Pen, dial: Dial) {
  pen.stroke_style = "rgb(210 240 255 / 0.3)"
  pen.line_width = 1
  circle(pen, dial.center, dial.radius)
  pen.stroke()
  for bearing in 0..360 by 5 {
    way = Vector.toward(F64(bearing), 1.0)
    depth = if bearing % 45 == 0 { 11.0 } else { 4.0 }
    path_through(pen, [dial.center + way * dial.radius, dial.center + way * (dial.radius - depth)])
    pen.stroke()
  }

  for quarter, letter in ["N", "E", "S", "W"] {
    at = dial.center + Vector.toward(F64(quarter) * 90.0, dial.radius + 16.0)
    label(pen, letter, at, "#a3c3d1")
  }
}

fn paint_arrow(pen: Pen, dial: Dial, shove: Shove) {
  ahead = Vector.toward(F64(shove.heading), dial.radius / 100.0)
  side = ahead.turned(90.0)
  (tail, tip) = (dial.center + ahead * 17.0, dial.tip(shove) + ahead * 4.0)
  neck = tip - ahead * 12.0
  pen.fill_style = arrow_color
  pen.stroke_style = "rgb(5 25 42 / 0.6)"
  pen.line_width = 3
  path_through(pen, [
    tail, neck + side * 2.6, neck + side * 7.0 - ahead, tip, neck - side * 7.0 - ahead,
    neck - side * 2.6, tail,
  ])
  pen.stroke()
  pen.fill()
}

fn paint_knob(pen: Pen, dial: Dial, shove: Shove) {
  // A canvas measures its angles from the east.
  (from, to) = ((F64(shove.heading) - 90.0).to_radians(), (knob_bearing(shove) - 90.0).to_radians())
  pen.stroke_style = spin_color
  pen.line_width = 4
  pen.begin_path()
  pen.arc(dial.center.x, dial.center.y, dial.radius, from, to, counterclockwise: shove.spin < 0)
  pen.stroke()

  knob = dial.knob(shove)
  pen.fill_style = spin_color
  circle(pen, knob, 18.0)
  pen.fill()
  pen.font = "700 11px system-ui, sans-serif"
  pen.fill_style = "#06263c"
  pen.fill_text("spin", knob.x, knob.y)
}
