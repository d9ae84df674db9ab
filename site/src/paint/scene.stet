// What every painter needs to know about the frame, and a few strokes that they share.
import browser
import math { tau }
import ../rules/camera { Camera }
import ../rules/chain { Chain }
import ../rules/plate { Pose }
import ../rules/ticks { Tick, last_tick }
import ../rules/vector { Vector }
import ../rules/volcano { Volcano, shore_radius }

pub type Pen = CanvasRenderingContext2D

// `time` is in ticks. `clock` is in seconds, and moves the smoke and the wings even during a pause.
// `button` is how far the zoom button reaches in from the top right corner, if there is one.
pub data Scene {
  size: Vector,
  camera: Camera,
  pose: Pose,
  time: F64,
  clock: F64,
  button: Vector = Vector {},
}

pub fn Scene.tick(self) -> Tick { @time.to_int_clamped(0, last_tick) }

pub fn Scene.is_over(self) -> Bool { @tick() == last_tick }

pub fn Scene.summit(self, volcano: Volcano) -> Vector {
  @camera.on_screen(@pose.on_map(volcano.place.km()))
}

// The room that's kept for any label, in pixels, and how far that reaches from the label's middle.
pub const label_size = Vector { x: 76.0, y: 20.0 }
pub const label_reach = label_size / 2.0

// Whether a label here is clear of the edges. None is over 76 pixels wide, or 20 high.
pub spec fn fits_label(size: Vector, at: Vector) -> Bool {
  if size.x >= 76.0 and size.y >= 20.0 {
    not (at.x < 38.0 or at.x > size.x - 38.0 or at.y < 10.0 or at.y > size.y - 10.0)
  }
}

pub fn Scene.shows(self, point: Vector) -> Bool {
  0.0 <= point.x <= @size.x and 0.0 <= point.y <= @size.y
}

// The nearest place to this one at which a label fits.
pub fn Scene.pulled_in(self, at: Vector) -> Vector {
  claim fits_label(@size, result)
  claim if 38.0 < at.x < @size.x - 38.0 and 10.0 < at.y < @size.y - 10.0 { result == at }

  Vector {
    x: max(min(at.x, @size.x - label_reach.x), label_reach.x),
    y: max(min(at.y, @size.y - label_reach.y), label_reach.y),
  }
}

// A volcano's height, smoothed between ticks.
pub fn smooth_height(volcano: Volcano, time: F64) -> F64 {
  tick = time.to_int_clamped(0, last_tick - 1)
  (before, after) = (volcano.height(tick), volcano.height(tick + 1))
  F64(before) + F64(after - before) * (time - F64(tick))
}

pub fn shore_km(height: F64) -> F64 { F64(shore_radius(height.to_int_clamped(0, 10_000))) / 1000.0 }

pub fn Scene.shore_pixels(self, volcano: Volcano) -> F64 {
  shore_km(smooth_height(volcano, @time)) * @camera.zoom
}

// The volcano nearest to a point of the screen, if that's on it or just off its shore.
pub fn Scene.volcano_at(self, chain: Chain, point: Vector) -> Size? {
  var nearest: Size? = none, least_gap = 20.0
  for id, volcano in chain.volcanoes {
    gap = (@summit(volcano) - point).length() - @shore_pixels(volcano)
    if volcano.born <= @tick() and gap < least_gap { (nearest, least_gap) = (id, gap) }
  }

  nearest
}

// A number from 0 to 1 that looks random, and is always the same for the same arguments.
pub fn scatter(seed: Int, salt: Int) -> F64 {
  ((F64(seed) * 127.1 + F64(salt) * 311.7 + 1.0).sin() * 43758.5453).floor_mod(1.0)
}

pub fn circle(pen: Pen, center: Vector, radius: F64) {
  pen.begin_path()
  pen.arc(center.x, center.y, radius, 0, tau)
}

pub fn path_through(pen: Pen, points: [Vector]) {
  pen.begin_path()
  for point in points { pen.line_to(point.x, point.y) }
}

// A soft spot of color, given as "R G B", that fades to nothing at its edge.
pub fn glow(pen: Pen, center: Vector, radius: F64, rgb: Str, opacity: F64) {
  fade = pen.create_radial_gradient(center.x, center.y, 0, center.x, center.y, radius)
  fade.add_color_stop(0, "rgb({rgb} / {opacity})")
  fade.add_color_stop(0.5, "rgb({rgb} / {opacity * 0.4})")
  fade.add_color_stop(1, "rgb({rgb} / 0)")
  pen.fill_style = fade
  circle(pen, center, radius)
  pen.fill()
}

pub const small_font = "600 12px system-ui, sans-serif"

// Writes centered text, with a dark edge so that it can be read over anything.
pub fn label(pen: Pen, text: Str, at: Vector, color: Str, font: Str = small_font) {
  pen.font = font
  pen.text_align = :center
  pen.text_baseline = :middle
  pen.line_width = 3
  pen.stroke_style = "rgb(5 25 42 / 0.75)"
  pen.stroke_text(text, at.x, at.y)
  pen.fill_style = color
  pen.fill_text(text, at.x, at.y)
}
