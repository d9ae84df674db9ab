// The seafloor, which moves, and the hotspot and the wind, which don't.
import browser
import ../rules/chain { hotspot_radius }
import ../rules/vector { Vector }
import ./scene { Pen, Scene, circle, glow, path_through, scatter }

// The seafloor is one square picture, repeated.
const tile_pixels = 1024
const tile_km = 700.0

pub fn make_seafloor(pen: Pen) -> CanvasPattern? {
  tile = try document.create_element("canvas").as<HTMLCanvasElement>()
  tile.width = tile_pixels
  tile.height = tile_pixels
  tile_pen = try tile.get_context("2d")
  tile_pen.fill_style = "#0a2f4a"
  tile_pen.fill_rect(0, 0, tile_pixels, tile_pixels)
  paint_basins(tile_pen)
  paint_hills(tile_pen)
  pen.create_pattern(tile, "repeat")
}

// The places at which to paint something, for it to carry on over the tile's edges.
fn wrapped(seed: Int, reach: F64) -> List<Vector> {
  side = F64(tile_pixels)
  (x, y) = (scatter(seed, 1) * side, scatter(seed, 2) * side)
  [-side, 0.0, side]
    .flat_map(across => [-side, 0.0, side].map(down => Vector { x: x + across, y: y + down }))
    .filter(at => -reach < at.x < side + reach and -reach < at.y < side + reach)
}

fn paint_basins(pen: Pen) {
  for seed in 0..70 {
    radius = 60.0 + 150.0 * scatter(seed, 3)
    rgb = if seed % 2 == 0 { "3 20 44" } else { "20 78 108" }
    for at in wrapped(seed, radius) { glow(pen, at, radius, rgb, 0.3) }
  }
}

// Real abyssal hills are long and low, and all lie the same way. That shows how the plate turns.
fn paint_hills(pen: Pen) {
  pen.line_cap = :round
  for seed in 100..1500 {
    length = 3.0 + 15.0 * scatter(seed, 3)
    bend = 7.0 * (scatter(seed, 4) - 0.5)
    pen.line_width = 1.5 + 3.0 * scatter(seed, 5)
    for at in wrapped(seed, 50.0) {
      for (shift, color) in [(0.0, "rgb(120 200 230 / 0.035)"), (3.0, "rgb(0 10 30 / 0.08)")] {
        pen.stroke_style = color
        pen.begin_path()
        pen.move_to(at.x + shift, at.y - length)
        pen.quadratic_curve_to(at.x + shift + bend, at.y, at.x + shift, at.y + length)
        pen.stroke()
      }
    }
  }
}

pub fn paint_seafloor(pen: Pen, scene: Scene, seafloor: CanvasPattern) {
  corner = scene.camera.on_screen(scene.pose.on_map(Vector {}))
  scale = scene.camera.zoom * tile_km / F64(tile_pixels)
  east = Vector { x: scale }.turned(scene.pose.degrees)
  seafloor.set_transform(a: east.x, b: east.y, c: -east.y, d: east.x, e: corner.x, f: corner.y)
  pen.fill_style = seafloor
  pen.fill_rect(0, 0, scene.size.x, scene.size.y)
}

pub fn paint_hotspot(pen: Pen, scene: Scene) {
  radius = F64(hotspot_radius) / 1000.0 * scene.camera.zoom
  throb = 0.06 * (scene.clock * 1.7).sin()
  pen.global_composite_operation = :screen
  glow(pen, scene.camera.hotspot, radius * 1.5, "255 70 0", 0.9 + throb)
  glow(pen, scene.camera.hotspot, radius * 1.1, "255 140 20", 0.9 + throb)
  pen.global_composite_operation = :source_over

  pen.stroke_style = "rgb(255 170 110 / 0.7)"
  pen.line_width = 1
  pen.set_line_dash([3, 5])
  circle(pen, scene.camera.hotspot, radius)
  pen.stroke()
  pen.set_line_dash([0; 0])
}

// Each gust crosses a little of the sea from east to west, and then starts again somewhere else.
pub fn paint_wind(pen: Pen, scene: Scene) {
  pen.line_width = 1
  for gust in 0..26 {
    cycles = scene.clock / 5.0 + scatter(gust, 0)
    (round, progress) = (cycles.to_int_clamped(0, 1_000_000), cycles.floor_mod(1.0))
    head = Vector {
      x: scatter(gust, 2 * round + 1) * scene.size.x + 80.0 - 200.0 * progress,
      y: scatter(gust, 2 * round + 2) * scene.size.y,
    }

    pen.stroke_style = "rgb(210 240 255 / {progress * (1.0 - progress)})"
    path_through(pen, [head + Vector { x: 4.0, y: -2.5 }, head, head + Vector { x: 34.0 }])
    pen.stroke()
  }
}
