// The volcanoes, as a stack of contours. Each contour is painted for all of them before the next,
// so neighbors run together as real islands do.
import browser
import ../rules/chain { Chain }
import ../rules/food { Food }
import ../rules/lava
import ../rules/plate { Plate }
import ../rules/vector { Vector }
import ../rules/volcano { Volcano }
import ./colors { beach_color, habitat_color }
import ./scene { Pen, Scene, circle, glow, path_through, scatter, shore_km, smooth_height }

const corners = 72

// The way to each corner of a contour. Looking these up spares some 50,000 sines in each frame.
const spokes = List.filled_by(corners, corner => Vector.toward(F64(corner * 360 / corners), 1.0))

// How many times each ripple goes in and out round a contour, and how deeply.
const ripples = [(2, 0.11), (3, 0.08), (5, 0.04), (8, 0.03), (13, 0.022), (19, 0.014)]

// The contours under water, from the deepest up.
const shallows = [
  (-2600.0, "rgb(24 92 124 / 0.4)"),
  (-1900.0, "rgb(26 108 138 / 0.45)"),
  (-1200.0, "rgb(30 130 154 / 0.5)"),
  (-600.0, "rgb(44 166 176 / 0.6)"),
  (-220.0, "rgb(116 222 208 / 0.8)"),
]

// A volcano as it looks in this frame. `wear` goes from 0 to 1 as valleys cut into it, and `heat`
// from 1 to 0 as its lava cools. The waves plane a shelf round it, which outlasts the island.
data Cone { seed: Int, summit: Vector, height: F64, shelf_km: F64, wear: F64, heat: F64 }

fn cone_of(scene: Scene, plate: Plate, seed: Int, volcano: Volcano) -> Cone {
  age = scene.time - F64(volcano.quiet)
  Cone {
    seed,
    summit: scene.summit(volcano),
    height: smooth_height(volcano, scene.time),
    shelf_km: if age > 0.0 { 0.5 * shore_km(F64(volcano.peak())) } else { 0.0 },
    wear: (age / 70.0).clamp(0.0, 1.0),
    heat: lava.heat(plate, volcano, scene.time),
  }
}

pub fn paint_islands(pen: Pen, scene: Scene, chain: Chain) {
  // Nothing is painted of a volcano before it's born, not even its smoke.
  claim before cone_of(_, _, id, volcano) {
    chain.volcanoes.get(id) == some(volcano) and volcano.born <= scene.tick()
  }

  var cones = List<Cone>()
  for seed, volcano in chain.volcanoes {
    if volcano.born <= scene.tick() { cones.push(cone_of(scene, chain.plate, seed, volcano)) }
  }

  for (level, color) in shallows { paint_contour(pen, scene, cones, level, color) }
  paint_contour(pen, scene, cones, 0.0, beach_color)
  for food in Food.all {
    paint_contour(pen, scene, cones, F64(food.lowest), habitat_color(food))
  }

  for cone in cones.filter(cone => cone.height > 0.0) { paint_ridges(pen, scene, cone) }
  for cone in cones.filter(cone => cone.heat > 0.0) { paint_eruption(pen, scene, cone) }
}

// How far a contour is from the summit, in kilometers.
fn contour_km(cone: Cone, level: F64) -> F64 {
  (height, shore) = (cone.height, shore_km(cone.height))
  if level >= 0.0 { return shore * (1.0 - level / height).pow(0.68) }
  max(shore, cone.shelf_km) + 0.1 * (min(height, 0.0) - level).pow(0.66)
}

// A contour is a circle with ripples in it. They shift from one level to the next, and the fine
// ones deepen as the island wears.
fn contour(scene: Scene, cone: Cone, level: F64) -> List<Vector> {
  roughness = if level < 0.0 { 0.5 } else { 0.8 + cone.wear + level / 2500.0 }
  var radii = List.filled(corners, 1.0)
  for (waves, depth) in ripples {
    phase = scatter(cone.seed, waves) * 360.0 + level / 40.0
    swing = Vector.toward(phase, if waves > 3 { depth * roughness } else { depth })
    for corner in 0..corners {
      spoke = spokes[corner * waves % corners]
      radii[corner] += swing.x * spoke.x + swing.y * spoke.y
    }
  }

  east = Vector { x: contour_km(cone, level) * scene.camera.zoom }.turned(scene.pose.degrees)
  south = Vector { x: -east.y, y: east.x }
  List.filled_by(corners, corner => {
    cone.summit + (east * spokes[corner].x + south * spokes[corner].y) * radii[corner]
  })
}

fn paint_contour(pen: Pen, scene: Scene, cones: [Cone], level: F64, color: Str) {
  pen.begin_path()
  for cone in cones.filter(cone => cone.height > level) {
    points = contour(scene, cone, level)
    pen.move_to(points[0].x, points[0].y)
    for point in points { pen.line_to(point.x, point.y) }
    pen.close_path()
  }

  pen.fill_style = color
  pen.fill()
}

// Lights each wedge of an island by how it faces a sun in the northwest.
fn paint_ridges(pen: Pen, scene: Scene, cone: Cone) {
  shore = contour(scene, cone, 0.0)
  steepness = min(cone.height / 1500.0, 1.0)
  for corner in 0..corners by 3 {
    edge = List.filled_by(4, step => shore[(corner + step) % corners])
    facing = (edge[3] - edge[0]).bearing() - 90.0 + 70.0 * (scatter(cone.seed, corner) - 0.5)
    light = (facing - 315.0).to_radians().cos() * steepness
    pen.fill_style = if light > 0.0 {
      "rgb(255 250 215 / {light * 0.2})"
    } else {
      "rgb(8 30 50 / {light * -0.36})"
    }

    path_through(pen, edge + [cone.summit])
    pen.fill()
  }
}

fn paint_eruption(pen: Pen, scene: Scene, cone: Cone) {
  zoom = scene.camera.zoom
  pen.global_alpha = cone.heat
  if cone.height > 0.0 { paint_lava(pen, scene, cone) }
  glow(pen, cone.summit, 7.0 * zoom, "255 190 70", 0.95)
  for puff in 0..12 {
    age = (scene.clock / 4.0 + F64(puff) / 12.0).floor_mod(1.0)
    drift = Vector { x: -62.0 * age, y: (16.0 * scatter(puff, 7) - 12.0) * age } * zoom
    glow(
      pen,
      cone.summit + drift,
      (3.0 + 13.0 * age) * zoom,
      "235 230 228",
      1.9 * age * (1.0 - age).powi(2),
    )
  }

  pen.global_alpha = 1
}

fn paint_lava(pen: Pen, scene: Scene, cone: Cone) {
  cap = contour(scene, cone, cone.height * 0.55)
  pen.fill_style = "#40332f"
  path_through(pen, cap)
  pen.fill()

  pen.stroke_style = "#ff6a26"
  pen.line_width = max(0.7 * scene.camera.zoom, 1.0)
  for flow in 0..6 {
    way = (cap[flow * corners / 6] - cone.summit) * (0.8 + 0.8 * scatter(cone.seed, flow))
    bend = cone.summit + way.turned(70.0 * scatter(flow, cone.seed) - 35.0) * 0.5
    pen.begin_path()
    pen.move_to(cone.summit.x, cone.summit.y)
    pen.quadratic_curve_to(bend.x, bend.y, cone.summit.x + way.x, cone.summit.y + way.y)
    pen.stroke()
  }

  pen.fill_style = "#ffe9a8"
  circle(pen, cone.summit, 1.3 * scene.camera.zoom)
  pen.fill()
}
