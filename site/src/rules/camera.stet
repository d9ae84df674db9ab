// Which part of the sea is in view. While a shove plays out, the camera only zooms around the
// hotspot, so that stays at one spot on the screen. It leaves it only to show a journey.
import ./chain { Chain }
import ./crossing { Crossing }
import ./lineage { Lineage }
import ./plate { Plate }
import ./route
import ./ticks { last_tick }
import ./vector { Vector }
import ./volcano { island_loss_per_tick }

// `hotspot` is in pixels from the top left corner, and `zoom` is in pixels to a kilometer.
pub data Camera { hotspot: Vector, zoom: F64 }

pub fn Camera.on_screen(self, km: Vector) -> Vector { @hotspot + km * @zoom }

// Goes this share of the way to another camera.
pub fn Camera.toward(self, goal: Camera, share: F64) -> Camera {
  Camera {
    hotspot: @hotspot + (goal.hotspot - @hotspot) * share,
    zoom: @zoom + (goal.zoom - @zoom) * share,
  }
}

pub fn centered(size: Vector) -> Camera {
  Camera { hotspot: size / 2.0, zoom: min(size.x, size.y) / 240.0 }
}

// The summits stay this many pixels from the edges, which leaves room for their slopes and names.
fn margin(size: Vector) -> F64 { min(size.x, size.y) * 0.14 }

// Where the hotspot should be, for the last `span` ticks of the chain to be as large as they can be
// at every time.
pub fn place_hotspot(plate: Plate, size: Vector, span: F64) -> Vector {
  var points: List<Vector> = [Vector {}]
  for tick in 0..=last_tick by 20 {
    points.append(trail(plate, max(F64(tick) - span, 0.0), F64(tick)))
  }

  // A little more than the margin is kept, so that there's some room on each side of the hotspot.
  fitting(points, size, 2.4 * margin(size)).hotspot
}

// The closest view of all the seafloor that crossed the hotspot in the `span` ticks before `time`.
pub fn framing(plate: Plate, hotspot: Vector, size: Vector, span: F64, time: F64) -> Camera {
  var zoom = centered(size).zoom
  for point in trail(plate, max(time - span, 0.0), time) {
    across = (if point.x < 0.0 { hotspot.x } else { size.x - hotspot.x }) - margin(size)
    down = (if point.y < 0.0 { hotspot.y } else { size.y - hotspot.y }) - margin(size)
    zoom = min(zoom, min(across / max(point.x.abs(), 1.0), down / max(point.y.abs(), 1.0)))
  }

  Camera { hotspot, zoom }
}

// The view of a whole journey, arcs included. It has to have a flight.
pub fn over_journey(lineage: Lineage, flights: [Crossing], size: Vector, time: F64) -> Camera {
  pose = lineage.chain.plate.pose(time)
  fitting(flights.flat_map(flight => route.points(lineage, pose, flight)), size, 2.0 * margin(size))
}

// The closest view of some points that leaves this many pixels spare across and down, but no closer
// than the aiming view.
fn fitting(points: [Vector], size: Vector, edges: F64) -> Camera {
  var low = points[0], high = points[0]
  for point in points {
    low = Vector { x: min(low.x, point.x), y: min(low.y, point.y) }
    high = Vector { x: max(high.x, point.x), y: max(high.y, point.y) }
  }

  fit = min((size.x - edges) / (high.x - low.x + 1.0), (size.y - edges) / (high.y - low.y + 1.0))
  zoom = min(fit, centered(size).zoom)
  Camera { hotspot: size / 2.0 - (low + high) / 2.0 * zoom, zoom }
}

// Where the seafloor that has crossed the hotspot since then is on the map, from the oldest on.
pub fn trail(plate: Plate, since: F64, time: F64) -> List<Vector> {
  steps = 60
  pose = plate.pose(time)
  List.filled_by(steps + 1, step => {
    pose.on_map(plate.pose(since + (time - since) * F64(step) / F64(steps)).over_hotspot)
  })
}

// The most ticks that any of a chain's volcanoes takes from its birth to its drowning.
pub fn longest_life(chain: Chain) -> Int {
  lives = chain.volcanoes.map(
    volcano => volcano.quiet - volcano.born + volcano.peak() / island_loss_per_tick
  )
  lives.max() else panic("a chain always has a volcano")
}
