// The flocks that wheel round their islands, and the crossings that brought them.
import browser
import math { tau }
import ../rules/census
import ../rules/crossing { Crossing, crossings }
import ../rules/journey
import ../rules/lineage { Flock, Lineage, has_flock }
import ../rules/route
import ../rules/ticks { last_tick }
import ../rules/vector { Vector }
import ./colors { species_hue }
import ./scene { Pen, Scene, path_through, scatter }
import ./tags { Mark }

const outline = "rgb(5 20 35 / 0.85)"

fn plumage(species: Size) -> Text { "hsl({species_hue(species)} 90% 70%)" }

// `chosen` is the species that the player has picked out, if any.
pub fn paint_finches(pen: Pen, scene: Scene, lineage: Lineage, chosen: Size?) {
  // It draws every crossing so far, and no other.
  spec flown = crossings(lineage, scene.tick())
  claim before paint_crossing(_, _, _, crossing, _) { flown.has(crossing) }
  claim every flight in flown { paint_crossing(crossing: flight) called }

  // Just the chosen species' journey is bold, and each of its flights has an arrowhead.
  claim before paint_bold_route(_, _, _, flight) {
    chosen is some(species) and journey.flights(lineage, species).has(flight)
  }

  claim if chosen is some(species) {
    every leg in journey.flights(lineage, species) {
      paint_bold_route(flight: leg) called and paint_arrowhead(flight: leg) called
    }
  }

  // No bird wheels round an island that's under water.
  claim before paint_flock(_, _, _, flock) {
    lineage.flocks.has(flock)
      and flock.is_alive(scene.tick())
      and lineage.chain.volcanoes[flock.island].height(scene.tick()) > 0
  }

  // Nor does a flock that's still in the air.
  claim before paint_flock(_, _, _, flock) { not is_in_the_air(flown, flock, scene.tick()) }

  // Every bird, whatever it's doing, is of a species that's alive.
  claim before paint_bird(_, _, _, _, _, species) {
    has_flock(lineage.flocks, species, scene.tick())
  }

  so_far = crossings(lineage, scene.tick())
  for crossing in so_far {
    is_faded = chosen is some(species) and crossing.species != species
    paint_crossing(pen, scene, lineage, crossing, is_faded)
  }

  if chosen is some(species) { paint_journey(pen, scene, lineage, species) }
  paint_flocks(pen, scene, lineage, so_far)
}

fn paint_flocks(pen: Pen, scene: Scene, lineage: Lineage, crossings: [Crossing]) {
  claim every living in lineage.flocks {
    if living.is_alive(scene.tick()) and not is_in_the_air(crossings, living, scene.tick()) {
      paint_flock(flock: living) called
    }
  }

  flocks = census.living_flocks(lineage, scene.tick())
  for at, flock in flocks {
    invariant every done in flocks[..at] {
      is_in_the_air(crossings, done, scene.tick()) or paint_flock(flock: done) called
    }

    if not is_still_flying(scene, crossings, flock) { paint_flock(pen, scene, lineage, flock) }
  }
}

spec fn is_in_the_air(flown: [Crossing], flock: Flock, tick: Int) -> Bool {
  tick < last_tick and any flight in flown {
    (flight.species, flight.to, flight.tick) == (flock.species, flock.island, flock.from)
      and tick < flight.lands
  }
}

// A flight that the end of time would cut short is drawn as finished.
fn has_landed(scene: Scene, lands: Int) -> Bool { scene.tick() >= lands or scene.is_over() }

fn is_still_flying(scene: Scene, crossings: [Crossing], flock: Flock) -> Bool {
  claim result == is_in_the_air(crossings, flock, scene.tick())

  crossings.any(crossing => crossing.founded(flock) and not has_landed(scene, crossing.lands))
}

// A route is bright while it's flown, and stays on the map as a faint line.
fn paint_crossing(pen: Pen, scene: Scene, lineage: Lineage, crossing: Crossing, is_faded: Bool) {
  is_flying = not has_landed(scene, crossing.lands)
  flown = if is_flying {
    (scene.time - F64(crossing.tick)) / F64(crossing.lands - crossing.tick)
  } else {
    1.0
  }

  line = line_of(scene, lineage, crossing, flown)
  freshness = (1.0 - (scene.time - F64(crossing.tick)) / 40.0).clamp(0.0, 1.0)
  pen.global_alpha = if is_faded { 0.2 } else { 0.55 + 0.45 * freshness }
  pen.stroke_style = plumage(crossing.species)
  pen.line_width = 1.0 + freshness
  path_through(pen, line)
  pen.stroke()
  pen.global_alpha = 1
  if is_flying {
    ahead = along(scene, lineage, crossing, flown + 0.02) - line[16]
    paint_bird(pen, line[16], ahead.bearing(), 12.0, scene.clock * 22.0, crossing.species)
  }
}

// The arrowheads go on last, so that no later flight hides one.
fn paint_journey(pen: Pen, scene: Scene, lineage: Lineage, species: Size) {
  claim every leg in journey.flights(lineage, species) {
    paint_bold_route(flight: leg) called and paint_arrowhead(flight: leg) called
  }

  flights = journey.flights(lineage, species)
  for flight in flights { paint_bold_route(pen, scene, lineage, flight) }
  for flight in flights { paint_arrowhead(pen, scene, lineage, flight) }
}

fn paint_bold_route(pen: Pen, scene: Scene, lineage: Lineage, flight: Crossing) {
  path_through(pen, line_of(scene, lineage, flight, 1.0))
  pen.stroke_style = outline
  pen.line_width = 5.5
  pen.stroke()
  pen.stroke_style = plumage(flight.species)
  pen.line_width = 3.5
  pen.stroke()
}

// It's partway along, since the end of a route is under a star, or the start of the next one.
pub fn arrowhead(scene: Scene, lineage: Lineage, flight: Crossing) -> Mark {
  // Its barbs and its outline reach a little farther than its tip.
  Mark { at: along(scene, lineage, flight, 0.6), radius: arrowhead_size(scene) + 1.5 }
}

fn arrowhead_size(scene: Scene) -> F64 { (5.0 + 4.0 * scene.camera.zoom).clamp(7.0, 12.0) }

fn paint_arrowhead(pen: Pen, scene: Scene, lineage: Lineage, flight: Crossing) {
  (at, size) = (arrowhead(scene, lineage, flight).at, arrowhead_size(scene))
  bearing = (along(scene, lineage, flight, 0.62) - along(scene, lineage, flight, 0.58)).bearing()
  dart = [(0.0, -1.0), (0.65, 0.8), (0.0, 0.4), (-0.65, 0.8), (0.0, -1.0)]
  path_through(pen, dart.map(((x, y)) => at + Vector { x, y }.turned(bearing) * size))
  pen.stroke_style = outline
  pen.line_width = 2
  pen.stroke()
  pen.fill_style = plumage(flight.species)
  pen.fill()
}

fn along(scene: Scene, lineage: Lineage, crossing: Crossing, share: F64) -> Vector {
  scene.camera.on_screen(route.point(lineage, scene.pose, crossing, share))
}

fn line_of(scene: Scene, lineage: Lineage, crossing: Crossing, share: F64) -> List<Vector> {
  route.points(lineage, scene.pose, crossing, share: share).map(km => scene.camera.on_screen(km))
}

fn paint_flock(pen: Pen, scene: Scene, lineage: Lineage, flock: Flock) {
  island = lineage.chain.volcanoes[flock.island]
  band = F64(Int(lineage.food_of(flock)))
  wingspan = (3.0 + 3.0 * scene.camera.zoom).clamp(4.5, 11.0)
  for bird in 0..2 {
    radius = scene.shore_pixels(island) + wingspan * (0.8 + 0.9 * F64(bird))
    bearing = scene.clock * 34.0 + band * 72.0 + 360.0 * scatter(flock.island, 0) - F64(bird) * 28.0
    at = scene.summit(island) + Vector.toward(bearing, radius)
    beat = scene.clock * 11.0 + tau * scatter(flock.species, bird)
    paint_bird(pen, at, bearing + 90.0, wingspan, beat, flock.species)
  }
}

// A bird from above. `size` is the length of a wing, and `beat` is in radians.
fn paint_bird(pen: Pen, at: Vector, bearing: F64, size: F64, beat: F64, species: Size) {
  tip = (1.0 + 0.15 * beat.sin(), 0.1 - 0.35 * beat.sin())
  half = [(0.0, -0.65), (0.13, -0.28), (0.45, -0.36), tip, (0.12, 0.1), (0.2, 0.75), (0.0, 0.58)]
  right = half.map(((x, y)) => Vector { x, y })
  left = right.reversed().map(point => Vector { x: -point.x, y: point.y })
  path_through(pen, (right + left).map(point => at + point.turned(bearing) * size))
  pen.stroke_style = outline
  pen.line_width = 1.5
  pen.stroke()
  pen.fill_style = plumage(species)
  pen.fill()
}
