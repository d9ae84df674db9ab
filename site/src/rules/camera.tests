import ./ecology
import ./journey
import ./shove { Shove }
import ./ticks { Tick }

const sizes = [Vector { x: 860.0, y: 600.0 }, Vector { x: 390.0, y: 440.0 }]

fn is_in_view(point: Vector, size: Vector) -> Bool {
  20.0 < point.x < size.x - 20.0 and 20.0 < point.y < size.y - 20.0
}

fn camera_for(chain: Chain, size: Vector, span: F64, time: F64) -> Camera {
  framing(chain.plate, place_hotspot(chain.plate, size, span), size, span, time)
}

test "the whole view has every volcano, and the close one every island" (shove: Shove, tick: Tick) {
  chain = Chain(Plate(shove))
  time = F64(tick)
  for size in sizes {
    whole = camera_for(chain, size, 400.0, time)
    close = camera_for(chain, size, F64(longest_life(chain)), time)
    expect is_in_view(whole.hotspot, size) and is_in_view(close.hotspot, size) and whole.zoom > 0.1
    for volcano in chain.volcanoes.filter(volcano => volcano.born <= tick) {
      summit = chain.plate.pose(time).on_map(volcano.place.km())
      expect is_in_view(whole.on_screen(summit), size)
      if volcano.is_above_water(tick) { expect is_in_view(close.on_screen(summit), size) }
    }
  }
}

// The arcs are sampled more finely here than they're drawn.
test "a journey's view has all its arcs, and is as close as it's allowed to be" (
  shove: Shove,
  tick: Tick,
) {
  lineage = ecology.play_out(shove)
  pose = lineage.chain.plate.pose(F64(tick))
  for id in 0..lineage.species.count(species => species.born <= tick) {
    flights = journey.flights(lineage, id)
    if flights.is_empty() { continue }
    arcs = flights.flat_map(
      flight => List.filled_by(51, step => route.point(lineage, pose, flight, F64(step) / 50.0))
    )
    for size in sizes {
      lens = over_journey(lineage, flights, size, F64(tick))
      expect arcs.all(km => is_in_view(lens.on_screen(km), size))
      expect lens.zoom <= centered(size).zoom
      is_filled =
        arcs.any(km => not is_in_view((lens.on_screen(km) - size / 2.0) * 1.4 + size / 2.0, size))
      expect is_filled or lens.zoom == centered(size).zoom
    }
  }
}
