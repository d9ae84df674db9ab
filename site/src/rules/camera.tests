import ./shove { Shove }
import ./ticks { Tick }

const sizes = [Vector { x: 860.0, y: 600.0 }, Vector { x: 390.0, y: 440.0 }]

fn is_in_view(point: Vector, size: Vector) -> Bool {
  20.0 < point.x < size.x - 20.0 and 20.0 < point.y < size.y - 20.0
}

fn camera_for(chain: Chain, size: Vector, span: F64, time: F64) -> Camera {
  framing(chain.plate, place_hotspot(chain.plate, size, span), size, span, time)
}

test "the whole view has every volcano, and the close one every island" (shove: Shove, tick: Tick) {
  chain = Chain(Plate(shove))
  time = F64(tick)
  for size in sizes {
    whole = camera_for(chain, size, 400.0, time)
    close = camera_for(chain, size, F64(longest_life(chain)), time)
    expect is_in_view(whole.hotspot, size) and is_in_view(close.hotspot, size) and whole.zoom > 0.1
    for volcano in chain.volcanoes.filter(volcano => volcano.born <= tick) {
      summit = chain.plate.pose(time).on_map(volcano.place.km())
      expect is_in_view(whole.on_screen(summit), size)
      if volcano.is_above_water(tick) { expect is_in_view(close.on_screen(summit), size) }
    }
  }
}
