// Where the seafloor that began over the hotspot has got to.
fn start_at(shove: Shove, time: F64) -> Vector { Plate(shove).pose(time).on_map(Vector {}) }

test "a straight shove carries the seafloor along its heading, at four fifths of its speed overall" {
  end = start_at(Shove { heading: 90, speed: 50, spin: 0 }, 400.0)
  expect end.x.is_near(800.0, 0.01) and end.y.is_near(0.0, 0.01)
}

test "a clockwise spin bends the path to the right, and the other spin mirrors it" {
  right = start_at(Shove { heading: 0, speed: 50, spin: 10 }, 100.0)
  left = start_at(Shove { heading: 0, speed: 50, spin: -10 }, 100.0)
  expect right.x > 50.0 and right.y < -100.0
  expect left.x.is_near(-right.x, 0.01) and left.y.is_near(right.y, 0.01)
}

test "the hotspot never moves on the map" (shove: Shove, tick: Tick) {
  plate = Plate(shove)
  expect plate.pose(F64(tick)).on_map(plate.over_hotspot(tick).km()).length() < 1e-6
}

test "whatever the spin, seafloor leaves the hotspot along the heading" (shove: Shove, tick: Tick) {
  if tick == last_tick { return }
  plate = Plate(shove)
  moved = plate.pose(F64(tick + 1)).on_map(plate.over_hotspot(tick).km())
  expect (moved / moved.length() - Vector.toward(F64(shove.heading), 1.0)).length() < 0.02
}

test "the distance traveled is the length of the track" (shove: Shove, tick: Tick) {
  plate = Plate(shove)
  var length = 0.0
  for step in 0..tick {
    length += (plate.track[step + 1].km() - plate.track[step].km()).length()
  }

  expect plate.km_traveled(F64(tick)).is_near(length, 0.1)
}
