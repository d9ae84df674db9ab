const dial = Dial { center: Vector { x: 300.0, y: 200.0 }, radius: 100.0 }
const north = Shove { heading: 0, speed: 50, spin: 5 }

test "dragging a handle to where another shove has it gives that shove" (from: Shove, to: Shove) {
  aimed = dial.dragged(from, :arrow, dial.tip(to))
  expect aimed == Shove { ..to, spin: from.spin }
  expect dial.dragged(aimed, :knob, dial.knob(to)) == to
}

test "each handle can be picked up, however near the two are" (shove: Shove) {
  expect dial.handle_at(shove, dial.knob(shove)) == :knob
  expect dial.handle_at(shove, dial.tip(shove)) == :arrow
}

test "a handle that's dragged too far stops at its limit" {
  expect dial.dragged(north, :arrow, Vector { x: -900.0, y: 200.0 })
    == Shove { heading: 270, speed: 120, spin: 5 }
  expect dial.dragged(north, :arrow, dial.center).speed == 20
  expect dial.dragged(north, :knob, Vector { x: 290.0, y: 300.0 }).spin == -30
}

test "an arrow just west of north has heading 0, and not 360" {
  expect dial.dragged(north, :arrow, Vector { x: 299.9, y: 120.0 }).heading == 0
}
