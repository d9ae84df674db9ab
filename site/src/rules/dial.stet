// The dial that a shove is aimed with. An arrow from its center gives the heading and the speed,
// and a knob that slides round its rim, away from the arrow, gives the spin.
import ./shove { Shove, fastest, most_spin, slowest }
import ./vector { Vector }

// The arrow's length at the two ends of its range, as shares of the dial's radius.
const shortest = 0.32
const longest = 0.84

// The knob goes this many degrees round the rim for each degree of spin.
const knob_degrees = 4.0

// A press this many pixels from the knob takes hold of it.
const knob_reach = 24.0

pub type Handle = arrow | knob

pub data Dial { center: Vector, radius: F64 }

pub fn Dial.filling(size: Vector) -> Dial {
  Dial { center: size / 2.0, radius: 0.39 * min(size.x, size.y) }
}

pub fn Dial.tip(self, shove: Shove) -> Vector {
  share = F64(shove.speed - slowest) / F64(fastest - slowest)
  @center + Vector.toward(F64(shove.heading), @radius * (shortest + (longest - shortest) * share))
}

pub fn knob_bearing(shove: Shove) -> F64 { F64(shove.heading) + F64(shove.spin) * knob_degrees }

pub fn Dial.knob(self, shove: Shove) -> Vector {
  @center + Vector.toward(knob_bearing(shove), @radius)
}

// A press anywhere but on the knob aims the arrow.
pub fn Dial.handle_at(self, shove: Shove, point: Vector) -> Handle {
  from_knob = (point - @knob(shove)).length()
  if from_knob <= knob_reach and from_knob < (point - @tip(shove)).length() {
    :knob
  } else {
    :arrow
  }
}

// The shove that puts a handle as near to a point as it can go.
pub fn Dial.dragged(self, shove: Shove, handle: Handle, point: Vector) -> Shove {
  pull = point - @center
  match handle {
    :arrow => {
      share = (pull.length() / @radius - shortest) / (longest - shortest)
      speed = (F64(slowest) + share * F64(fastest - slowest)).round()
      Shove {
        heading: pull.bearing().round().to_int_clamped(0, 360) % 360,
        speed: speed.to_int_clamped(slowest, fastest),
        spin: shove.spin,
      }
    }
    :knob => {
      turn = (pull.bearing() - F64(shove.heading) + 180.0).floor_mod(360.0) - 180.0
      Shove { ..shove, spin: (turn / knob_degrees).round().to_int_clamped(-most_spin, most_spin) }
    }
  }
}
