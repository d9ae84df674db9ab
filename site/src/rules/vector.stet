// A position or a step in the plane. As on a screen, x points east and y points south.
pub data Vector { x: F64 = 0.0, y: F64 = 0.0 }
pub Vector is vector

// The step of this length toward a compass bearing, where 0 is north and 90 is east.
pub fn Vector.toward(bearing: F64, length: F64) -> Vector {
  Vector { x: 0.0, y: -length }.turned(bearing)
}

pub fn Vector.length(self) -> F64 { @x.hypot(@y) }

pub fn Vector.bearing(self) -> F64 { @x.atan2(-@y).to_degrees().floor_mod(360.0) }

// Turns clockwise.
pub fn Vector.turned(self, degrees: F64) -> Vector {
  (sine, cosine) = (degrees.to_radians().sin(), degrees.to_radians().cos())
  Vector { x: @x * cosine - @y * sine, y: @x * sine + @y * cosine }
}

expect Vector.toward(90.0, 2.0).x.is_near(2.0, 1e-9)
expect Vector { x: -1.0, y: 1.0 }.bearing().is_near(225.0, 1e-9)
