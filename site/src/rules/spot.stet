// The rules measure the plate in whole meters, so that a claim about a distance is exact.
import ./vector { Vector }

// No shove carries the plate a quarter as far as this.
const farthest = 10_000_000

pub type Coordinate = Int where -farthest <= it <= farthest
pub type Distance = Int where 0 <= it <= farthest

// A place on the plate, which moves with it.
pub data Spot { x: Coordinate = 0, y: Coordinate = 0 }

pub fn Spot.nearest_to(km: Vector) -> Spot { Spot { x: in_meters(km.x), y: in_meters(km.y) } }

fn in_meters(km: F64) -> Coordinate {
  (km * 1000.0).round().to_int(-farthest, farthest) else panic("that's off the plate")
}

pub fn Spot.km(self) -> Vector { Vector { x: F64(@x), y: F64(@y) } / 1000.0 }

pub fn Spot.is_within(self, distance: Distance, other: Spot) -> Bool {
  (across, down) = (@x - other.x, @y - other.y)
  across * across + down * down <= distance * distance
}

expect Spot { x: 1, y: 1 }.is_within(5, Spot { x: 4, y: -3 })
expect not Spot { x: 1, y: 1 }.is_within(5, Spot { x: 5, y: -3 })
