// Which islands a finch can fly between. The flights that were made, and when they land, are in
// crossing.stet.
import ./plate { Plate }
import ./ticks { Tick }
import ./vector { Vector }
import ./volcano { Volcano, shore_radius }

// The trade wind blows toward the west, however the plate has turned.
pub const downwind = 270.0

// The most open water that a finch can cross, in meters.
pub const range_upwind = 45_000
pub const range_downwind = 95_000
pub type Range = Int where range_upwind <= it <= range_downwind

// Kin with no more than this many meters of water between them keep visiting, and stay one species.
pub const visiting_range = 18_000

// The flying range toward a compass bearing on the map.
pub fn range_toward(bearing: F64) -> Range {
  tailwind = (1.0 + (bearing - downwind).to_radians().cos()) / 2.0
  extra = F64(range_downwind - range_upwind) * tailwind
  range_upwind + extra.round().to_int_clamped(0, range_downwind - range_upwind)
}

pub fn range_between(plate: Plate, from: Volcano, to: Volcano, tick: Tick) -> Range {
  range_toward(step_between(from, to).bearing() + plate.pose(F64(tick)).degrees)
}

fn step_between(from: Volcano, to: Volcano) -> Vector { to.place.km() - from.place.km() }

fn both_shores(from: Volcano, to: Volcano, tick: Tick) -> Int {
  shore_radius(from.height(tick)) + shore_radius(to.height(tick))
}

// The open water between two islands. It's 0 if they've grown together.
pub fn strait_km(from: Volcano, to: Volcano, tick: Tick) -> F64 {
  max(step_between(from, to).length() - F64(both_shores(from, to, tick)) / 1000.0, 0.0)
}

// The same, rounded up. A float would take some straits of a whole number of km to be a bit more.
pub fn whole_strait_km(from: Volcano, to: Volcano, tick: Tick) -> Int {
  claim result >= 0 and are_within(1000 * result, from, to, tick)
  claim result == 0 or not are_within(1000 * (result - 1), from, to, tick)

  shores = both_shores(from, to, tick)
  var km = 0
  while not from.place.is_within(shores + 1000 * km, to.place) { km += 1 }

  km
}

// Whether at most this many meters of water lie between two islands' shores.
pub spec fn are_within(meters: Int, a: Volcano, b: Volcano, tick: Tick) -> Bool {
  (across, down) = (a.place.x - b.place.x, a.place.y - b.place.y)
  reach = shore_radius(a.height(tick)) + meters + shore_radius(b.height(tick))
  across * across + down * down <= reach * reach
}

pub fn can_fly(plate: Plate, from: Volcano, to: Volcano, tick: Tick) -> Bool {
  spec are_both_dry = from.height(tick) > 0 and to.height(tick) > 0
  claim result
    == (are_both_dry and are_within(range_between(plate, from, to, tick), from, to, tick))

  // Whatever the wind, no finch crosses over 95 km of water, and any can cross 45 km.
  claim if result { are_within(95_000, from, to, tick) }
  claim if are_both_dry and are_within(45_000, from, to, tick) { result }

  if not from.is_above_water(tick) or not to.is_above_water(tick) { return false }
  reach = both_shores(from, to, tick) + range_between(plate, from, to, tick)
  from.place.is_within(reach, to.place)
}

pub fn can_visit(a: Volcano, b: Volcano, tick: Tick) -> Bool {
  claim result == are_within(18_000, a, b, tick)

  a.place.is_within(both_shores(a, b, tick) + visiting_range, b.place)
}
