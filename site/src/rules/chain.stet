// The volcanoes that the hotspot builds on a moving plate.
import ./plate { Plate }
import ./spot { Spot }
import ./ticks { Tick, last_tick }
import ./vector { Vector }
import ./volcano { BirthTick, Volcano, head_start, seafloor }

// Seafloor is above the hotspot while it's this many meters from its center, or fewer.
pub const hotspot_radius = 40_000

// A new vent opens once the hotspot has rested, and the last volcano has moved out of the way. Both
// vary from one volcano to the next, in a rhythm that's the same for every shove.
const rest_ticks = [23, 18, 15, 18, 16, 21, 17, 24, 19, 26, 20, 28]
const clearance = [78_000, 60_000, 65_000, 61_000, 69_000, 63_000, 74_000]

// A slow, spinning plate only circles over the hotspot. So a vent clogs in the end, and the magma
// waits only so long for the way to clear.
const longest_eruption = 80
const longest_wait = 30

// Vents open a little to each side of the center in turn, as they do in Hawaii.
const vent_offset_km = [7.0, -9.0, 4.0, -5.0, 10.0, -3.0]

// One for each letter of the alphabet, which names them.
pub const most_volcanoes = 26

pub type Chain { pub readonly plate: Plate, pub readonly volcanoes: List<Volcano> }
  // The first island is there from the start.
  claim @volcanoes.size >= 1 and @volcanoes[0].height(0) >= 600
  claim @volcanoes.size <= most_volcanoes
  // A volcano erupts only while it's above the hotspot.
  claim every volcano in @volcanoes { is_fed_by_hotspot(@plate, volcano) }
  // They're listed in birth order, and each has gone quiet before the next is born.
  claim every later in 0..@volcanoes.size {
    every earlier in 0..later { is_elder(@volcanoes[earlier], @volcanoes[later]) }
  }

spec fn is_fed_by_hotspot(plate: Plate, volcano: Volcano) -> Bool {
  every tick: Tick {
    if volcano.is_erupting(tick) { is_above_hotspot(plate, volcano.place, tick) }
  }
}

spec fn is_above_hotspot(plate: Plate, place: Spot, tick: Tick) -> Bool {
  (across, down) = (place.x - plate.over_hotspot(tick).x, place.y - plate.over_hotspot(tick).y)
  across * across + down * down <= 40_000 * 40_000
}

spec fn is_elder(elder: Volcano, younger: Volcano) -> Bool {
  elder.born < younger.born and elder.quiet <= younger.born
}

// Whatever counts as an eruption, no seafloor rises unless it's above the hotspot. Only the first
// volcano has risen before the shove.
pub proof fn grows_only_above_hotspot(chain: Chain, id: Size, tick: Tick) {
  require id < chain.volcanoes.size and tick < last_tick

  spec volcano = chain.volcanoes[id]
  claim if volcano.height(tick + 1) > volcano.height(tick) {
    is_above_hotspot(chain.plate, volcano.place, tick)
  }

  claim id == 0 or volcano.height(0) == seafloor
}

// No volcano leaves the seafloor before every older one has done all its growing.
pub proof fn rises_in_turn(chain: Chain, elder: Size, younger: Size, tick: Tick) {
  require elder < younger < chain.volcanoes.size and tick < last_tick
  claim if chain.volcanoes[younger].height(tick) > seafloor {
    chain.volcanoes[elder].height(tick + 1) < chain.volcanoes[elder].height(tick)
  }
}

pub fn Chain.new(plate: Plate) -> Chain {
  claim result.plate == plate

  var volcanoes: List<Volcano> = [erupt(plate, Spot {}, -head_start)]
  for tick in 1..last_tick {
    // The rests average over 16 ticks, and the only shorter one follows a longer one.
    invariant volcanoes[volcanoes.size - 1].born + head_start
      >= 16 * (volcanoes.size - 1) + if volcanoes.size % rest_ticks.size == 2 { 1 } else { 0 }

    count = volcanoes.size
    newest = volcanoes[count - 1]
    if tick < newest.quiet or tick <= newest.born { continue }
    if is_ready(plate, newest, count, tick) {
      volcanoes.push(erupt(plate, vent(plate, count, tick), tick))
    }
  }

  Chain { plate, volcanoes }
}

fn is_ready(plate: Plate, newest: Volcano, count: Size, tick: Tick) -> Bool {
  has_rested = tick - newest.born >= rest_ticks[count % rest_ticks.size]
  is_blocked = newest.place.is_within(clearance[count % clearance.size], plate.over_hotspot(tick))
  has_rested and (not is_blocked or tick - newest.quiet >= longest_wait)
}

fn vent(plate: Plate, count: Size, tick: Tick) -> Spot {
  pose = plate.pose(F64(tick))
  sideways = F64(plate.shove.heading) + 90.0 - pose.degrees
  offset = Vector.toward(sideways, vent_offset_km[count % vent_offset_km.size])
  Spot.nearest_to(pose.over_hotspot + offset)
}

// A volcano erupts from its birth until the plate carries it off the hotspot, or its vent clogs.
fn erupt(plate: Plate, place: Spot, born: BirthTick) -> Volcano {
  claim result.place == place and result.born == born and is_fed_by_hotspot(plate, result)
  claim result.quiet == min(born + longest_eruption, last_tick)
    or not is_above_hotspot(plate, place, result.quiet)

  latest = min(born + longest_eruption, last_tick)
  var quiet: Tick = max(born, 0)
  while quiet < latest and place.is_within(hotspot_radius, plate.over_hotspot(quiet)) { quiet += 1 }

  Volcano { place, born, quiet }
}
