// The life of one volcano. Heights are in meters above the sea.
import ./spot { Spot }
import ./ticks { Tick, last_tick }

pub const seafloor = -3000

// The first volcano is already an island at the shove, so a birth can come a little before it.
pub const head_start = 6
pub type BirthTick = Int where -head_start <= it <= last_tick

// In each tick, a quiet volcano sinks, and also wears down for as long as it's above water.
const sinking = 5
const wear = 10
pub const island_loss_per_tick = sinking + wear

// The hotspot feeds it in each tick from `born` up to `quiet`, and never again.
pub data Volcano { place: Spot, born: BirthTick, quiet: Tick } where born <= quiet

// Each meter takes more lava than the one below it.
fn height_after_feeding(ticks: Int) -> Int {
  seafloor
    + 450 * min(ticks, 4)
    + 150 * min(ticks, 7)
    + 90 * min(ticks, 16)
    + 30 * min(ticks, 40)
    + 30 * ticks
}

pub fn Volcano.peak(self) -> Int { height_after_feeding(@quiet - @born) }

pub fn Volcano.height(self, tick: Tick) -> Int {
  if tick <= @quiet { return height_after_feeding(max(tick - @born, 0)) }
  age = tick - @quiet
  ticks_above_water = max(@peak(), 0) / island_loss_per_tick
  @peak() - sinking * age - wear * min(age, ticks_above_water)
}

pub fn Volcano.is_erupting(self, tick: Tick) -> Bool { @born <= tick < @quiet }

pub fn Volcano.is_above_water(self, tick: Tick) -> Bool { @height(tick) > 0 }

pub fn Volcano.has_sunk(self, tick: Tick) -> Bool { tick > @quiet and @height(tick) <= 0 }

// How far the shore is from the summit, in meters.
pub fn shore_radius(height: Int) -> Int {
  claim (result > 0) == (height > 0)

  // A wider shore would stretch the flying range, which is measured from it.
  claim if height > 0 {
    4 * height <= result <= min(19 * height, 12_000 + 4 * height)
  }

  land = max(height, 0)
  12 * min(land, 500) + 3 * min(land, 2000) + 4 * land
}

// A volcano rises just while it erupts, and afterward it gets lower in every tick.
pub proof fn rises_and_then_sinks(volcano: Volcano, tick: Tick) {
  require tick < last_tick
  claim (volcano.height(tick + 1) > volcano.height(tick)) == volcano.is_erupting(tick)
  claim if tick >= volcano.quiet { volcano.height(tick + 1) <= volcano.height(tick) - 5 }
}

// No volcano loses more than 15 m in a tick.
pub proof fn sinks_slowly(volcano: Volcano, from: Tick) {
  claim every tick: Tick {
    if tick >= from {
      volcano.height(tick) >= volcano.height(from) - 15 * (tick - from)
    }
  }
}

// An island is under water once it has been quiet for a tick for each 15 m of its peak.
pub proof fn sinks_in_time(volcano: Volcano, tick: Tick) {
  require tick > volcano.quiet and (tick - volcano.quiet) * 15 >= volcano.peak()
  claim volcano.has_sunk(tick)
}

// The longer a volcano stays over the hotspot, the taller it gets.
pub proof fn lingering_makes_tall(slow: Volcano, fast: Volcano) {
  require slow.quiet - slow.born > fast.quiet - fast.born
  claim slow.peak() > fast.peak()
}
