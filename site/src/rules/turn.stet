// A plate gets one shove, which can be aimed until it's made and never afterward.
import ./ecology
import ./lineage { Lineage }
import ./shove { Shove }
import ./ticks { last_tick }

// All twenty million years are worked out at the shove. Until then there's no history.
pub type Turn { pub readonly aim: Shove, pub readonly history: Lineage? }
  claim if @history is some(history) {
    history.chain.plate.shove == @aim and history.now == last_tick
  }
  claim every method {
    if old @history is not none { identical(self, old self) }
  }

pub fn Turn.new(aim: Shove) -> Turn {
  claim result.aim == aim and result.history is none

  Turn { aim, history: none }
}

pub fn Turn.aim_at(edit self, wanted: Shove) {
  claim if old @history is none { @aim == wanted and @history is none }

  if @history is none { @aim = wanted }
}

// Returns false if the shove has been made already.
pub fn Turn.shove(edit self) -> Bool {
  claim result == (old @history is none)
  claim @aim == old @aim and @history is not none

  if @history is not none { return false }
  @history = ecology.play_out(@aim)
  true
}
