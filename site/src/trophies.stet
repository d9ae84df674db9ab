// The goals that the player has met, which the browser keeps.
import json { Json }
import storage
import widgets/toasts
import ./game
import ./rules/describe { listed }
import ./rules/goals { Goal }
import ./rules/shove { Shove }

data Trophy { goal: Goal, shove: Shove }
data Cabinet { trophies: List<Trophy> = [] }
Trophy is Json
Cabinet is Json

const cabinet_key = "goals"

live cabinet = storage.slot(cabinet_key, Cabinet {})

// The goals that a full storage has refused. Each end tries them again.
var unsaved = List<Trophy>()

// The first shove that met a goal.
pub fn winner(goal: Goal) -> Shove? {
  (@cabinet.value.trophies + @unsaved).first_where(trophy => trophy.goal == goal)?.shove
}

pub live count = Goal.all.count(goal => winner(goal) is not none)

// Goals count once the end has been reached, so that none gives the story away.
task award {
  run while game.is_over

  shove = game.aim
  won = Goal.all.filter(goal => winner(goal) is none and goals.is_met(goal, game.lineage))
  @unsaved.extend(won.map(goal => Trophy { goal, shove }))
  if not @unsaved.is_empty() { save() }
  if won.is_empty() { return }
  toasts.show("Goal met: {listed(won.map(goal => "{goal.title}"))}", kind: :success)
}

fn save() {
  // After a failed save, the slot won't change what another tab has saved until it's set to that.
  if @cabinet.has_failed and stored() is some(newest) { @cabinet.set(newest) }
  waiting = @unsaved
  @cabinet.change(it => {
    for trophy in waiting {
      if not it.trophies.any(kept => kept.goal == trophy.goal) { it.trophies.push(trophy) }
    }
  })

  if not @cabinet.has_failed { @unsaved.clear() }
}

fn stored() -> Cabinet? {
  json.try_decode<Cabinet>(try Storage.get(:local, cabinet_key))
}
