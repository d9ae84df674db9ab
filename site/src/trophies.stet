// The goals that the player has met, which the browser keeps.
import json { Json }
import storage
import widgets/toasts
import ./game
import ./rules/describe { listed }
import ./rules/goals { Goal }
import ./rules/shove { Shove }

data Trophy { goal: Goal, shove: Shove }
data Cabinet { trophies: List<Trophy> = [] }
Trophy is Json
Cabinet is Json

live cabinet = storage.slot("goals", Cabinet {})

// The first shove that met a goal.
pub fn winner(goal: Goal) -> Shove? {
  @cabinet.value.trophies.first_where(trophy => trophy.goal == goal)?.shove
}

pub live count = Goal.all.count(goal => winner(goal) is not none)

// Goals count once the end has been reached, so that none gives the story away.
task award {
  run while game.is_over

  shove = game.aim
  won = Goal.all.filter(goal => winner(goal) is none and goals.is_met(goal, game.lineage))
  if won.is_empty() { return }
  @cabinet.change(it => it.trophies.extend(won.map(goal => Trophy { goal, shove })))
  toasts.show("Goal met: {listed(won.map(goal => "{goal.title}"))}", kind: :success)
}
