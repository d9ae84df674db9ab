import icons { Icon }
import ../game
import ../rules/goals { Goal }
import ../rules/shove { Shove }
import ../trophies

pub view GoalList() {
  <ul class="goals">
    for goal in Goal.all {
      winner = trophies.winner(goal)
      <li class.met={winner is not none}>
        <Icon name={if winner is none { icons.flag } else { icons.circle_check }}/>
        <b>{goal.title}</b>
        <span>{goal.task}</span>
        if winner is some(shove) {
          <button
            class="link"
            aria-label="Met. Aim again for {goal.title}"
            on.click={aim_again(shove)}
          >
            "Aim"
          </button>
        }
      </li>
    }
  </ul>
}

fn aim_again(shove: Shove) {
  game.start_over()
  game.aim_at(shove)
  Window.focus("shove")
}
