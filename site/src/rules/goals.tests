import ./ecology { play_out }
import ./ending { extinction_story }
import ./shove { Shove }

fn met_by(heading: Int, speed: Int, spin: Int) -> List<Goal> {
  lineage = play_out(Shove { heading, speed, spin })
  Goal.all.filter(goal => is_met(goal, lineage))
}

test "every goal can be met" {
  expect met_by(90, 20, 0) == [:keep_up, :high_life]
  expect met_by(270, 50, 30) == [:keep_up, :shortcut]
  expect met_by(270, 70, 0) == [:so_near]
  expect met_by(90, 60, 10) == [:keep_up, :dynasty]
  expect met_by(90, 100, 0) == [:keep_up, :tailwind]
  expect met_by(90, 50, 20) == [:keep_up, :aviary]
}

test "a goal isn't met by coming close" {
  // In turn, these skip two islands, end with nine species, have a line of nine, and go 9 cm a
  // year.
  expect not met_by(90, 30, 30).has(:shortcut)
  expect met_by(90, 50, 0) == [:keep_up]
  expect met_by(90, 80, 10) == [:keep_up]
  expect met_by(90, 90, 0) == [:keep_up]

  // This is fast enough, but the finches are lost, and too soon.
  expect met_by(90, 110, 20).is_empty()
}

test "So near takes a loss at 10.0 million years, and not one at 9.9" {
  early = play_out(Shove { heading: 50, speed: 93, spin: -29 })
  expect all_gone_at(early) == 199 and extinction_story(early).contains("at 9.9 million years")
  expect met_by(50, 93, -29).is_empty()

  in_time = play_out(Shove { heading: 40, speed: 93, spin: -30 })
  expect all_gone_at(in_time) == 200 and extinction_story(in_time).contains("at 10.0 million years")
  expect met_by(40, 93, -30) == [:so_near]
}

test "finches that are lost in the very last tick haven't kept up" {
  lineage = play_out(Shove { heading: 25, speed: 103, spin: 19 })
  expect (Census.at(lineage, 399).living, Census.at(lineage, 400).living) == (1, 0)
  met = met_by(25, 103, 19)
  expect met.has(:so_near) and not met.has(:keep_up) and not met.has(:tailwind)
}
