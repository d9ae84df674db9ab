import ./ecology { play_out }
import ./shove { Shove }

fn met_by(heading: Int, speed: Int, spin: Int) -> List<Goal> {
  lineage = play_out(Shove { heading, speed, spin })
  Goal.all.filter(goal => is_met(goal, lineage))
}

test "every goal can be met" {
  expect met_by(90, 20, 0) == [:keep_up, :high_life]
  expect met_by(270, 50, 30) == [:keep_up, :shortcut]
  expect met_by(270, 70, 0) == [:so_near]
  expect met_by(90, 60, 10) == [:keep_up, :dynasty]
  expect met_by(90, 100, 0) == [:keep_up, :tailwind]
  expect met_by(90, 50, 20) == [:keep_up, :aviary]
}

test "a goal isn't met by coming close" {
  // In turn, these skip two islands, end with nine species, have a line of nine, and go 9 cm a
  // year.
  expect not met_by(90, 30, 30).has(:shortcut)
  expect met_by(90, 50, 0) == [:keep_up]
  expect met_by(90, 80, 10) == [:keep_up]
  expect met_by(90, 90, 0) == [:keep_up]

  // This is fast enough, but the finches are lost, and too soon.
  expect met_by(90, 110, 20).is_empty()
}
