// How fast a history plays. It hurries once there are no finches left to watch.
import ./ticks { Tick, last_tick }

const ticks_per_second = 12.5
const hurry = 4.0

// The time that's shown so many seconds later. `all_gone_at` is the first tick with no finches.
pub fn time_after(time: F64, seconds: F64, all_gone_at: Tick?) -> F64 {
  unhurried = time + seconds * ticks_per_second
  hurries_from = max(time, F64(all_gone_at else last_tick))
  min(unhurried + (hurry - 1.0) * max(unhurried - hurries_from, 0.0), F64(last_tick))
}

expect [0.0, 11.2, 11.7, 16.3, 16.4, 17.0].map(seconds => time_after(0.0, seconds, 140).to_fixed(1))
  == ["0.0", "140.0", "165.0", "395.0", "400.0", "400.0"]

expect time_after(200.0, 1.0, 140) == 250.0 and time_after(200.0, 1.0, none) == 212.5
