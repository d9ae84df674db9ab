// Time passes in ticks of 50,000 years, counted from the shove.

pub const per_million_years = 20
pub const last_tick = 20 * per_million_years

pub type Tick = Int where 0 <= it <= last_tick

pub fn millions_of_years(ticks: F64) -> F64 { ticks / F64(per_million_years) }

// A tick in millions of years, to one place. It's rounded down, so only the end reads "20.0".
pub fn in_words(tick: Int) -> Text {
  tenths = tick * 10 / per_million_years
  "{tenths / 10}.{tenths % 10}"
}

expect [0, 1, 2, 131, 399, 400].map(in_words) == ["0.0", "0.0", "0.1", "6.5", "19.9", "20.0"]
