// Time passes in ticks of 50,000 years, counted from the shove.

pub const per_million_years = 20
pub const last_tick = 20 * per_million_years

pub type Tick = Int where 0 <= it <= last_tick

pub fn millions_of_years(ticks: F64) -> F64 { ticks / F64(per_million_years) }
