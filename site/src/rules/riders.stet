// The five riders of the breakaway, and the clock that they race by.

pub const ticks_per_second = 50
pub const rider_count = 5

pub table Rider | label: Str | color: Literal {
  you           | "You"      | "#ffd21f"
  anouk         | "Anouk"    | "#ff6b4a"
  bram          | "Bram"     | "#4d9bff"
  chiara        | "Chiara"   | "#3fd6b0"
  dawit         | "Dawit"    | "#d78bff"
}

pub const companions: List<Rider> = [:anouk, :bram, :chiara, :dawit]

pub fn seconds_of(ticks: Int) -> F64 {
  claim result == F64(ticks) / 50.0

  F64(ticks) / F64(ticks_per_second)
}
