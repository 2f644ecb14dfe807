// How far a receiver hears in each weather.
import json { Json }
import ./conditions { Weather }

pub const least_range = 50
pub const most_range = 800

// In meters.
pub type Measured = Int where least_range <= it <= most_range

// Worse weather never has a longer range, or it could close an open gate.
pub data Ranges { calm: Measured, choppy: Measured, rough: Measured } where rough <= choppy <= calm
pub Ranges is Json

pub const usual_ranges = Ranges { calm: 500, choppy: 400, rough: 300 }

pub fn Ranges.in_weather(self, weather: Weather) -> Measured {
  match weather {
    :calm => @calm
    :choppy => @choppy
    :rough => @rough
  }
}

pub type Mistake = not_a_range(Weather) | out_of_order(fairer: Weather, worse: Weather)

// Reads what was typed for each weather. It gives all three ranges, or the first mistake.
pub fn read_ranges(calm: Str, choppy: Str, rough: Str) -> Ranges {
  (in_calm, in_choppy, in_rough) =
    (read_range(:calm, calm), read_range(:choppy, choppy), read_range(:rough, rough))
  if in_choppy > in_calm { fail Mistake.out_of_order(:calm, :choppy) }
  if in_rough > in_choppy { fail Mistake.out_of_order(:choppy, :rough) }
  Ranges { calm: in_calm, choppy: in_choppy, rough: in_rough }
}

fn read_range(weather: Weather, typed: Str) -> Measured {
  meters = typed.trim().to_int() else fail Mistake.not_a_range(weather)
  Measured.of(meters) else fail Mistake.not_a_range(weather)
}
