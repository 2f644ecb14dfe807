// How far a receiver hears in each weather.
import json { Json }
import ./conditions { Weather }

pub const least_range = 50
pub const most_range = 800

// In meters.
pub type Measured = Int where least_range <= it <= most_range

// Worse weather never has a longer range, or it could close an open gate.
pub data Ranges { calm: Measured, choppy: Measured, rough: Measured } where rough <= choppy <= calm
pub Ranges is Json

pub const usual_ranges = Ranges { calm: 500, choppy: 400, rough: 300 }

pub fn Ranges.in_weather(self, weather: Weather) -> Measured {
  match weather {
    :calm => @calm
    :choppy => @choppy
    :rough => @rough
  }
}

pub proof fn the_usual_ranges_are_500_400_and_300_meters() {
  claim usual_ranges.in_weather(:calm) == 500
  claim usual_ranges.in_weather(:choppy) == 400
  claim usual_ranges.in_weather(:rough) == 300
}

pub type Mistake = not_a_range(Weather) | out_of_order(fairer: Weather, worse: Weather)

// Reads what was typed for each weather. It gives all three ranges, or the first mistake.
pub fn read_ranges(calm: Str, choppy: Str, rough: Str) -> Ranges {
  claim succeeds
    == (meters_in(calm) is some(in_calm)
      and meters_in(choppy) is some(in_choppy)
      and meters_in(rough) is some(in_rough)
      and 50 <= in_rough <= in_choppy <= in_calm <= 800)
  claim if succeeds {
    meters_in(calm) == result.in_weather(:calm)
      and meters_in(choppy) == result.in_weather(:choppy)
      and meters_in(rough) == result.in_weather(:rough)
  }

  spec typed = [calm, choppy, rough].map(meters_in)
  claim if fails :not_a_range(weather) {
    not (typed[Int(weather)] is some(meters) and 50 <= meters <= 800)
  }

  claim if fails :out_of_order(fairer, worse) {
    Int(fairer) < Int(worse)
      and typed[Int(fairer)] is some(shorter)
      and typed[Int(worse)] is some(longer)
      and shorter < longer
  }

  (in_calm, in_choppy, in_rough) =
    (read_range(:calm, calm), read_range(:choppy, choppy), read_range(:rough, rough))
  if in_choppy > in_calm { fail Mistake.out_of_order(:calm, :choppy) }
  if in_rough > in_choppy { fail Mistake.out_of_order(:choppy, :rough) }
  Ranges { calm: in_calm, choppy: in_choppy, rough: in_rough }
}

spec fn meters_in(typed: Str) -> Int? { typed.trim().to_int() }

fn read_range(weather: Weather, typed: Str) -> Measured {
  meters = typed.trim().to_int() else fail Mistake.not_a_range(weather)
  Measured.of(meters) else fail Mistake.not_a_range(weather)
}
