// How far a receiver hears in each weather.
import json { Json }
import ./conditions { Weather }

pub const least_range = 50
pub const most_range = 800

// In meters.
pub type Measured = Int where least_range <= it <= most_range

// Worse weather never has a longer range, or it could close an open gate.
pub data Ranges { calm: Measured, choppy: Measured, rough: Measured } where rough <= choppy <= calm
pub Ranges is Json

pub const usual_ranges = Ranges { calm: 500, choppy: 400, rough: 300 }

pub fn Ranges.in_weather(self, weather: Weather) -> Measured {
  match weather {
    :calm => @calm
    :choppy => @choppy
    :rough => @rough
  }
}
