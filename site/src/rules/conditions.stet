// The weather sets how far a receiver hears, and the tide sets where there's water.

// In meters. A receiver of this kind hears for some hundreds.
pub type Range = Int where 0 <= it <= 2000

pub table Weather | label: Str {
  calm            | "Calm"
  choppy          | "Choppy"
  rough           | "Rough"
}

pub const high_water = 400
pub const tide_step = 50

// Centimeters above chart datum, which is the lowest that the tide goes.
pub type Tide = Int where 0 <= it <= high_water

// The heights of tide that can be chosen.
pub const tides: List<Tide> = List.filled_by(high_water / tide_step + 1, i => i * tide_step)

pub data Conditions { weather: Weather, tide: Tide }
