// The chart, the plan and the chosen conditions.
import ./estuary/estuary
import ./rules/conditions { Conditions, Tide, Weather }
import ./rules/grid { Square, square_at }
import ./rules/plan { Plan, Receiver, Refusal }

pub live chart = estuary.sturry()
pub var chosen = Conditions { weather: :calm, tide: 50 }
pub var layout = first_layout()

// A first visit begins with a gate that's nearly closed, so that there's something to mend.
fn first_layout() -> Plan {
  var first = Plan()
  for i, (x, y) in [(214, 59), (222, 102), (206, 125), (271, 61)] {
    if first.moor(@chart, i + 1, square_at(x, y)) is not none { panic("the example is refused") }
  }

  first
}

pub fn choose(weather: Weather, tide: Tide) { @chosen = Conditions { weather, tide } }

// Returns the reason if the move is refused.
pub fn moor(receiver: Receiver, place: Square?) -> Refusal? {
  @layout.moor(@chart, receiver, place)
}

pub fn bring_aboard(receiver: Receiver) { @layout.bring_aboard(receiver) }
