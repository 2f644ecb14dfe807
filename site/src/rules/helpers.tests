import ./chart { Chart, Height }
import ./entry { Entry }
import ./grid { Grid, Square }
import ./plan { Plan, Receiver }

pub const deep: Height = -500
pub const rock: Height = 900

pub fn chart_of(height: fn(Square) -> Height) -> Chart {
  Chart { heights: Grid.filled_by(height), is_lane: Grid.filled(false) }
}

// Moors receivers 1, 2 and so on at these squares.
pub fn plan_of(chart: Chart, places: [(Int, Int)]) -> Plan {
  var plan = Plan()
  for i, (x, y) in places { expect plan.moor(chart, i + 1, grid.square_at(x, y)) is none }
  plan
}

// The entry for a receiver at a square, either of which may be out of range.
pub fn at(receiver: Int, x: Int, y: Int) -> Entry {
  :position(Receiver.of(receiver), grid.square_at(x, y))
}
