import ./chart { Chart, Height }
import ./grid { Grid, Square }
import ./plan { Plan }

pub const deep: Height = -500
pub const rock: Height = 900

pub fn chart_of(height: fn(Square) -> Height) -> Chart {
  Chart { heights: Grid.filled_by(height), is_lane: Grid.filled(false) }
}

// Moors receivers 1, 2 and so on at these squares.
pub fn plan_of(chart: Chart, places: [(Int, Int)]) -> Plan {
  var plan = Plan()
  for i, (x, y) in places { expect plan.moor(chart, i + 1, grid.square_at(x, y)) is none }
  plan
}
