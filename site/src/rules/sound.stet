// The range model. A receiver hears a square if all of it is in range, and no dry ground lies on
// the straight line to its middle.
import ./chart { Chart }
import ./conditions { Range, Tide }
import ./grid { Square, square_meters }

part proofs/sound

pub spec fn hears(chart: Chart, tide: Tide, range: Range, from: Square, to: Square) -> Bool {
  is_in_range(range, from, to) and is_in_sight(chart, tide, from, to)
}

// Returns the squares that a receiver moored at `from` can hear.
pub fn earshot(chart: Chart, tide: Tide, range: Range, from: Square) -> List<Square> {
  claim every to: Square { result.has(to) == hears(chart, tide, range, from, to) }

  reach = range / square_meters
  prove every to: Square {
    if is_in_range(range, from, to) { grid.are_within(from, to, reach) }
  }

  grid.squares_around(from, reach)
    .filter(to => is_in_range(range, from, to) and is_in_sight(chart, tide, from, to))
}

// This says what's heard in plain geometry, with none of the formulas that the code uses.
pub proof fn heard_means_in_range_and_in_sight(
  chart: Chart,
  tide: Tide,
  range: Range,
  from: Square,
  to: Square,
) {
  claim hears(chart, tide, range, from, to)
    == (has_corners_in_range(range, from, to) and every square: Square {
      if meets(from, to, square) { chart.heights.at(square) < tide }
    })

  prove every square: Square { Line { from, to }.touches(square) == meets(from, to, square) } by {
    touches_what_it_meets(from, to, square)
  }
}

// The lengths are in half meters, since a corner is 12.5 m each way from its square's middle.
spec fn has_corners_in_range(range: Range, from: Square, to: Square) -> Bool {
  (east, south) = (50 * (to.x - from.x), 50 * (to.y - from.y))
  is_within(east - 25, south - 25, 2 * range)
    and is_within(east - 25, south + 25, 2 * range)
    and is_within(east + 25, south - 25, 2 * range)
    and is_within(east + 25, south + 25, 2 * range)
}

spec fn is_within(east: Int, south: Int, radius: Int) -> Bool {
  east * east + south * south <= radius * radius
}

// Whether the line between two squares' middles has a point in a square, or on its edge.
spec fn meets(from: Square, to: Square, square: Square) -> Bool {
  any steps: Int {
    any step: Int { lands_in(from, to, square, step, steps) }
  }
}

// Whether that's so of the point that's `step / steps` of the way along.
spec fn lands_in(from: Square, to: Square, square: Square, step: Int, steps: Int) -> Bool {
  steps > 0
    and 0 <= step <= steps
    and 2 * ((to.x - from.x) * step - (square.x - from.x) * steps).abs() <= steps
    and 2 * ((to.y - from.y) * step - (square.y - from.y) * steps).abs() <= steps
}

pub proof fn a_shorter_range_hears_no_more(
  chart: Chart,
  tide: Tide,
  short: Range,
  long: Range,
  from: Square,
  to: Square,
) {
  require short <= long
  claim if hears(chart, tide, short, from, to) { hears(chart, tide, long, from, to) }
}

// No fish is counted as heard from too far away, wherever it is in its square. Here it's `east` and
// `south` meters from the receiver.
pub proof fn a_heard_fish_is_in_range(
  range: Range,
  from: Square,
  to: Square,
  east: Int,
  south: Int,
) {
  require 2 * (east - (to.x - from.x) * square_meters).abs() <= square_meters
  require 2 * (south - (to.y - from.y) * square_meters).abs() <= square_meters
  claim if is_in_range(range, from, to) { east * east + south * south <= range * range }

  squares_keep_order(2 * east, (2 * (to.x - from.x).abs() + 1) * square_meters)
  squares_keep_order(2 * south, (2 * (to.y - from.y).abs() + 1) * square_meters)
}

// This measures to the square's farthest corner, so that rounding to squares can never paper over a
// gap between two receivers.
pub fn is_in_range(range: Range, from: Square, to: Square) -> Bool {
  // These lengths are doubled, to keep them whole.
  across = (2 * (to.x - from.x).abs() + 1) * square_meters
  down = (2 * (to.y - from.y).abs() + 1) * square_meters
  across * across + down * down <= 4 * range * range
}

// Sound is stopped by any dry square that its line touches, even at a corner.
pub fn is_in_sight(chart: Chart, tide: Tide, from: Square, to: Square) -> Bool {
  spec sight = Line { from, to }
  claim result == every square: Square {
    if sight.touches(square) { chart.is_wet(square, tide) }
  }

  line = Line { from, to }
  (across, down) = (line.column_of(to), line.row_of(to))
  margin = across + down

  // In each column the line touches a run of rows, which begins no sooner than the last one did.
  var first_row = 0
  for column in 0..across + 1 {
    invariant every row in 0..first_row { offset(across, down, column, row) < -margin }
    invariant every square: Square {
      if line.touches(square) and line.column_of(square) < column { chart.is_wet(square, tide) }
    }

    var row = first_row
    while row <= down and offset(across, down, column, row) <= margin {
      invariant every square: Square {
        if line.touches(square) and line.column_of(square) == column and line.row_of(square) < row {
          chart.is_wet(square, tide)
        }
      }

      if offset(across, down, column, row) < -margin {
        first_row = row + 1
      } else if not chart.is_wet(line.square_at(column, row), tide) {
        return false
      }

      row += 1
    }
  }

  true
}

// The straight line between the middles of two squares. Its columns and rows are counted from its
// start toward its end, whichever way it runs.
data Line { from: Square, to: Square }

fn Line.column_of(self, square: Square) -> Int {
  if @to.x < @from.x { @from.x - square.x } else { square.x - @from.x }
}

fn Line.row_of(self, square: Square) -> Int {
  if @to.y < @from.y { @from.y - square.y } else { square.y - @from.y }
}

fn Line.square_at(self, column: Int, row: Int) -> Square {
  Square {
    x: if @to.x < @from.x { @from.x - column } else { @from.x + column },
    y: if @to.y < @from.y { @from.y - row } else { @from.y + row },
  }
}

// A square is touched if it's between the line's ends, and its corners aren't all on one side.
spec fn Line.touches(self, square: Square) -> Bool {
  (across, down) = (@column_of(@to), @row_of(@to))
  (column, row) = (@column_of(square), @row_of(square))
  0 <= column <= across
    and 0 <= row <= down
    and offset(across, down, column, row).abs() <= across + down
}

// How far a square's middle is to one side of a line, as twice their cross product. On that scale,
// the square's corners are at most `across + down` from its middle.
fn offset(across: Int, down: Int, column: Int, row: Int) -> Int {
  2 * (row * across - column * down)
}
