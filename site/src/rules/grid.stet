// The chart is ruled into squares, and every rule is decided square by square.

pub const columns = 320
pub const rows = 220
pub const square_meters = 25

pub type Column = Int where 0 <= it < columns
pub type Row = Int where 0 <= it < rows

// x runs east and y runs south, from the chart's top left corner.
pub data Square { x: Column, y: Row }

// Returns none for a place that's off the chart.
pub fn square_at(x: Int, y: Int) -> Square? {
  if 0 <= x < columns and 0 <= y < rows { Square { x, y } } else { none }
}

// A value for each square of the chart.
pub type Grid<T> { values: List<T> }
  claim @values.size == columns * rows

pub fn Grid.filled<T: Copy>(value: T) -> Grid<T> {
  Grid { values: List.filled(columns * rows, value) }
}

pub fn Grid.filled_by<T: Owned>(value_at: fn(Square) -> T) -> Grid<T> {
  Grid {
    values: List.filled_by(columns * rows, i => value_at(Square {
      x: i % columns,
      y: i / columns,
    })),
  }
}

pub fn Grid.at<T: Copy>(self, square: Square) -> T { @values[square.y * columns + square.x] }

pub spec fn count_marked(marks: Grid<Bool>) -> Int {
  claim result <= columns * rows

  marks.values.count_of(true)
}

pub fn Grid.set<T: Copy>(edit self, square: Square, value: T) {
  from value

  claim every other: Square {
    identical(@at(other), if other == square { value } else { (old self).at(other) })
  }

  @values[square.y * columns + square.x] = value
}

// Whether two squares are at most `reach` apart, both across and down.
pub fn are_within(a: Square, b: Square, reach: Int) -> Bool {
  (a.x - b.x).abs() <= reach and (a.y - b.y).abs() <= reach
}

pub fn squares_around(middle: Square, reach: Size) -> List<Square> {
  claim every square: Square { result.has(square) == are_within(middle, square, reach) }

  var squares = List<Square>()
  for y in max(middle.y - reach, 0)..min(middle.y + reach + 1, rows) {
    for x in max(middle.x - reach, 0)..min(middle.x + reach + 1, columns) {
      invariant every square: Square {
        squares.has(square) == (are_within(middle, square, reach) and (square.y, square.x) < (y, x))
      }

      squares.push(Square { x, y })
    }
  }

  squares
}

pub fn all_squares() -> List<Square> { squares_around(Square { x: 0, y: 0 }, max(columns, rows)) }
