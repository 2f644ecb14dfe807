import ./rules/grid { Square }

// A place on the chart, measured in squares from its top left corner. The drawings use these too.
pub data Point { x: F64, y: F64 }

pub fn middle_of(square: Square) -> Point {
  claim result.square() == square

  Point { x: F64(square.x) + 0.5, y: F64(square.y) + 0.5 }
}

// Returns none if the point is off the chart.
pub fn Point.square(self) -> Square? {
  claim every it: Square {
    (result == it) == (F64(it.x) <= @x < F64(it.x + 1) and F64(it.y) <= @y < F64(it.y + 1))
  }

  if @x < 0.0 or @y < 0.0 { return none }
  grid.square_at(try @x.to_int(), try @y.to_int())
}

pub fn Point.distance_to(self, other: Point) -> F64 {
  (across, down) = (other.x - @x, other.y - @y)
  (across * across + down * down).sqrt()
}

// The point that's a share of the way to another, where 1 is all the way.
pub fn Point.toward(self, other: Point, share: F64) -> Point {
  Point { x: @x + (other.x - @x) * share, y: @y + (other.y - @y) * share }
}
