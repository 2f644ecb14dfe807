import ./rules/grid { Square }

// A place on the chart, measured in squares from its top left corner. The drawings use these too.
pub data Point { x: F64, y: F64 }

pub fn middle_of(square: Square) -> Point {
  Point { x: F64(square.x) + 0.5, y: F64(square.y) + 0.5 }
}

// Returns none if the point is off the chart.
pub fn Point.square(self) -> Square? {
  grid.square_at(try @x.floor().to_int(), try @y.floor().to_int())
}

pub fn Point.distance_to(self, other: Point) -> F64 {
  (across, down) = (other.x - @x, other.y - @y)
  (across * across + down * down).sqrt()
}

// The point that's a share of the way to another, where 1 is all the way.
pub fn Point.toward(self, other: Point, share: F64) -> Point {
  Point { x: @x + (other.x - @x) * share, y: @y + (other.y - @y) * share }
}
