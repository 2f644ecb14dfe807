// The lemmas that tie sound.stet's formulas to plain geometry.
part of sound

proof fn squares_keep_order(small: Int, large: Int) {
  require small.abs() <= large
  claim small * small <= large * large
}

proof fn touches_what_it_meets(from: Square, to: Square, square: Square) {
  claim Line { from, to }.touches(square) == meets(from, to, square)

  line = Line { from, to }
  (across, down) = (line.column_of(to), line.row_of(to))
  (column, row) = (line.column_of(square), line.row_of(square))
  if line.touches(square) {
    // The line meets a touched square where it crosses that square's diagonal.
    prove lands_in(from, to, square, column + row, max(across + down, 1))
  } else {
    prove every steps: Int {
      every step: Int { not lands_in(from, to, square, step, steps) }
    } by {
      if lands_in(from, to, square, step, steps) {
        a_point_inside_bounds_the_offset(across, down, column, row, step, steps)
      }
    }
  }
}

proof fn a_point_inside_bounds_the_offset(
  across: Int,
  down: Int,
  column: Int,
  row: Int,
  step: Int,
  steps: Int,
) {
  require 0 <= across < grid.columns and 0 <= down < grid.rows
  require steps > 0 and 0 <= step <= steps
  require 2 * (across * step - column * steps).abs() <= steps
  require 2 * (down * step - row * steps).abs() <= steps
  claim 0 <= column <= across and 0 <= row <= down
  claim offset(across, down, column, row).abs() <= across + down

  (east, south) = (across * step - column * steps, down * step - row * steps)

  // The offset is made of the point's two distances from the square's middle.
  prove (row * across - column * down) * steps == down * east - across * south
  prove 2 * (down * east).abs() <= down * steps
  prove 2 * (across * south).abs() <= across * steps
}
