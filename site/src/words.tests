import ./estuary/estuary { sturry }
import ./rules/grid { Square, rows }

// Each way out of the estuary, with a row that's in it at the narrows.
table Way | row: F64 | wording: Str {
  north   | 48.0     | "through North Gut"
  middle  | 110.0    | "down the main channel"
  south   | 175.0    | "over the Wade"
}

// Two points of a thread, on either side of the narrows.
fn seaward(y: F64) -> List<Point> { [Point { x: 203.5, y }, Point { x: 204.5, y }] }
fn upriver(y: F64) -> List<Point> { seaward(y).reversed() }

test "a passage that the fish only enters and backs out of is never the one named" (
  before: List<Way>,
  taken: Way,
  after: List<Way>,
) {
  thread = before.flat_map(it => seaward(it.row) + upriver(it.row + 3.0))
    + seaward(taken.row)
    + after.flat_map(it => upriver(it.row) + seaward(it.row + 3.0))
  expect passage(thread) == taken.wording
}

test "nor is one that it only swims back up" {
  (first, last) = (each(Way.all), each(Way.all))
  for back in Way.all.filter(it => it != first and it != last) {
    expect passage(seaward(first.row) + upriver(back.row) + seaward(last.row)) != back.wording
  }
}

test "the passages' names change only where land divides them" {
  chart = sturry()
  divides = List
    .filled_by(rows, y => y)
    .filter(y => passage(seaward(F64(y) - 0.5)) != passage(seaward(F64(y) + 0.5)))
  expect divides.size == 2
  for y in divides {
    expect grid.squares_around(Square { x: 204, y }, 2).all(it => chart.obstacle(it) == :land)
  }
}
