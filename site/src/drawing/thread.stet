// Smooths a route into the thread that's drawn for it.
import ../point { Point, middle_of }
import ../rules/grid { Grid, Square, square_meters }
import ../rules/route { can_step }

const smoothing_passes = 60

// Each point is drawn toward its neighbors, but only while a fish could still swim straight from
// one to the next. So the thread never cuts a corner through heard water or over land.
pub fn thread_along(route: [Square], open: Grid<Bool>) -> List<Point> {
  var points = route.map(middle_of)
  for _ in 0..smoothing_passes {
    for i in 1..points.size - 1 {
      moved = points[i].toward(points[i - 1].toward(points[i + 1], 0.5), 0.5)
      if can_swim(open, points[i - 1], moved) and can_swim(open, moved, points[i + 1]) {
        points[i] = moved
      }
    }
  }

  points
}

fn can_swim(open: Grid<Bool>, from: Point, to: Point) -> Bool {
  from.square() is some(start) and to.square() is some(end) and can_step(open, start, end)
}

pub fn kilometers(thread: [Point]) -> F64 {
  var squares = 0.0
  for i in 1..thread.size { squares += thread[i - 1].distance_to(thread[i]) }
  squares * F64(square_meters) / 1000.0
}
