// Smooths a route into the thread that's drawn for it.
import ../point { Point, middle_of }
import ../rules/gate { Gate }
import ../rules/grid { Grid, Square, square_meters }
import ../rules/plan { Receiver }
import ../rules/route { can_step, is_river, is_route, is_sea }

const smoothing_passes = 60

// Returns the thread to draw for an open gate, or none if the gate is closed.
pub fn thread_past(gate: Gate, lost: Receiver?) -> List<Point>? {
  claim (result is none) == not gate.has_unheard_route(lost)
  claim if result is some(thread) { joins_river_to_sea(thread) }
  claim if result is some(thread) {
    every i in 1..thread.size {
      every it: Point {
        if is_between(it, thread[i - 1], thread[i]) {
          it.square() is some(square) and gate.is_unheard(lost, square)
        }
      }
    }
  }

  escape = try gate.escape(lost: lost)
  thread_along(escape, gate.unheard_water(lost))
}

spec fn joins_river_to_sea(thread: [Point]) -> Bool {
  thread.size >= 2
    and thread[0].square() is some(first)
    and is_river(first)
    and thread[thread.size - 1].square() is some(last)
    and is_sea(last)
}

// Whether a point is in the box that two others span, which holds the straight line between them.
spec fn is_between(it: Point, a: Point, b: Point) -> Bool {
  (a.x <= it.x <= b.x or b.x <= it.x <= a.x) and (a.y <= it.y <= b.y or b.y <= it.y <= a.y)
}

// Each point is drawn toward its neighbors, but only while a fish could still swim straight from
// one to the next. So the thread never cuts a corner through heard water or over land.
fn thread_along(route: [Square], open: Grid<Bool>) -> List<Point> {
  proved require is_route(open, route)
  claim joins_river_to_sea(result)
  claim every i in 1..result.size { can_swim(open, result[i - 1], result[i]) }

  var points = route.map(middle_of)
  for _ in 0..smoothing_passes {
    for i in 1..points.size - 1 {
      moved = points[i].toward(points[i - 1].toward(points[i + 1], 0.5), 0.5)
      if can_swim(open, points[i - 1], moved) and can_swim(open, moved, points[i + 1]) {
        points[i] = moved
      }
    }
  }

  points
}

fn can_swim(open: Grid<Bool>, from: Point, to: Point) -> Bool {
  claim every it: Point {
    if result and is_between(it, from, to) { it.square() is some(square) and open.at(square) }
  }

  from.square() is some(start) and to.square() is some(end) and can_step(open, start, end)
}

pub fn kilometers(thread: [Point]) -> F64 {
  var squares = 0.0
  for i in 1..thread.size { squares += thread[i - 1].distance_to(thread[i]) }
  squares * F64(square_meters) / 1000.0
}
