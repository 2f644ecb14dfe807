// Proposes the route that a wary fish would take: short, but in deep water and down the middle of
// each gap. No verdict rests on this file, since the gate checks each proposal before it's shown.
import ./chart { Chart }
import ./grid { Grid, Square, columns, rows, square_at }
import ./route { can_step, is_sea }

// A fish is at ease once it's this many squares from the shore and from any heard water.
const enough_room = 9

// It likes the channels, up to this many centimeters deep at low water.
const enough_depth = 1200

const headings = [(1, 0), (1, 1), (1, -1), (0, 1), (0, -1), (-1, 1), (-1, -1), (-1, 0)]
const straight_length = 5
const diagonal_length = 7
const least_effort = 20

// A square to go on from, with the least that a whole route through it could cost.
data Lead { square: Square, estimate: Int }

// This is an A* search. It returns no squares if it finds no way out.
pub fn wary_course(chart: Chart, open: Grid<Bool>) -> List<Square> {
  room = room_in(open)
  var costs = Grid.filled(i32.max_value())
  var came_from = Grid<Square?>.filled(none)
  var leads = Heap<Lead>()
  for y in 0..rows {
    square = Square { x: 0, y }
    if not open.at(square) { continue }
    costs.set(square, 0)
    leads.push(Lead { square, estimate: least_to_sea(square) }, is_better)
  }

  while leads.pop(is_better) is some(Lead { square, estimate }) {
    if is_sea(square) { return trail_to(square, came_from) }
    if estimate > costs.at(square) + least_to_sea(square) { continue }

    for (dx, dy) in headings {
      next = square_at(square.x + dx, square.y + dy) else continue
      length = if dx == 0 or dy == 0 { straight_length } else { diagonal_length }
      cost = costs.at(square) + length * effort(room.at(next), chart.depth(next, 0))
      if cost >= costs.at(next) or not can_step(open, square, next) { continue }
      costs.set(next, i32(cost))
      came_from.set(next, square)
      leads.push(Lead { square: next, estimate: cost + least_to_sea(next) }, is_better)
    }
  }

  []
}

fn is_better(a: Lead, b: Lead) -> Bool { a.estimate < b.estimate }

fn effort(room: Int, depth: Int) -> Int {
  squeeze = enough_room - room
  least_effort + squeeze * squeeze + max(enough_depth - depth, 0) / 40
}

fn least_to_sea(from: Square) -> Int { (columns - 1 - from.x) * straight_length * least_effort }

fn trail_to(end: Square, came_from: Grid<Square?>) -> List<Square> {
  var trail: List<Square> = [end]
  while came_from.at(trail[trail.size - 1]) is some(before) { trail.push(before) }
  trail.reversed()
}

// How many steps each square is from the nearest one that isn't open. One sweep carries the
// distances down and to the right, and another carries them back.
fn room_in(open: Grid<Bool>) -> Grid<Int> {
  var room = Grid.filled_by(square => if open.at(square) { enough_room } else { 0 })
  for y in 0..rows {
    for x in 0..columns { carry_room(edit room, Square { x, y }, -1) }
  }

  for y in reverse 0..rows {
    for x in reverse 0..columns { carry_room(edit room, Square { x, y }, 1) }
  }

  room
}

fn carry_room(edit room: Grid<Int>, square: Square, side: Int) {
  if room.at(square) == 0 { return }
  across = square_at(square.x + side, square.y) else square
  down = square_at(square.x, square.y + side) else square
  room.set(square, min(room.at(square), min(room.at(across), room.at(down)) + 1))
}
