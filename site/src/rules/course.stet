// Proposes the route that a wary fish would take: short, but in deep water and down the middle of
// each gap. No verdict rests on this file, since the gate checks each proposal before it's shown.
import ./chart { Chart }
import ./grid { Grid, Square, columns, rows, square_at }
import ./route { can_step, is_sea }

// A fish is at ease once it's this many squares from the shore and from any heard water.
const enough_room = 9

// It likes the channels, up to this many centimeters deep at low water.
const enough_depth = 1200

const headings = [(1, 0), (1, 1), (1, -1), (0, 1), (0, -1), (-1, 1), (-1, -1), (-1, 0)]
const straight_length = 5
const diagonal_length = 7
const least_effort = 20

// This is Dijkstra's search. It returns no squares if it finds no way out.
pub fn wary_course(chart: Chart, open: Grid<Bool>) -> List<Square> {
  room = room_in(open)
  var search = Search {}
  for y in 0..rows {
    if open.at(Square { x: 0, y }) { search.reach(Square { x: 0, y }, 0, none) }
  }

  while search.cheapest() is some(square) {
    if is_sea(square) { return search.trail_to(square) }

    so_far = search.costs.at(square)
    rate = effort(room.at(square), chart.depth(square, 0))
    for (dx, dy) in headings {
      next = square_at(square.x + dx, square.y + dy) else continue
      cost = so_far + rate * (if dx == 0 or dy == 0 { straight_length } else { diagonal_length })
      if cost < search.costs.at(next) and can_step(open, square, next) {
        search.reach(next, cost, square)
      }
    }
  }

  []
}

// The squares wait in bands of cost, which is much quicker than a heap. No step costs less than a
// band is wide, so the order within one doesn't matter.
type Search {
  costs: Grid<i32> = Grid.filled(i32.max_value()),
  came_from: Grid<Square?> = Grid.filled(none),
  bands: List<List<Square>> = [],
  lowest_band: Size = 0,
}

fn Search.reach(edit self, square: Square, cost: Int, from: Square?) {
  @costs.set(square, i32(cost))
  @came_from.set(square, from)
  band = cost / (least_effort * straight_length)
  while @bands.size <= band { @bands.push([]) }
  @bands[band].push(square)
}

fn Search.cheapest(edit self) -> Square? {
  while @lowest_band < @bands.size {
    if @bands[@lowest_band].pop() is some(square) { return square }
    @lowest_band += 1
  }

  none
}

fn Search.trail_to(self, end: Square) -> List<Square> {
  var trail: List<Square> = [end]
  while @came_from.at(trail[trail.size - 1]) is some(before) { trail.push(before) }
  trail.reversed()
}

fn effort(room: Int, depth: Int) -> Int {
  squeeze = enough_room - room
  least_effort + squeeze * squeeze + max(enough_depth - depth, 0) / 40
}

// How many steps each square is from the nearest one that isn't open. One sweep carries the
// distances down and to the right, and another carries them back.
fn room_in(open: Grid<Bool>) -> Grid<u8> {
  var room = Grid.filled_by(square => if open.at(square) { u8(enough_room) } else { 0 })
  for y in 0..rows {
    for x in 0..columns { carry_room(edit room, Square { x, y }, -1) }
  }

  for y in reverse 0..rows {
    for x in reverse 0..columns { carry_room(edit room, Square { x, y }, 1) }
  }

  room
}

fn carry_room(edit room: Grid<u8>, square: Square, side: Int) {
  if room.at(square) == 0 { return }
  across = square_at(square.x + side, square.y) else square
  down = square_at(square.x, square.y + side) else square
  room.set(square, min(room.at(square), min(room.at(across), room.at(down)) + 1))
}
