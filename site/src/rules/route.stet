// Finds a way from the river to the sea through the squares that are open to a fish.
import ./grid { Grid, Square, are_within, columns, rows }

// The river comes in at the chart's west edge, and the sea is its east edge.
pub fn is_river(square: Square) -> Bool { square.x == 0 }
pub fn is_sea(square: Square) -> Bool { square.x == columns - 1 }

// A diagonal step brushes the two squares beside it, so they have to be open too.
pub fn can_step(open: Grid<Bool>, from: Square, to: Square) -> Bool {
  are_within(from, to, 1)
    and open.at(from)
    and open.at(to)
    and open.at(Square { x: from.x, y: to.y })
    and open.at(Square { x: to.x, y: from.y })
}

pub fn is_route(open: Grid<Bool>, route: [Square]) -> Bool {
  route.size >= 2
    and is_river(route[0])
    and is_sea(route[route.size - 1])
    and every i in 1..route.size { can_step(open, route[i - 1], route[i]) }
}

pub fn find_route(open: Grid<Bool>) -> List<Square>? {
  claim if result is some(found) { is_route(open, found) }
  claim if result is none {
    every route: List<Square> { not is_route(open, route) }
  }

  var flood = Flood { visits: [], is_reached: Grid.filled(false) }
  for y in 0..rows {
    invariant every square: Square {
      if is_river(square) and square.y < y and open.at(square) { flood.is_reached.at(square) }
    }

    flood.enter(open, Square { x: 0, y }, none)
  }

  var next = 0
  while next < flood.visits.size {
    decreases columns * rows - next

    // Each visit can be traced back to the river, and the flood has spread from those before
    // `next`.
    invariant flood.leads_back(open) and flood.has_the_river(open)
    invariant every i in 0..next {
      not is_sea(flood.visits[i].square) and flood.surrounds(open, flood.visits[i].square)
    }

    if is_sea(flood.visits[next].square) { return flood.route_to(open, next) }
    flood.spread(open, next)
    next += 1
  }

  prove every route: List<Square> { not is_route(open, route) } by {
    stays_inside(flood, open, route, route.size - 1)
  }

  none
}

// `came_from` is the position of the visit before this one, or none at the river.
type Visit { square: Square, came_from: Size? }

// The squares that a fish has been able to reach so far, nearest the river first.
type Flood { visits: List<Visit>, is_reached: Grid<Bool> }
  // No square is visited twice, which is why the search ends.
  claim @visits.size == grid.count_marked(@is_reached)
  claim every square: Square {
    if @is_reached.at(square) {
      any visit in @visits { visit.square == square }
    }
  }

fn Flood.enter(edit self, open: Grid<Bool>, square: Square, came_from: Size?) {
  claim every other: Square {
    @is_reached.at(other)
      == ((old self).is_reached.at(other) or (other == square and open.at(square)))
  }

  if not open.at(square) or @is_reached.at(square) { return }
  @is_reached.set(square, true)
  @visits.push(Visit { square, came_from })
}

// A diagonal step reaches nothing that two straight ones don't, so only those are tried.
fn Flood.spread(edit self, open: Grid<Bool>, from: Size) {
  proved require from < @visits.size and @leads_back(open)
  claim @leads_back(open) and @surrounds(open, (old @visits)[from].square)
  claim (old @visits).is_prefix_of(@visits)
  claim every square: Square {
    if (old self).is_reached.at(square) { @is_reached.at(square) }
  }

  Square { x, y } = @visits[from].square
  if x + 1 < columns { @enter(open, Square { x: x + 1, y }, from) }
  if y + 1 < rows { @enter(open, Square { x, y: y + 1 }, from) }
  if y > 0 { @enter(open, Square { x, y: y - 1 }, from) }
  if x > 0 { @enter(open, Square { x: x - 1, y }, from) }
}

fn Flood.route_to(self, open: Grid<Bool>, end: Size) -> List<Square> {
  proved require @leads_back(open) and end < @visits.size and is_sea(@visits[end].square)
  claim is_route(open, result)

  var at = end
  var trail: List<Square> = [@visits[end].square]
  while @visits[at].came_from is some(earlier) {
    invariant is_sea(trail[0]) and trail[trail.size - 1] == @visits[at].square
    invariant every i in 1..trail.size { can_step(open, trail[i], trail[i - 1]) }

    trail.push(@visits[earlier].square)
    at = earlier
  }

  trail.reversed()
}

spec fn Flood.leads_back(self, open: Grid<Bool>) -> Bool {
  every i, visit in @visits {
    open.at(visit.square) and match visit.came_from {
      some(earlier) => earlier < i and share_a_side(@visits[earlier].square, visit.square)
      none => is_river(visit.square)
    }
  }
}

spec fn share_a_side(a: Square, b: Square) -> Bool {
  are_within(a, b, 1) and (a.x == b.x) != (a.y == b.y)
}

spec fn Flood.has_the_river(self, open: Grid<Bool>) -> Bool {
  every square: Square {
    if is_river(square) and open.at(square) { @is_reached.at(square) }
  }
}

spec fn Flood.surrounds(self, open: Grid<Bool>, square: Square) -> Bool {
  every beside: Square {
    if share_a_side(square, beside) and open.at(beside) { @is_reached.at(beside) }
  }
}

spec fn Flood.has_stopped(self, open: Grid<Bool>) -> Bool {
  every square: Square {
    if @is_reached.at(square) { @surrounds(open, square) }
  }
}

// No route can leave a flood that has stopped spreading.
proof fn stays_inside(flood: Flood, open: Grid<Bool>, route: List<Square>, i: Int) {
  require flood.has_the_river(open) and flood.has_stopped(open)
  claim if is_route(open, route) and 0 <= i < route.size { flood.is_reached.at(route[i]) }

  if is_route(open, route) and 0 < i < route.size {
    stays_inside(flood, open, route, i - 1)
    corner = Square { x: route[i - 1].x, y: route[i].y }
    reaches_beside(flood, open, route[i - 1], corner)
    reaches_beside(flood, open, corner, route[i])
  }
}

proof fn reaches_beside(flood: Flood, open: Grid<Bool>, from: Square, to: Square) {
  require flood.has_stopped(open) and flood.is_reached.at(from) and open.at(to)
  require from == to or share_a_side(from, to)
  claim flood.is_reached.at(to)
}
