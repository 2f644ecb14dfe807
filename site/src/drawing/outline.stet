// Draws a smooth line round a patch of squares, for a coast, a depth contour or a receiver's glow.
import ../point { Point, middle_of }
import ../rules/grid { Square, square_at }

// Returns an SVG path round the squares whose `level` is positive, which must all be in `area`. The
// line passes between each of those and its neighbors outside, where the level would be zero.
pub fn outline(area: [Square], level: fn(Square) -> F64) -> Text {
  var path = ""

  // Every loop has a side that faces west, so those are the only places to start from.
  var traced = Set<Square>()
  for square in area {
    start = Side { square, dx: -1, dy: 0 }
    if level(square) <= 0.0
        or inside_neighbor(square, -1, 0, level) is not none
        or traced.has(square) {
      continue
    }

    sides = walk_round(start, level)
    for side in sides {
      if side.dx == -1 { traced.add(side.square) }
    }

    path.add(line_through(softened(sides.map(side => side.crossing(level)))) + "Z")
  }

  path
}

pub fn line_through(points: [Point]) -> Text {
  "M" + points.map(it => "{it.x.to_fixed(2)},{it.y.to_fixed(2)}").join(" ")
}

// One side of a square that's inside the patch, with the direction in which it faces out.
data Side { square: Square, dx: Int, dy: Int }

fn inside_neighbor(square: Square, dx: Int, dy: Int, level: fn(Square) -> F64) -> Square? {
  neighbor = try square_at(square.x + dx, square.y + dy)
  if level(neighbor) > 0.0 { neighbor } else { none }
}

fn walk_round(start: Side, level: fn(Square) -> F64) -> List<Side> {
  var sides = List<Side>(), side = start
  loop {
    sides.push(side)
    side = side.next(level)
    if side == start { return sides }
  }
}

// The edge either turns round this square's corner, goes straight on, or turns the other way.
fn Side.next(self, level: fn(Square) -> F64) -> Side {
  ahead = inside_neighbor(@square, -@dy, @dx, level)
    else return Side { square: @square, dx: -@dy, dy: @dx }
  beyond = inside_neighbor(ahead, @dx, @dy, level) else return Side { ..self, square: ahead }
  Side { square: beyond, dx: @dy, dy: -@dx }
}

fn Side.crossing(self, level: fn(Square) -> F64) -> Point {
  share = match square_at(@square.x + @dx, @square.y + @dy) {
    some(outside) => level(@square) / (level(@square) - level(outside))
    none => 2.0  // At the chart's edge, the line is put out of sight.
  }

  middle = middle_of(@square)
  Point { x: middle.x + F64(@dx) * share, y: middle.y + F64(@dy) * share }
}

// Takes the stair steps out of a loop.
fn softened(points: [Point]) -> List<Point> {
  List.filled_by(points.size, i => {
    (before, after) = (points[(i + points.size - 1) % points.size], points[(i + 1) % points.size])
    points[i].toward(before.toward(after, 0.5), 0.5)
  })
}
