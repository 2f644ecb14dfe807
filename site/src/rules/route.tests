fn is_passable(is_open: fn(Square) -> Bool) -> Bool {
  open = Grid.filled_by(is_open)
  route = find_route(open) else return false
  expect is_route(open, route)
  true
}

test "open water has a route, and dry land has none" {
  expect is_passable(_ => true)
  expect not is_passable(_ => false)
}

test "a wall stops the fish, unless it has a hole of one square" {
  wall = each(0, 150, 319)
  hole = each(0, 100, 219)
  expect not is_passable(it => it.x != wall)
  expect is_passable(it => it.x != wall or it.y == hole)
}

test "a fish can't squeeze between two squares that meet at a corner" {
  expect not is_passable(it => it.x != it.y + 20)
}

test "a fish will swim back upstream to get out" {
  expect is_passable(it => match it.y {
    10 => it.x <= 200
    11 => it.x == 200
    12 => 100 <= it.x <= 200
    13 => it.x == 100
    14 => it.x >= 100
    else => false
  })
}
