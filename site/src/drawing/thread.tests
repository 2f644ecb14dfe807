import random

test "a thread through a maze never leaves the open squares" {
  var chance = random.new(each(1, 2, 3))
  open = Grid.filled_by(_ => chance.below(100) < 75)
  thread = thread_along(route.find_route(open) else panic("there's no route"), open)
  for i in 1..thread.size {
    for share in [0.0, 0.23, 0.49, 0.77, 1.0] {
      expect thread[i - 1].toward(thread[i], share).square() is some(square) and open.at(square)
    }
  }
}

test "forty squares make a kilometer" {
  expect kilometers([Point { x: 0, y: 0 }, Point { x: 24, y: 32 }, Point { x: 24, y: 12 }]) == 1.5
}
