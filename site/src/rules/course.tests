import random
import ./helpers { chart_of, deep }

test "a wary fish goes through the middle of a gap" {
  open = Grid.filled_by(it => not (100 <= it.x < 110) or 40 <= it.y <= 46)
  course = wary_course(chart_of(_ => deep), open)
  expect route.is_route(open, course)
  expect course.filter(it => it.x == 105) == [Square { x: 105, y: 43 }]
}

test "a wary fish keeps to the channel" {
  estuary = chart_of(it => if it.y == 70 { -1000 } else { -100 })
  expect wary_course(estuary, Grid.filled(true))
    == List.filled_by(columns, x => Square { x, y: 70 })
}

test "a course is proposed exactly when there's a route" {
  // Near this share of open squares, a random chart is as likely as not to have a way across.
  var chance = random.new(each(1, 2, 3))
  percent_open = each(55, 60, 65)
  open = Grid.filled_by(_ => chance.below(100) < percent_open)
  expect route.is_route(open, wary_course(chart_of(_ => deep), open))
    == (route.find_route(open) is not none)
}
