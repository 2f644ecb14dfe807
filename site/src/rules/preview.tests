import ./grid { Grid, square_at }
import ./helpers { at, deep, plan_of, rock }

// From the west: land, a flat, shallows, the lane, and then open water.
fn strips() -> Chart {
  Chart {
    heights: Grid.filled_by(it => match it.x {
      0 => rock
      1 => 100
      2 => -49
      else => deep
    }),
    is_lane: Grid.filled_by(it => it.x == 3),
  }
}

fn too_close(other: Receiver) -> Effect { :problem(:refused(:too_close_to(other))) }

test "each entry gives the first of its problems, and then spacing isn't judged" {
  chart = strips()
  entries = [
    :unreadable, at(15, -1, 50), at(2, -1, 50), at(2, 0, 50), at(3, 0, 50), at(4, 1, 50),
    at(5, 2, 50), at(6, 3, 50), at(7, 41, 50),
  ]

  preview = Preview.of(chart, plan_of(chart, [(40, 50)]), entries, :stay)
  expect preview.outcome is none
  expect preview.effects == [
    :problem(:unreadable),
    :problem(:no_such_receiver),
    :problem(:refused(:off_chart)),
    :problem(:repeated(2)),
    :problem(:refused(:on(:land))),
    :problem(:refused(:on(:drying_ground))),
    :problem(:refused(:on(:shallows))),
    :problem(:refused(:on(:shipping_lane))),
    :from_boat,
  ]
}

test "more than one position comes before any other problem, and still gives its receiver" {
  chart = strips()
  entries = [
    at(2, 60, 50), :several_positions(2), :several_positions(none), :several_positions(1),
    at(1, 70, 50),
  ]

  several = Effect.problem(:several_positions)
  preview = Preview.of(chart, plan_of(chart, [(40, 50)]), entries, :stay)
  expect preview.effects == [:from_boat, several, several, several, :problem(:repeated(1))]
  expect preview.outcome is none
}

test "a move is given to the nearest meter" {
  chart = strips()
  layout = plan_of(chart, [(40, 50), (50, 50), (60, 50), (4, 0)])

  // These are 35.4 m, 55.9 m and 9,591.2 m.
  entries = [at(2, 51, 51), at(1, 38, 51), at(3, 60, 50), at(4, 319, 219)]
  expect Preview.of(chart, layout, entries, :stay).effects
    == [:moves(35), :moves(56), :moves(0), :moves(9591)]
}

test "two moorings can swap places" {
  chart = strips()
  preview =
    Preview.of(chart, plan_of(chart, [(40, 50), (44, 50)]), [at(1, 44, 50), at(2, 40, 50)], :stay)
  expect preview.outcome == plan_of(chart, [(44, 50), (40, 50)])
}

test "each entry that's too close names the lowest mooring, listed or not, that would be there" {
  chart = strips()
  layout = plan_of(chart, [(80, 50), (43, 50)])
  entries = [at(9, 37, 50), at(5, 40, 50), at(7, 38, 50), at(1, 90, 50), at(8, 80, 50)]
  expect Preview.of(chart, layout, entries, :stay).effects
    == [too_close(5), too_close(2), too_close(5), :moves(250), :from_boat]
  expect Preview.of(chart, layout, entries, :come_aboard).effects[1] == too_close(7)
}

test "no entries can't be used, even to bring the others aboard" {
  chart = strips()
  expect Preview.of(chart, plan_of(chart, [(40, 50)]), [], each(Others.all)).outcome is none
}

// There are few of these, so that they often meet.
type Few = Int where 1 <= it <= 5
type Across = Int where 3 <= it <= 30

test "a list can be used exactly when its drops could be made by hand, after lifting each one" (
  moored: List<(Few, Across)>,
  listed: List<(Few, Across)>,
  others: Others,
) {
  chart = strips()
  var layout = Plan()
  for (receiver, x) in moored { _ = layout.moor(chart, receiver, square_at(x, 50)) }

  var by_hand = if others == :stay { copy layout } else { Plan() }
  var is_allowed = not listed.is_empty()
  for (receiver, _) in listed { by_hand.bring_aboard(receiver) }
  for (receiver, x) in listed {
    if by_hand.mooring(receiver) is not none { is_allowed = false }
    if by_hand.moor(chart, receiver, square_at(x, 50)) is not none { is_allowed = false }
  }

  preview = Preview.of(chart, layout, listed.map(((receiver, x)) => at(receiver, x, 50)), others)
  expect preview.outcome == if is_allowed { by_hand } else { none }
}
