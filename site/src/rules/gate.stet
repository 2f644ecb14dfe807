// Decides whether a plan's gate is closed, and which receivers it can't do without.
import ./chart { Chart }
import ./conditions { Conditions, Range }
import ./course { wary_course }
import ./grid { Grid, Square, are_within }
import ./plan { Mooring, Plan, Receiver }
import ./ranges { Ranges }
import ./route { find_route, is_river, is_route, is_sea }
import ./sound { earshot, hears }

pub data Listener { mooring: Mooring, heard: List<Square> }

// What a plan's receivers hear under some conditions. That's worked out once, and then serves for
// the loss of each in turn.
pub type Gate {
  chart: Chart,
  pub readonly plan: Plan,
  pub readonly ranges: Ranges,
  pub readonly conditions: Conditions,
  pub readonly listeners: List<Listener>,
  can_swim: Grid<Bool>,
}
  claim every square: Square {
    @can_swim.at(square) == @chart.can_swim(square, @conditions.tide)
  }
  claim every listener in @listeners {
    @plan.mooring(listener.mooring.receiver) == listener.mooring.square
  }
  claim every receiver: Receiver {
    @plan.mooring(receiver) is none or any it in @listeners { it.mooring.receiver == receiver }
  }
  claim every listener in @listeners {
    every to: Square {
      listener.heard.has(to) == hears(
        @chart,
        @conditions.tide,
        @ranges.in_weather(@conditions.weather),
        listener.mooring.square,
        to,
      )
    }
  }

pub fn Gate.new(chart: Chart, plan: Plan, ranges: Ranges, conditions: Conditions) -> Gate {
  claim never panics
  claim terminates
  claim identical(result.chart, chart) and result.plan == plan
  claim result.ranges == ranges and result.conditions == conditions

  Conditions { weather, tide } = conditions
  moored = plan.moored()
  prove every receiver: Receiver {
    if plan.mooring(receiver) is some(square) { moored.has(Mooring { receiver, square }) }
  }

  Gate {
    chart,
    plan,
    ranges,
    conditions,
    listeners: moored.map(mooring => Listener {
      mooring,
      heard: earshot(chart, tide, ranges.in_weather(weather), mooring.square),
    }),
    can_swim: Grid.filled_by(square => chart.can_swim(square, tide)),
  }
}

pub fn Gate.range(self) -> Range { @ranges.in_weather(@conditions.weather) }

// A fish can be in this square, and no receiver hears it there, except perhaps the one that's lost.
pub spec fn Gate.is_unheard(self, lost: Receiver?, square: Square) -> Bool {
  tide = @conditions.tide
  @chart.can_swim(square, tide) and every receiver: Receiver {
    if receiver != lost and @plan.mooring(receiver) is some(mooring) {
      not hears(@chart, tide, @range(), mooring, square)
    }
  }
}

// The gate is open if there's any such route, and closed if there's none.
pub spec fn Gate.is_unheard_route(self, lost: Receiver?, route: [Square]) -> Bool {
  route.size >= 2
    and is_river(route[0])
    and is_sea(route[route.size - 1])
    and every i in 1..route.size { @is_unheard_step(lost, route[i - 1], route[i]) }
}

spec fn Gate.is_unheard_step(self, lost: Receiver?, from: Square, to: Square) -> Bool {
  are_within(from, to, 1)
    and @is_unheard(lost, from)
    and @is_unheard(lost, to)
    and @is_unheard(lost, Square { x: from.x, y: to.y })
    and @is_unheard(lost, Square { x: to.x, y: from.y })
}

pub spec fn Gate.has_unheard_route(self, lost: Receiver?) -> Bool {
  any route: List<Square> { @is_unheard_route(lost, route) }
}

pub fn Gate.unheard_water(self, lost: Receiver?) -> Grid<Bool> {
  claim every square: Square { result.at(square) == @is_unheard(lost, square) }
  claim every route: List<Square> { is_route(result, route) == @is_unheard_route(lost, route) }

  var unheard = @can_swim
  for i, listener in @listeners {
    invariant every square: Square {
      unheard.at(square)
        == (@can_swim.at(square) and every j in 0..i {
          @listeners[j].mooring.receiver == lost or not @listeners[j].heard.has(square)
        })
    }

    if listener.mooring.receiver != lost { strike_out(edit unheard, listener.heard) }
  }

  unheard
}

fn strike_out(edit open: Grid<Bool>, squares: [Square]) {
  claim every it: Square { open.at(it) == ((old open).at(it) and not squares.has(it)) }

  for square in squares { open.set(square, false) }
}

pub fn Gate.is_closed(self, lost: Receiver? = none) -> Bool {
  claim result == not @has_unheard_route(lost)

  find_route(@unheard_water(lost)) is none
}

// Returns the route to show for an open gate, or none if the gate is closed.
pub fn Gate.escape(self, lost: Receiver? = none) -> List<Square>? {
  claim (result is none) == not @has_unheard_route(lost)
  claim if result is some(route) { @is_unheard_route(lost, route) }

  unheard = @unheard_water(lost)
  found = try find_route(unheard)
  proposed = wary_course(@chart, unheard)
  if is_route(unheard, proposed) { proposed } else { found }
}

// A closed gate's weak links are the receivers whose loss alone would open it.
pub type Strength = open | closed(weak_links: List<Receiver>)

pub fn Gate.strength(self) -> Strength {
  claim never panics
  claim terminates
  claim (result == :open) == @has_unheard_route(none)
  claim if result is :closed(weak_links) {
    every receiver: Receiver { weak_links.has(receiver) == @has_unheard_route(receiver) }
  }

  if not @is_closed() { return :open }
  var weak_links = List<Receiver>()
  for receiver in 1..plan.receiver_count + 1 {
    invariant every it: Receiver {
      weak_links.has(it) == (it < receiver and @has_unheard_route(it))
    }

    if @plan.mooring(receiver) is none {
      proof one_aboard_is_not_missed(self, receiver)
    } else if not @is_closed(lost: receiver) {
      weak_links.push(receiver)
    }
  }

  :closed(weak_links)
}

proof fn one_aboard_is_not_missed(gate: Gate, receiver: Receiver) {
  require gate.plan.mooring(receiver) is none
  claim if gate.has_unheard_route(receiver) { gate.has_unheard_route(none) }
}

// Shrinking the range never improves coverage: whatever was unheard stays unheard.
pub proof fn a_shorter_range_never_helps(long: Gate, short: Gate, lost: Receiver?) {
  require identical(long.chart, short.chart) and long.plan == short.plan
  require long.conditions.tide == short.conditions.tide
  require short.range() <= long.range()
  claim every square: Square {
    if long.is_unheard(lost, square) { short.is_unheard(lost, square) }
  }

  claim if long.has_unheard_route(lost) { short.has_unheard_route(lost) }
}

// Nor does worse weather, whatever ranges are in use.
pub proof fn worse_weather_never_helps(fair: Gate, foul: Gate, lost: Receiver?) {
  require identical(fair.chart, foul.chart) and fair.plan == foul.plan
  require fair.ranges == foul.ranges and fair.conditions.tide == foul.conditions.tide
  require Int(fair.conditions.weather) <= Int(foul.conditions.weather)
  claim every square: Square {
    if fair.is_unheard(lost, square) { foul.is_unheard(lost, square) }
  }

  claim if fair.has_unheard_route(lost) { foul.has_unheard_route(lost) }
}
