// Where each of the fourteen receivers is moored.
import ./chart { Chart, Obstacle }
import ./conditions { Tide }
import ./grid { Square, square_meters }

pub const receiver_count = 14

// Moorings that are closer than this, in meters, would foul each other's lines.
pub const least_spacing = 100

// The number that's painted on a receiver.
pub type Receiver = Int where 1 <= it <= receiver_count

// Why a receiver can't be moored somewhere.
pub type Refusal = off_chart | on(Obstacle) | too_close_to(Receiver)

// `moor` is the only way to put a receiver in the water.
pub type Plan { moorings: List<Square?> }
  claim @moorings.size == receiver_count
  // No two moorings foul each other, however the plan was made.
  claim every i, first in @moorings {
    every j, second in @moorings {
      if i != j and first is some(a) and second is some(b) { not would_foul(a, b) }
    }
  }

// Less than 100 m apart. The figures are written out, so that a slip in the code's isn't shared.
pub spec fn would_foul(a: Square, b: Square) -> Bool {
  (east, south) = (25 * (a.x - b.x), 25 * (a.y - b.y))
  east * east + south * south < 100 * 100
}

// Every receiver begins aboard the boat.
pub fn Plan.new() -> Plan {
  claim every receiver: Receiver { result.mooring(receiver) is none }

  Plan { moorings: List.filled(receiver_count, none) }
}

// This is none for a receiver that's aboard.
pub fn Plan.mooring(self, receiver: Receiver) -> Square? { @moorings[receiver - 1] }

pub data Mooring { key receiver: Receiver, square: Square }

// The receivers that are in the water, in order.
pub fn Plan.moored(self) -> List<Mooring> {
  claim every it: Mooring { result.has(it) == (@mooring(it.receiver) == it.square) }
  claim every i in 1..result.size { result[i - 1].receiver < result[i].receiver }

  var moored = List<Mooring>()
  for receiver in 1..receiver_count + 1 {
    if @mooring(receiver) is some(square) { moored.push(Mooring { receiver, square }) }
  }

  moored
}

// It has half a meter of water at every tide, and is out of the way of ships. The figure is written
// out, so that a slip in the code's isn't shared.
pub spec fn is_good_ground(chart: Chart, square: Square) -> Bool {
  not chart.is_lane.at(square) and every tide: Tide { chart.depth(square, tide) >= 50 }
}

pub spec fn Plan.is_safe(self, chart: Chart) -> Bool {
  every receiver: Receiver {
    if @mooring(receiver) is some(square) { is_good_ground(chart, square) }
  }
}

pub fn are_too_close(a: Square, b: Square) -> Bool {
  claim result == would_foul(a, b) and result == would_foul(b, a)

  (across, down) = ((a.x - b.x) * square_meters, (a.y - b.y) * square_meters)
  across * across + down * down < least_spacing * least_spacing
}

// Says why a receiver can't be moored at a place, if it can't. A place that's none is off the
// chart.
pub fn Plan.refusal(self, chart: Chart, receiver: Receiver, place: Square?) -> Refusal? {
  claim match result {
    some(:off_chart) => place is none
    some(:on(obstacle)) => place is some(at) and chart.obstacle(at) == obstacle
    some(:too_close_to(other)) => other != receiver and place is some(at) and @is_near(other, at)
    none => place is some(at)
      and chart.obstacle(at) is none
      and every other: Receiver { other == receiver or not @is_near(other, at) }
  }

  square = place else return :off_chart
  if chart.obstacle(square) is some(obstacle) { return :on(obstacle) }
  for other in 1..receiver_count + 1 {
    if other != receiver and @is_near(other, square) { return :too_close_to(other) }
  }

  none
}

fn Plan.is_near(self, receiver: Receiver, square: Square) -> Bool {
  @mooring(receiver) is some(mooring) and are_too_close(mooring, square)
}

// Moves a receiver to a place, or else leaves it where it was and returns the reason.
pub fn Plan.moor(edit self, chart: Chart, receiver: Receiver, place: Square?) -> Refusal? {
  claim result == (old self).refusal(chart, receiver, place)
  claim if result is none { @mooring(receiver) == place } else { identical(self, old self) }
  claim every other: Receiver {
    other == receiver or @mooring(other) == (old self).mooring(other)
  }

  claim if (old self).is_safe(chart) { @is_safe(chart) }

  if @refusal(chart, receiver, place) is some(refusal) { return refusal }
  @moorings[receiver - 1] = place
  none
}

pub fn Plan.bring_aboard(edit self, receiver: Receiver) {
  claim @mooring(receiver) is none
  claim every other: Receiver {
    other == receiver or @mooring(other) == (old self).mooring(other)
  }

  @moorings[receiver - 1] = none
}

// Makes a plan from a list that may have come from anywhere, leaving aboard any that are refused.
pub fn Plan.of(chart: Chart, wanted: [Mooring]) -> Plan {
  claim result.is_safe(chart)
  claim every receiver: Receiver {
    if result.mooring(receiver) is some(square) { wanted.has(Mooring { receiver, square }) }
  }

  claim every it in wanted {
    if fits(chart, wanted, it) { result.mooring(it.receiver) == it.square }
  }

  var plan = Plan()
  for done, mooring in wanted {
    // Only a wanted mooring can be in the way of the next one.
    invariant every receiver: Receiver {
      if plan.mooring(receiver) is some(square) { wanted.has(Mooring { receiver, square }) }
    }

    // So one that fits is never refused, and nothing later moves it.
    invariant every i in 0..done {
      if fits(chart, wanted, wanted[i]) { plan.mooring(wanted[i].receiver) == wanted[i].square }
    }

    _ = plan.moor(chart, mooring.receiver, mooring.square)
  }

  plan
}

// A mooring is on good ground, nothing else in the list fouls it, and its receiver isn't wanted in
// another place.
pub spec fn fits(chart: Chart, wanted: [Mooring], it: Mooring) -> Bool {
  is_good_ground(chart, it.square) and every other in wanted {
    if other.receiver == it.receiver {
      other == it
    } else {
      not would_foul(it.square, other.square)
    }
  }
}

pub proof fn a_plan_is_rebuilt_from_its_moorings(chart: Chart, plan: Plan) {
  require plan.is_safe(chart)
  claim Plan.of(chart, plan.moored()) == plan

  rebuilt = Plan.of(chart, plan.moored())
  prove every it in plan.moored() { fits(chart, plan.moored(), it) }
  prove every receiver: Receiver {
    if plan.mooring(receiver) is some(square) { plan.moored().has(Mooring { receiver, square }) }
  }

  prove every receiver: Receiver { rebuilt.mooring(receiver) == plan.mooring(receiver) }
  prove every i in 0..receiver_count { rebuilt.moorings[i] == plan.moorings[i] } by {
    prove rebuilt.mooring(i + 1) == plan.mooring(i + 1)
  }
}
