// What a list of entries would do to a plan, worked out before anything changes.
import ./chart { Chart }
import ./entry { Entry }
import ./grid { Square, square_meters }
import ./plan { Mooring, Plan, Receiver, Refusal, are_too_close, receiver_count, would_foul }

pub type Problem =
  | unreadable
  | several_positions
  | no_such_receiver
  | repeated(Receiver)
  | refused(Refusal)

// What an entry would do to its receiver, or why it can't.
pub type Effect = moves(meters: Int) | from_boat | problem(Problem)

// What becomes of the receivers that aren't listed.
pub type Others = stay | come_aboard

// Each entry has an effect. `outcome` is the plan that would result, if they can be used.
pub data Preview { effects: List<Effect>, coming_aboard: List<Receiver>, outcome: Plan? }

pub fn Preview.of(chart: Chart, layout: Plan, entries: [Entry], others: Others) -> Preview {
  proved require layout.is_safe(chart)

  claim never panics
  claim terminates
  claim result.effects.size == entries.size
  claim (result.outcome is not none)
    == (entries.size > 0 and every effect in result.effects { effect is not :problem(_) })

  // All of the list is used, no mooring is left on bad ground, and nothing else moves.
  claim if result.outcome is some(next) {
    next.is_safe(chart) and every entry in entries {
      entry is :position(some(receiver), some(square)) and next.mooring(receiver) == square
    }
  }

  claim if result.outcome is some(next) {
    every receiver: Receiver {
      if not is_listed(entries, receiver) {
        next.mooring(receiver) == if others == :stay { layout.mooring(receiver) } else { none }
      }
    }
  }

  claim every receiver: Receiver {
    result.coming_aboard.has(receiver)
      == (others == :come_aboard
        and layout.mooring(receiver) is not none
        and not is_listed(entries, receiver))
  }

  // An effect is its entry's first problem, or its true move. Spacing is judged last, on the whole.
  claim every i, effect in result.effects {
    if is_spacing_judged(chart, entries) and entries[i] is :position(some(receiver), some(square)) {
      match effect {
        :problem(:refused(:too_close_to(other))) => fouls(
          layout, entries, others, receiver, square, other,
        )
          and every lower: Receiver {
            lower >= other or not fouls(layout, entries, others, receiver, square, lower)
          }
        else => tells_of(effect, chart, layout, entries, i)
          and every other: Receiver { not fouls(layout, entries, others, receiver, square, other) }
      }
    } else {
      tells_of(effect, chart, layout, entries, i)
    }
  }

  var effects = effects_before_spacing(chart, layout, entries)
  coming_aboard = if others == :come_aboard { unlisted(layout, entries) } else { [] }
  if entries.is_empty() or effects.any(is_problem) {
    return Preview { effects, coming_aboard, outcome: none }
  }

  ends = end_places(chart, layout, entries, others)
  effects = List.filled_by(effects.size, i => {
    :position(some(receiver), some(square)) = entries[i] else panic("the entry has no problem")
    other = lowest_fouled(ends, receiver, square) else return effects[i]
    :problem(:refused(:too_close_to(other)))
  })

  if effects.any(is_problem) { return Preview { effects, coming_aboard, outcome: none } }
  Preview { effects, coming_aboard, outcome: plan_at(chart, ends) }
}

// What an effect has to be, apart from spacing.
spec fn tells_of(effect: Effect, chart: Chart, layout: Plan, entries: [Entry], i: Int) -> Bool {
  require 0 <= i < entries.size

  if entries[i] is :several_positions(_) { return effect == :problem(:several_positions) }
  :position(named, place) = entries[i] else return effect == :problem(:unreadable)
  receiver = named else return effect == :problem(:no_such_receiver)
  if any earlier in 0..i { entries[earlier].gives(receiver) } {
    return effect == :problem(:repeated(receiver))
  }

  to = place else return effect == :problem(:refused(:off_chart))
  if chart.obstacle(to) is some(obstacle) { return effect == :problem(:refused(:on(obstacle))) }
  from = layout.mooring(receiver) else return effect == :from_boat
  effect is :moves(meters) and is_nearest_meter(meters, from, to)
}

spec fn is_nearest_meter(meters: Int, a: Square, b: Square) -> Bool {
  (east, south) = (25 * (a.x - b.x), 25 * (a.y - b.y))
  (low, high) = (max(2 * meters - 1, 0), 2 * meters + 1)
  meters >= 0 and low * low <= 4 * (east * east + south * south) < high * high
}

// Each entry puts a receiver of its own on good ground.
spec fn is_spacing_judged(chart: Chart, entries: [Entry]) -> Bool {
  every i, entry in entries {
    entry is :position(some(receiver), some(square))
      and chart.obstacle(square) is none
      and every earlier in 0..i { not entries[earlier].gives(receiver) }
  }
}

// Whether a receiver at a square would be too close to where another would end up.
spec fn fouls(
  layout: Plan,
  entries: [Entry],
  others: Others,
  receiver: Receiver,
  square: Square,
  other: Receiver,
) -> Bool {
  other != receiver and any there: Square {
    ends_up_at(layout, entries, others, other, there) and would_foul(there, square)
  }
}

spec fn ends_up_at(
  layout: Plan,
  entries: [Entry],
  others: Others,
  receiver: Receiver,
  square: Square,
) -> Bool {
  entries.has(:position(receiver, square))
    or (others == :stay and not is_listed(entries, receiver) and layout.mooring(receiver) == square)
}

// The entries here are what Copy and Download GPX list.
pub proof fn a_plan_reads_back_over_any_other(
  chart: Chart,
  copied: Plan,
  layout: Plan,
  entries: [Entry],
) {
  require copied.is_safe(chart) and layout.is_safe(chart) and entries.size > 0
  require entries == copied.moored().map(it => Entry.position(it.receiver, it.square))
  claim Preview.of(chart, layout, entries, :come_aboard).outcome == copied

  moored = copied.moored()
  prove every i, it in moored {
    copied.mooring(it.receiver) == it.square and entries[i] == :position(it.receiver, it.square)
  }

  prove every j in 0..moored.size {
    every i in 0..j { moored[i].receiver < moored[j].receiver }
  }

  prove every receiver: Receiver {
    every square: Square {
      entries.has(:position(receiver, square)) == moored.has(Mooring { receiver, square })
    }
  }

  prove every receiver: Receiver {
    every square: Square {
      ends_up_at(layout, entries, :come_aboard, receiver, square)
        == (copied.mooring(receiver) == square)
    }
  }
}

pub fn is_problem(effect: Effect) -> Bool { effect is :problem(_) }

fn is_listed(entries: [Entry], receiver: Receiver) -> Bool { entries.any(it => it.gives(receiver)) }

fn effects_before_spacing(chart: Chart, layout: Plan, entries: [Entry]) -> List<Effect> {
  claim result.size == entries.size
  claim every i, effect in result { tells_of(effect, chart, layout, entries, i) }

  // Looking back from each entry would take too long in a megabyte of them.
  firsts = List.filled_by(receiver_count, i => entries.find_where(it => it.gives(i + 1)))
  List.filled_by(entries.size, i => match entries[i] {
    :unreadable => :problem(:unreadable)
    :several_positions(_) => :problem(:several_positions)
    :position(none, _) => :problem(:no_such_receiver)
    :position(some(receiver), _) if firsts[receiver - 1] != i => :problem(:repeated(receiver))
    :position(some(receiver), place) => effect_for(chart, layout.mooring(receiver), place)
  })
}

fn effect_for(chart: Chart, from: Square?, place: Square?) -> Effect {
  square = place else return :problem(:refused(:off_chart))
  if chart.obstacle(square) is some(obstacle) { return :problem(:refused(:on(obstacle))) }
  :moves(meters_between(from else return :from_boat, square))
}

fn meters_between(a: Square, b: Square) -> Int {
  claim is_nearest_meter(result, a, b)

  (across, down) = ((a.x - b.x) * square_meters, (a.y - b.y) * square_meters)
  ((4 * (across * across + down * down)).isqrt() + 1) / 2
}

fn unlisted(layout: Plan, entries: [Entry]) -> List<Receiver> {
  claim every it: Receiver {
    result.has(it) == (layout.mooring(it) is not none and not is_listed(entries, it))
  }

  var found = List<Receiver>()
  for receiver in 1..receiver_count + 1 {
    if layout.mooring(receiver) is not none and not is_listed(entries, receiver) {
      found.push(receiver)
    }
  }

  found
}

// Where each receiver would end up, beginning with receiver 1.
fn end_places(chart: Chart, layout: Plan, entries: [Entry], others: Others) -> List<Square?> {
  proved require is_spacing_judged(chart, entries)

  claim result.size == receiver_count
  claim every receiver: Receiver {
    every square: Square {
      (result[receiver - 1] == square) == ends_up_at(layout, entries, others, receiver, square)
    }
  }

  List.filled_by(receiver_count, i => {
    if entries.first_where(it => it.gives(i + 1)) is some(:position(_, place)) { return place }
    if others == :stay { layout.mooring(i + 1) } else { none }
  })
}

fn lowest_fouled(ends: [Square?], receiver: Receiver, square: Square) -> Receiver? {
  for other in 1..receiver_count + 1 {
    if other != receiver and ends[other - 1] is some(there) and are_too_close(there, square) {
      return other
    }
  }

  none
}

fn plan_at(chart: Chart, ends: [Square?]) -> Plan {
  proved require ends.size == receiver_count
  proved require every i, end in ends {
    if end is some(square) {
      chart.obstacle(square) is none and every j in 0..i {
        if ends[j] is some(there) { not would_foul(there, square) }
      }
    }
  }

  claim result.is_safe(chart)
  claim every receiver: Receiver { result.mooring(receiver) == ends[receiver - 1] }

  var next = Plan()
  for receiver in 1..receiver_count + 1 {
    invariant every it: Receiver {
      next.mooring(it) == if it < receiver { ends[it - 1] } else { none }
    }

    if ends[receiver - 1] is some(square) { _ = next.moor(chart, receiver, square) }
  }

  next
}
